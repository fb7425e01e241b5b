// Who may do what. A handler's first parameter is one of the callers here.
import json { Json }
import server/http
import server/verbs

// A member's role in the library is `rank`, and a higher one includes the lower ones.
pub table Role | rank: Int {
  weaver       | 0
  sales        | 1
  designer     | 2
}

pub Role is Json

pub fn Role.of_rank(rank: Int) -> Role {
  Role.all.first_where(role => role.rank == rank) else panic("members only get these ranks")
}

pub type Designer = http.Staff<Text>

// Sales staff, or a designer.
pub type Seller = verbs.HasRole<Text, 1>

// `weaver` is whoever has the strips, if anyone does.
pub fn may_see_work_of(rank: Int, caller_id: Str, weaver: Str?) -> Bool {
  rank >= Role.sales.rank or weaver == some(caller_id)
}
