// Who may do what. A handler's first parameter is one of the callers here.
import json { Json }
import server/http
import server/verbs

// A member's role in the library is `rank`, and a higher one includes the lower ones.
pub table Role | rank: Int {
  weaver       | 0
  sales        | 1
  designer     | 2
}

pub Role is Json

pub fn Role.of_rank(rank: Int) -> Role {
  Role.all.first_where(role => role.rank == rank) else panic("members only get these ranks")
}

pub type Designer = http.Staff<Text>

// Sales staff, or a designer.
pub type Seller = verbs.HasRole<Text, 1>

// Whoever is asking about some work.
pub data Viewer { id: Text, rank: Int }

pub fn Viewer.of(caller: http.SignedIn<Text>) -> Viewer {
  claim result.id == caller.id and result.rank == caller.role

  Viewer { id: caller.id, rank: caller.role }
}

pub fn Viewer.sees_all_work(self) -> Bool { @rank >= Role.sales.rank }

pub fn Viewer.may_see_work_of(self, weaver: Str) -> Bool { @sees_all_work() or @id == weaver }
