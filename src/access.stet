// Who may do what. A handler's first parameter is one of the callers here.
import error
import json { Json }
import server/http
import server/members { Member, Members, Permission }
import server/saved_state { Tx }
import server/verbs

// A member's role in the library is `rank`, and a higher one includes the lower ones.
pub table Role | rank: Int {
  weaver       | 0
  sales        | 1
  designer     | 2
}

pub Role is Json

pub fn Role.of_rank(rank: Int) -> Role {
  Role.all.first_where(role => role.rank == rank) else panic("members only get these ranks")
}

pub type Designer = http.Staff<Text>

// Sales staff, or a designer.
pub type Seller = verbs.HasRole<Text, 1>

// Whoever is asking about some work.
pub data Viewer { id: Text, rank: Int }

pub fn Viewer.of(caller: http.SignedIn<Text>) -> Viewer {
  claim result.id == caller.id and result.rank == caller.role

  Viewer { id: caller.id, rank: caller.role }
}

pub fn Viewer.of_change(tx: Tx) -> Viewer { Viewer { id: tx.user_id, rank: tx.role } }

pub fn Viewer.sees_all_work(self) -> Bool { @rank >= Role.sales.rank }

pub fn Viewer.may_see_work_of(self, weaver: Str) -> Bool { @sees_all_work() or @id == weaver }

// The head of the workshop, if this run has one. She's kept by her id, so that someone who later
// takes the same name doesn't become the head.
pub type Head { pub readonly id: Text? }

pub fn Head.among(people: Members, name: Str?) -> Head {
  claim if result.id is some(id) {
    name is some(given)
      and people.by_name(given) is some(member)
      and member.id == id
      and member.role >= Role.designer.rank
  }

  if name is some(given) and people.by_name(given) is some(member) and is_designer(member) {
    return Head { id: member.id }
  }

  Head { id: none }
}

fn is_designer(member: Member) -> Bool { member.role >= Role.designer.rank }

// A designer's account is only the head's to manage, and the head's own is nobody's.
pub spec fn may_manage(caller: Text, member: Member, head: Head) -> Bool {
  member.role < Role.designer.rank or (head.id == some(caller) and head.id != some(member.id))
}

// The caller's permission to remove this member, or to reset their password.
pub fn permission_over(member: Member, caller: Designer, head: Head) -> Permission {
  claim succeeds == may_manage(caller.id, member, head)

  if not is_designer(member) { return members.as_staff(caller) }
  if head.id == some(caller.id) and member.id != caller.id { return members.allowed_by_app() }
  fail error.forbidden(
    "only the head may remove a designer or reset her password, and nobody may do so to the head",
    code: "outranked",
  )
}
