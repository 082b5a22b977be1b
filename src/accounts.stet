// Accounts and sessions. Nobody joins uninvited, since every student's fits enter the class's
// means.
import error
import json { Json }
import server/account { Password }
import server/auth
import server/db { Tx }
import server/http { Anyone, NoLimit, Request, Response, SignedIn, Staff }
import server/members
import server/members_sql
import server/verbs { Verbs }
import ./access { Role, head_rank }
import ./codes

const accounts = members_sql.Accounts {}

pub fn add_routes(edit router: http.Router<Text>) {
  router.read("GET /members", list_members)
  router.write("POST /logout", log_out)

  // A code is never stored, so a retry can't be sent the same one. It counts as a new request.
  router.change("POST /members", invite, key: :ignored)
  router.change("POST /members/:id/reset", reset_password, key: :ignored)

  // These hash a password. The library limits how often they can be tried.
  router.with(members.slow, group => {
    group.write("POST /join", join)
    group.write("POST /login", log_in)
    group.write("PUT /password", change_password)
  })
}

// If the settings name someone new, adds them as the head.
pub fn appoint_head() {
  earlier = head_ids()
  members.add_admin_from_env_with(
    "INSTRUCTOR_NAME",
    "INSTRUCTOR_PASSWORD",
    accounts,
    head_rank,
    (tx, _) => step_down(edit tx, earlier),
  )

  // An older build may have left several, and so may servers that start at once. The newest stays.
  var others = head_ids()
  _ = others.pop()
  db.transaction(tx => step_down(edit tx, others))
}

// In the order that they were added, by the clock.
fn head_ids() -> List<Text> {
  members_sql.list().items.filter(member => member.role == head_rank).map(member => member.id)
}

fn step_down(edit tx: Tx, ids: [Text]) {
  for id in ids {
    members.set_role(edit tx, id, Int(Role.instructor), members.allowed_by_app(), accounts)
  }
}

pub fn identify(request: http.SignInRequest) -> auth.SignIn<Text> {
  members_sql.identify_caller(request, accounts)
}

data Person is Json { id: Text, name: Text, role: Role, has_joined: Bool }

fn Person.of(member: members.Member) -> Person {
  Person {
    id: member.id,
    name: member.name,
    role: Role.of_rank(member.role),
    has_joined: not member.invited,
  }
}

fn reply_with(status: u16, member: members.Member) -> Response {
  http.json(status, json.encode(Person.of(member)))
}

fn list_members(_: Staff<Text>) -> List<Person> { members_sql.list().items.map(Person.of) }

data Invitation is Json { name: Text, role: Role, again: Bool = false }

fn invite(instructor: Staff<Text>, edit tx: Tx, invitation: Invitation) -> Response {
  // Without `again`, only someone whom this request has added gets a code or a role.
  claim before codes.issue(_, _, name, _) {
    invitation.again or members.add_account(_, name, _, _) returned _
  }

  claim before members.set_role(_, id, _, _, _) {
    any codes.issue(_, _, _, _) returned issued { issued.0.id == id }
  }

  // Nobody but the head gives anyone more than a student's role.
  claim before members.set_role(_, _, role, _, _) {
    role == Int(Role.student) or instructor.role >= head_rank
  }

  access.check_may_invite(instructor, invitation.role)
  if not invitation.again {
    // This fails with 409 `taken` if the name is a member's, even one who has no password.
    _ = members.add_account(edit tx, invitation.name, members.no_password(), accounts)
  } else if not is_taken(edit tx, invitation.name) {
    fail error.not_found()
  }

  (member, code) = codes.issue(edit tx, instructor, invitation.name, accounts)
  rank = Int(invitation.role)
  members.set_role(edit tx, member.id, rank, members.as_staff(instructor), accounts)
  reply_with(201, members.Member { ..member, role: rank }).with_token("code", code)
}

// Only the library knows how it compares names, so this tries to add the member, and undoes that.
fn is_taken(edit tx: Tx, name: Str) -> Bool {
  tx.savepoint(trial => {
    _ = members.add_account(edit trial, name, members.no_password(), accounts)
    trial.rollback()
  }) catch e {
    if e.code is not ("taken" | "bad_name") { fail e }
    return e.code == "taken"
  }

  false
}

// Ends the password, sessions and unused codes of someone of a lower rank, and invites them again.
// They keep their role and their fits.
fn reset_password(instructor: Staff<Text>, edit tx: Tx, id: Str) -> Response {
  // The new password waits for the member's requests in progress, so no code of theirs is missed.
  claim before codes.cancel_held_by(_, _, holder_id) {
    members.set_password(_, holder_id, _, _, _) returned _
  }

  claim if succeeds { codes.cancel_held_by(_, _, id) returned _ }

  name = error.found(access.member_name(edit tx, instructor, id))
  members.set_password(edit tx, id, members.no_password(), members.as_staff(instructor), accounts)
  codes.cancel_held_by(edit tx, instructor, id)
  (member, code) = codes.issue(edit tx, instructor, name, accounts)
  reply_with(200, member).with_token("code", code)
}

data Joining is Json { code: Text, password: Password }

fn join(_: Anyone<NoLimit>, request: Request, joining: Joining) -> Response {
  codes.redeem(request, joining.code, joining.password, accounts)
}

data Credentials is Json { name: Text, password: Password }

fn log_in(_: Anyone<NoLimit>, request: Request, given: Credentials) -> Response {
  login = members.Login(given.name, given.password)
  members.log_in(request, login, accounts, (_, member) => reply_with(200, member))
}

fn log_out(caller: SignedIn<Text>, request: Request) -> Response {
  members.log_out(request, caller, accounts)
}

data PasswordChange is Json { old_password: Password, password: Password }

fn change_password(caller: SignedIn<Text>, request: Request, change: PasswordChange) -> Response {
  members.new_password(
    request,
    caller,
    change.old_password,
    change.password,
    accounts,
    (_, member) => { reply_with(200, member) },
  )
}
