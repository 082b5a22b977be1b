// Runs invitations, resets and handovers on the server and on a plain model of who may get in.
// Everyone keeps every code and session that they've ever had, and tries them later.
import keys
import random
import server/scenarios { Reply, TestClient, kill }
import ./access { Role }
import ./helpers {
  id_of, invite, invite_again, join, log_in, refusal_in, reset, restart_with, rows_in, try_login,
}

with scenarios
with Keys, keys.KeyChecks = helpers.test_keys()

// There are few, so that actions often meet.
type Name = prof | ta | tb | dean | chair | ann | bo

data Invitation { by: Name, whom: Name, role: Role, again: Bool = false, in_capitals: Bool = false }

type Action =
  | invite(Invitation)
  | reset(by: Name, whom: Name)
  | join(Name)      // If they have a code that should work
  | restart(Name?)  // With this name in the settings

type Actions = List<Action> where it.size <= 12

data Member { id: Text, role: Role, session: TestClient? = none }
data Code { text: Text, holder: Name, whom: Name, is_live: Bool = true }

type Roster {
  head: Name = :prof,
  members: Map<Name, Member> = Map(),
  codes: List<Code> = [],
  ended_sessions: List<TestClient> = [],
}

// It starts with two assistants and a student, and with a code in each assistant's hands.
fn Roster.new() -> Roster {
  var roster = Roster {}
  roster.members[:prof] = Member { id: id_of("prof"), role: :instructor, session: log_in("prof") }
  for name in [Name.ta, Name.tb, Name.ann] {
    role: Role = if name == :ann { :student } else { :instructor }
    roster.invite(Invitation { by: :prof, whom: name, role })
    roster.join(name)
  }

  roster.invite(Invitation { by: :ta, whom: :bo, role: :student })
  roster.reset(:tb, :ann)
  roster
}

fn Roster.act(edit self, action: Action) {
  match action {
    :invite(invitation) => @invite(invitation)
    :reset(by, whom) => @reset(by, whom)
    :join(name) => @join(name)
    :restart(name) => @restart(name)
  }
}

fn Roster.restart(edit self, setting: Name?) {
  kill()
  restart_with(setting?.name else "")
  name = setting else return
  if @members.has(name) { return }
  @members[name] = Member { id: id_of(name.name), role: :instructor, session: log_in(name.name) }
  @head = name
}

fn Roster.may_manage(self, by: Name, whom: Name) -> Bool {
  is_instructor = @members.get(whom)?.role == some(Role.instructor)
  @members[by].role == :instructor and (not is_instructor or (by == @head and whom != @head))
}

fn Roster.invite(edit self, invitation: Invitation) {
  Invitation { by, whom, role, again, in_capitals } = invitation
  session = @members.get(by)?.session else return
  name: Text = if in_capitals { whom.name.upper_ascii() } else { whom.name }
  reply = if again {
    invite_again(session, name, role.name)
  } else {
    invite(session, name, role.name)
  }

  if @members[by].role == :student {
    expect reply.status() == 403
  } else if role == :instructor and by != @head {
    expect refusal_in(reply) == "403 outranked"
  } else if again and not @members.has(whom) {
    expect reply.status() == 404
  } else if @members.get(whom) is some(member) and (not again or member.session is not none) {
    expect refusal_in(reply) == "409 taken"
  } else if @may_manage(by, whom) {
    expect reply.status() == 201
    @members[whom] = Member { id: @members.get(whom)?.id else reply.text_at("id"), role }
    @add_code(reply, by, whom)
  } else {
    expect refusal_in(reply) == "403 outranked"
  }
}

fn Roster.reset(edit self, by: Name, whom: Name) {
  session = @members.get(by)?.session else return
  member = copy @members.get(whom) else return
  reply = reset(session, member.id)
  expect reply.status() == if @may_manage(by, whom) { 200 } else { 403 }
  if reply.status() != 200 { return }

  if member.session is some(ended) { @ended_sessions.push(ended) }
  @members[whom] = Member { ..member, session: none }
  for edit code in @codes {
    if code.holder == whom { code.is_live = false }
  }

  @add_code(reply, by, whom)
  expect try_login(whom.name, "{whom.name}'s password").status() == 401
}

fn Roster.add_code(edit self, reply: Reply, holder: Name, whom: Name) {
  for edit code in @codes {
    if code.whom == whom { code.is_live = false }
  }

  @codes.push(Code { text: reply.text_at("code"), holder, whom })
}

fn Roster.join(edit self, name: Name) {
  at = @codes.find_where(code => code.whom == name and code.is_live) else return
  expect join(@codes.remove(at).text, "{name.name}'s password").status() == 204
  @members[name].session = log_in(name.name)
}

// The portal has just these members, in these roles.
fn Roster.check_members(self) {
  listed = (@members[@head].session else panic("nobody can reset the head")).get("/members")
  expected =
    @members.map((_, member) => "{member.id}|{member.role.name}|{member.session is not none}")
  expect rows_in(listed, ["id", "role", "has_joined"]).sorted() == expected.sorted()
}

fn Roster.check(self) {
  @check_members()
  for code in @codes {
    if not code.is_live {
      expect join(code.text, "magnetite 580").text_at("code") == "bad_code"
    }
  }

  for session in @ended_sessions { expect session.get("/sites").status() == 401 }
  for _, member in @members {
    session = member.session else continue
    expect session.get("/members").status() == if member.role == :instructor { 200 } else { 403 }
  }
}

fn play(actions: [Action]) {
  helpers.with_server(() => {
    var roster = Roster.new()
    for action in actions {
      roster.act(action)
      roster.check()
    }

    // Few actions happen to reset an instructor who holds a code, so every run ends with resets.
    for by in Name.all { roster.reset(by, :ta) }
    roster.check()
    for name in Name.all { roster.join(name) }
    roster.check()
  })
}

test "only the codes and sessions of a plain roster get anyone in" (actions: Actions) {
  set_time_limit(120s)
  play(actions)
}

// Generated lists are short, so they seldom have someone who is reset, comes back and is reset
// again.
test "that holds through a long term of invitations and resets" {
  set_time_limit(120s)
  var rng = random.new(1988), actions = List<Action>()
  for head in [Name.prof, Name.dean, Name.chair] {
    actions.push(:restart(head))
    instructors = [Name.prof, Name.ta, Name.tb, head]
    for _ in 0..7 {
      for _ in 0..5 {
        (by, whom) = (instructors[rng.below(4)], Name.all[rng.below(Name.all.size)])

        // A later head's name stays free.
        invitee = if whom is :dean | :chair { head } else { whom }
        (role, again, in_capitals) = (Role.all[rng.below(2)], rng.below(2) == 0, rng.below(2) == 0)
        choices: List<Action> = [
          :invite(Invitation { by, whom: invitee, role, again, in_capitals }),
          :reset(by, whom),
          :join(whom),
        ]
        actions.push(choices[rng.below(3)])
      }

      other = instructors[rng.below(3)]
      actions.append([:reset(head, other), :join(other)])
    }

    actions.append([:restart(none), :restart(Name.prof), :restart(Name.bo)])
  }

  play(actions)
}
