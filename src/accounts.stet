// The laboratory's accounts. Nobody signs themselves up: an admin adds each member.
import error
import json { Json }
import server/account { Password }
import server/http { Anyone, NoLimit, Request, Response, SignedIn, Staff }
import server/members { Member }
import server/verbs { Verbs }
import ./access { Role }
import ./state { database }

pub fn add_routes(edit router: http.Router<Text>) {
  router.write("POST /logout", log_out)
  router.read("GET /members", list_members)

  // These hash a password, so they get a longer time limit.
  router.with(members.slow, group => {
    group.write("POST /login", log_in)
    group.write("POST /password", change_password)
    group.write("POST /members", add_member)
    group.write("PATCH /members/:name", change_member)
  })
}

data MemberView is Json { name: Text, role: Role, disabled: Bool }

fn member_view(member: Member) -> MemberView {
  MemberView { name: member.name, role: Role.of_rank(member.role), disabled: member.disabled }
}

// server/members limits the rate of logins itself.
fn log_in(_: Anyone<NoLimit>, request: Request) -> Response {
  login = members.login_in(request, "name")
  members.log_in(request, login, database, (_, member) => http.json_of(200, member_view(member)))
}

fn log_out(caller: SignedIn<Text>, request: Request) -> Response {
  members.log_out(request, caller, database)
}

data PasswordForm is Json { old_password: Password, new_password: Password }

// This ends all of the caller's sessions, and the reply has the token of a new one.
fn change_password(caller: SignedIn<Text>, request: Request, form: PasswordForm) -> Response {
  members.new_password(
    request,
    caller,
    form.old_password,
    form.new_password,
    database,
    (_, member) => http.json_of(200, member_view(member)),
  )
}

data MemberList is Json { members: List<MemberView> }

fn list_members(_: Staff<Text>) -> MemberList {
  everyone = database.members().list().items.map(member_view)
  MemberList { members: everyone.sorted_by(member => member.name[..]) }
}

data NewMember is Json { name: Text, password: Text, role: Role }

fn add_member(admin: Staff<Text>, request: Request, new: NewMember) -> Response {
  hash = members.hash_password(new.password, database)
  database.write(request, admin, (_, tx) => {
    member = members.add_account(edit tx, new.name, hash, database)
    members.set_role(edit tx, member.id, new.role.rank, members.as_staff(admin), database)
    http.json_of(201, MemberView { name: member.name, role: new.role, disabled: false })
  })
}

data MemberChanges is Json { role: Role?, disabled: Bool?, password: Text? }

// A member who leaves is disabled and not removed, so that the name on their work stays theirs.
fn change_member(
  admin: Staff<Text>,
  request: Request,
  name: Str,
  changes: MemberChanges,
) -> Response {
  hash = changes.password.map(password => members.hash_password(password, database))
  database.write(request, admin, (_, tx) => {
    // `by_name` would miss a member who is named by an email address, since none is ever confirmed.
    // An admin chose every name, so it can't be a stranger's.
    id = error.found(tx.members.any_by_name(name)).id

    // An admin may change another admin, or one who left could never be shut out. Refusing a change
    // to oneself keeps at least one admin.
    if id == tx.user_id {
      fail error.forbidden("an admin can't change their own account")
    }

    permission = members.allowed_by_app()
    if hash is some(new_hash) {
      members.set_password(edit tx, id, new_hash, permission, database)
    }

    match changes.disabled {
      some(true) => members.disable(edit tx, id, permission, database)
      some(false) => members.enable(edit tx, id, permission, database)
      none => {}
    }

    if changes.role is some(role) {
      members.set_role(edit tx, id, role.rank, permission, database)
    }

    http.json_of(200, member_view(error.found(tx.members.get(id))))
  })
}
