// Logging in and out, and the administrator's routes for members. Nobody joins by themselves, since
// everything that's stored here is confidential to the office.
import error
import format
import json { Json }
import server/account
import server/http { Anyone, NoLimit, Request, Response, SignedIn, Staff }
import server/members
import server/saved_state { Draft }
import server/verbs { Verbs }
import ./access
import ./paging { Page, Wanted }
import ./roles { Role }
import ./state { database, Origin, State }

pub fn add_routes(edit router: http.Router<Text>) {
  router.write("POST /logout", log_out)
  router.read("GET /members", list)
  router.write("PATCH /members/:id", change)

  // These hash a password, so they get a longer time limit, and nothing of their requests is kept.
  router.with(http.Options { ..members.slow, sensitive: true }, group => {
    group.write("POST /login", log_in)
    group.write("POST /password", change_password)
    group.write("POST /members", add)
    group.write("POST /members/:id/password", set_password)
  })
}

fn origin_of(state: State, id: Str) -> format.Flat<Origin> {
  format.Flat(state.origins.get(id) else Origin {})
}

// A login shows the member as server/members has them, so their `role` is its rank.
data LoginView is Json {
  id: Text,
  name: Text,
  role: Int,
  disabled: Bool,
  invited: Bool,
  guest: Bool,
  unconfirmed: Bool,
  origin: format.Flat<Origin>,
}

fn login_view(state: State, member: members.Member) -> LoginView {
  members.Member { id, name, role, disabled, invited, guest, unconfirmed } = member
  LoginView { id, name, role, disabled, invited, guest, unconfirmed, origin: origin_of(state, id) }
}

// server/members limits the rate of logins itself.
fn log_in(_: Anyone<NoLimit>, request: Request) -> Response {
  members.log_in(
    request,
    members.login_in(request, "name"),
    database,
    (Draft { state, .. }, member) => http.json(200, json.encode(login_view(state, member))),
  )
}

fn log_out(caller: SignedIn<Text>, request: Request) -> Response {
  members.log_out(request, caller, database)
}

data MemberView is Json {
  id: Text,
  name: Text,
  role: Role,
  disabled: Bool,
  origin: format.Flat<Origin>,
}

fn view(state: State, member: members.Member) -> MemberView {
  role = Role.all.first_where(role => role.rank == member.role) else panic("ranks come from Role")
  origin = origin_of(state, member.id)
  MemberView { id: member.id, name: member.name, role, disabled: member.disabled, origin }
}

data NewPassword is Json { old_password: account.Password, new_password: account.Password }

fn change_password(caller: SignedIn<Text>, request: Request, sent: NewPassword) -> Response {
  members.new_password(
    request,
    caller,
    sent.old_password,
    sent.new_password,
    database,
    (Draft { state, .. }, member) => http.json(200, json.encode(view(state, member))),
  )
}

data NewMember is Json { name: Text, password: Text, role: Role }

fn add(admin: Staff<Text>, request: Request, new: NewMember) -> Response {
  password = members.hash_password(new.password, database)
  database.write(request, admin, (state, tx) => {
    id = access.add_member(edit state, edit tx, new.name, password, new.role)
    http.json_of(201, view(state, error.found(tx.members.get(id))))
  })
}

fn list(_: Staff<Text>, wanted: Wanted) -> Page<MemberView> {
  page = database.members().list(wanted.from, wanted.limit)
  state = database.state()  // This is read second, so it has the origin of everyone who's listed.
  Page { items: page.items.map(member => view(state, member)), next: page.next }
}

data MemberChange is Json { role: Role?, disabled: Bool? }

fn change(admin: Staff<Text>, request: Request, id: Str, sent: MemberChange) -> Response {
  database.write(request, admin, (state, tx) => {
    match sent.disabled {
      some(true) => access.edit_member(edit state, edit tx, id, :disable)
      some(false) => access.edit_member(edit state, edit tx, id, :enable)
      none => {}
    }

    if sent.role is some(role) { access.edit_member(edit state, edit tx, id, :role(role)) }
    http.json_of(200, view(state, error.found(tx.members.get(id))))
  })
}

data GivenPassword is Json { password: Text }

fn set_password(admin: Staff<Text>, request: Request, id: Str, sent: GivenPassword) -> Response {
  password = members.hash_password(sent.password, database)
  database.write(request, admin, (state, tx) => {
    access.edit_member(edit state, edit tx, id, :password(password))
    http.empty(204)
  })
}
