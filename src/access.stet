// Who may see an analysis: its author, and senior advisers. Handlers look inside one only through
// this module. It also says who may remove one, and who may change the reference data or a member.
import error
import server/http { SignedIn }
import server/members
import server/private_rows { Private }
import server/saved_state { Tx }
import ./roles { Role }
import ./state { database, Origin, State }

pub fn sees_all(caller: SignedIn<Text>) -> Bool { caller.role >= Role.senior_adviser.rank }

// Returns none if the caller may not see the row.
pub fn open<T: Copy + Owned>(caller: SignedIn<Text>, stored: Private<T>) -> T? {
  claim (result is not none)
    == (stored.owner == caller.id or caller.role >= Role.senior_adviser.rank)

  stored.read(private_rows.read_as(if sees_all(caller) { stored.owner } else { caller.id }))
}

// These two ask the change, and not the route's caller, since that's whom `State.rules` is about.
pub fn may_remove<T>(tx: Tx, stored: Private<T>) -> Bool {
  stored.owner == tx.user_id or tx.role >= Role.senior_adviser.rank
}

pub fn permit_changing_reference_data(tx: Tx) {
  if tx.role < Role.senior_adviser.rank { fail error.forbidden() }
}

pub type MemberEdit = role(Role) | password(members.PasswordHash) | disable | enable

// An administrator may edit any other member. They're looked up in the change itself, so of two who
// dismiss each other, the second is refused.
pub fn edit_member(edit state: State, edit tx: Tx, id: Str, change: MemberEdit) {
  claim if not is_by_enabled_administrator(old tx) or id == old tx.user_id {
    fails and identical(tx, old tx)
  }

  // The editor's own account is never touched, so there's always an administrator left.
  claim before members.set_role(_, edited, _, _, _) { edited != old tx.user_id }
  claim before members.set_password(_, edited, _, _, _) { edited != old tx.user_id }
  claim before members.disable(_, edited, _, _) { edited != old tx.user_id }
  claim before members.enable(_, edited, _, _) { edited != old tx.user_id }

  // Whoever sets a password is on record.
  claim if succeeds and change is :password(_) {
    is_name_of_user(state.origins.row(id)?.password_set_by, old tx)
  }

  editor = tx.members.get(tx.user_id) else fail error.forbidden()
  if editor.disabled or editor.role < Role.administrator.rank { fail error.forbidden() }
  if id == tx.user_id { fail error.forbidden(code: "outranked") }

  // `members.as_staff` wouldn't cover another administrator.
  permission = members.allowed_by_app()
  match change {
    :role(role) => members.set_role(edit tx, id, role.rank, permission, database)
    :password(hash) => {
      members.set_password(edit tx, id, hash, permission, database)
      origin = state.origins.get(id) else Origin {}
      state.origins.put(id, Origin { ..origin, password_set_by: editor.name })
    }
    :disable => members.disable(edit tx, id, permission, database)
    :enable => members.enable(edit tx, id, permission, database)
  }
}

// Returns the new member's id.
pub fn add_member(
  edit state: State,
  edit tx: Tx,
  name: Str,
  password: members.PasswordHash,
  role: Role,
) -> Text {
  claim if succeeds {
    state.origins.row(result) is some(origin)
      and is_name_of_user(origin.added_by, old tx)
      and is_name_of_user(origin.password_set_by, old tx)
  }

  adder = tx.members.get(tx.user_id) else fail error.forbidden()
  id = members.add_account(edit tx, name, password, database).id
  edit_member(edit state, edit tx, id, :role(role))
  state.origins.insert(id, Origin { added_by: adder.name, password_set_by: adder.name })
  id
}

spec fn is_name_of_user(name: Text?, tx: Tx) -> Bool {
  tx.members.get(tx.user_id) is some(member) and name == member.name
}

spec fn is_by_enabled_administrator(tx: Tx) -> Bool {
  tx.members.get(tx.user_id) is some(member)
    and not member.disabled
    and member.role >= Role.administrator.rank
}
