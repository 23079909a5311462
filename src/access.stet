// Who may see an analysis: its author, and senior advisers. Handlers look inside one only through
// this module. It also says who may remove one, and who may change the reference data.
import error
import server/http { SignedIn }
import server/private_rows { Private }
import server/saved_state { Tx }
import ./roles { Role }

pub fn sees_all(caller: SignedIn<Text>) -> Bool { caller.role >= Role.senior_adviser.rank }

// Returns none if the caller may not see the row.
pub fn open<T: Copy + Owned>(caller: SignedIn<Text>, stored: Private<T>) -> T? {
  claim (result is not none)
    == (stored.owner == caller.id or caller.role >= Role.senior_adviser.rank)

  stored.read(private_rows.read_as(if sees_all(caller) { stored.owner } else { caller.id }))
}

// These two ask the change, and not the route's caller, since that's whom `State.rules` is about.
pub fn may_remove<T>(tx: Tx, stored: Private<T>) -> Bool {
  stored.owner == tx.user_id or tx.role >= Role.senior_adviser.rank
}

pub fn permit_changing_reference_data(tx: Tx) {
  if tx.role < Role.senior_adviser.rank { fail error.forbidden() }
}
