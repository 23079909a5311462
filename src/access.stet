// Who may see an analysis: its author, and senior advisers. Handlers look inside one only through
// this module.
import server/http { SignedIn }
import server/private_rows { Private }
import ./roles { Role }

pub fn sees_all(caller: SignedIn<Text>) -> Bool { caller.role >= Role.senior_adviser.rank }

// Returns none if the caller may not see the row.
pub fn open<T: Copy + Owned>(caller: SignedIn<Text>, stored: Private<T>) -> T? {
  claim if result is not none {
    stored.owner == caller.id or caller.role >= Role.senior_adviser.rank
  }

  stored.read(private_rows.read_as(if sees_all(caller) { stored.owner } else { caller.id }))
}
