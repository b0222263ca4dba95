// Who may see and do what. Queries and mutations get their rows from these functions, and don't
// test the user themselves.
import calls
import server/backend { Staff, User }
import ./roles { Role }
import ./rows/lot { Lot }
import ./state { State }

pub fn is_staff(user: User) -> Bool { user.role >= Role.clerk.rank() }

// ## Lots

pub fn lots(db: State, _staff: Staff) -> List<(Text, Lot)> { db.lots.all().to_list() }

pub fn lot(db: State, _staff: Staff, id: Str) -> Lot {
  db.lots.get(id) else fail calls.not_found("There's no such lot on file.")
}
