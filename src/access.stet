// Who may do what. Queries and mutations get their rows from these functions, and don't test the
// user themselves. Everyone who has an account was invited, and they all work on the same schools.
import server/backend { User }
import ./school { School }
import ./state { State }

// Every school with its id, in the order that they were added.
pub fn schools(db: State, _user: User) -> List<(Text, School)> { db.schools.all().to_list() }
