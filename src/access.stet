// Who may see and do what. Queries and mutations get their rows from these functions, and don't
// test the user themselves.
import server/backend { User }
import ./state { Lane, State }

// Everyone on the team sees every lane.
pub fn lanes(db: State, _user: User) -> List<(Text, Lane)> { db.lanes.all().to_list() }
