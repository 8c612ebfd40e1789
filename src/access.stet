// Who may see and do what. Queries and mutations get their rows from these functions, and don't
// test the user themselves.
import calls
import server/backend { User }
import ./roles { Role }
import ./state { Lane, State }

pub type Action = tally | record_visit | add_lane | manage

// Outreach workers don't tally, since they'd be marking their own work.
table may(role: Role, action: Action) -> Bool {
  :coordinator     | _                          => true
  :collector       | :tally                     => true
  :outreach_worker | :record_visit or :add_lane => true
  _                | _                          => false
}

table refusal(action: Action) -> Str {
  :tally        => "Only collectors and coordinators keep tallies."
  :record_visit => "Only outreach workers and coordinators record visits."
  :add_lane     => "Only outreach workers and coordinators add lanes."
  :manage       => "Only a coordinator can do that."
}

// The page asks for this, so that it offers only what the server would allow.
pub fn allowed(user: User) -> List<Action> {
  Action.all.filter(action => may(roles.with_rank(user.role), action))
}

pub fn permit(user: User, action: Action) {
  if not may(roles.with_rank(user.role), action) { fail calls.forbidden(refusal(action)) }
}

// ## Lanes
// Everyone on the team sees every lane.

pub fn lanes(db: State, _user: User) -> List<(Text, Lane)> { db.lanes.all().to_list() }
