// What the server saves. rules.stet has what every change has to keep, and access.stet says who may
// see and do what.
part access
part privacy
part proofs/access
part proofs/privacy
part rules

import calls
import time { Date, DayNumber }
import unicode
import server/backend { User }
import server/members
import server/saved_state { Tx }
import server/store
import ../share/planning { days_overdue }
import ../share/spelling { plain_spelling }
import ./calendar
import ./follow_up { DayTotal }
import ./roles { Role }

// A form shows the message that follows each `where`.
pub type UserName = Text
  where not it.is_blank() and it.char_count() <= 100, "Enter a name of up to 100 characters."

pub type PlaceName = Text
  where not unicode.trim(it).is_empty() and it.char_count() <= 60,
    "Enter a name of up to 60 characters."

// `area` is the neighborhood or ward, since many of them have a "Lane 4".
pub data Lane { name: PlaceName, area: PlaceName, is_closed: Bool = false }

// Two lanes have the same address if their names and areas have the same plain spellings.
pub fn Lane.address(self) -> (Text, Text) { (plain_spelling(@area), plain_spelling(@name)) }

pub data LaneIndexes { address: store.Index<(Text, Text)> }

pub LaneIndexes is store.Indexes<Text, Lane> {
  // A rule keeps new addresses apart. With a unique index, the server wouldn't start if two lanes
  // that were saved under a narrower `plain_spelling` had come to share one.
  fn add_keys(edit self, _id: Text, lane: Lane) { @address.add(lane.address()) }
}

// A count of fewer homes would come too close to saying what one household did.
pub type HomesServed = Int
  where 5 <= it <= 2_000, "Enter from 5 to 2,000 homes. Fewer could point to a household."

pub type HomesSeparated = Int
  where 0 <= it <= 2_000, "Enter from 0 up to the homes that you served."

pub data Tally { served: HomesServed, separated: HomesSeparated } where separated <= served

// Given anywhere else to write, someone would put a household's name there. Adding any field to a
// Tally breaks this proof.
pub proof fn tally_is_just_two_counts(a: Tally, b: Tally) {
  claim if a.served == b.served and a.separated == b.separated { identical(a, b) }
  claim 5 <= a.served <= 2_000 and 0 <= a.separated <= a.served
}

// The lane's id, the day, and the collector's id.
type TallyKey = (Text, Date, Text)

data TallyIndexes { collector_and_day: store.Index<(Text, Date)> }

TallyIndexes is store.Indexes<TallyKey, Tally> {
  fn add_keys(edit self, key: TallyKey, _tally: Tally) { @collector_and_day.add((key.2, key.1)) }
}

pub data Visit { worker_id: Text }

// Every change gives it a new `revision`, so one that's changed back isn't taken for unchanged.
pub data Plan { day: Date, worker_id: Text, made_on: Date, revision: Text }

// Nothing is saved when a plan runs out of days, so its row stays until something replaces it.
fn Plan.has_run_out(self, today: Date) -> Bool { time.days_between(@day, today) > days_overdue }

// One that hasn't been accepted, and whoever sent it last.
pub data Invitation { sender_id: Text }

pub type State {
  // By user id. Show these to others, and not email addresses.
  pub names: store.Table<Text, UserName> = store.Table(),
  pub lanes: store.Table<Text, Lane, store.InMemory, LaneIndexes> = store.Table(),  // by id
  pub visits: store.Table<(Text, Date), Visit> = store.Table(),  // by lane id and day
  pub days_aside: store.Table<(Text, Date), ()> = store.Table(),  // by lane id and day
  pub invitations: store.Table<Text, Invitation> = store.Table(),  // by the invited person's id
  pub plans: store.Table<Text, Plan> = store.Table(),  // by lane id. Read one with `plan`.
  tallies: store.Table<TallyKey, Tally, store.InMemory, TallyIndexes> = store.Table(),
}

pub State is store.Tables

pub const database = saved_state.Database<State>.new()

// Users sign in with an email address that they've shown is theirs. Their session is in a cookie.
pub const store_options: saved_state.Options = saved_state.Options {
  members: members.Options {
    token_transport: :cookie,
    names: :confirmed_emails,
    // So that a coordinator who leaves can be removed by another.
    top_role: Role.coordinator.rank(),
  },
}
