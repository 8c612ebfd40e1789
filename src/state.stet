// What the server saves, and the rules that it follows. Rows are held in memory, and each change is
// synced to a log on disk before the reply is sent.
import unicode
import server/members
import server/saved_state
import server/store
import ./roles { Role }

// A form shows the message that follows each `where`.
pub type UserName = Text
  where not it.is_blank() and it.char_count() <= 100, "Enter a name of up to 100 characters."

pub type PlaceName = Text
  where not unicode.trim(it).is_empty() and it.char_count() <= 60,
    "Enter a name of up to 60 characters."

// `area` is the neighborhood or ward, since many of them have a "Lane 4".
pub data Lane { name: PlaceName, area: PlaceName, is_closed: Bool = false }

// Two lanes have the same address if their names differ only in capitals and spaces.
pub fn Lane.address(self) -> (Text, Text) { (plain_spelling(@area), plain_spelling(@name)) }

fn plain_spelling(name: Str) -> Text { unicode.name_key(name).replace(" ", "") }

pub data LaneIndexes { address: store.Index<(Text, Text)> }

pub LaneIndexes is store.Indexes<Text, Lane> {
  fn add_keys(edit self, _id: Text, lane: Lane) { @address.add_unique(lane.address()) }
}

pub type State {
  // By user id. Show these to others, and not email addresses.
  pub names: store.Table<Text, UserName> = store.Table(),
  pub lanes: store.Table<Text, Lane, store.InMemory, LaneIndexes> = store.Table(),  // by id
}

pub State is store.Tables

pub const database = saved_state.Database<State>.new()

// Users sign in with an email address that they've shown is theirs. Their session is in a cookie.
pub const store_options: saved_state.Options = saved_state.Options {
  members: members.Options {
    token_transport: :cookie,
    names: :confirmed_emails,
    // So that a coordinator who leaves can be removed by another.
    top_role: Role.coordinator.rank(),
  },
}

pub State is saved_state.Stored {
  keeps_members = true
  keeps_jobs = true
  staff_role = Role.coordinator.rank()  // The lowest rank for an export that takes `Staff`.

  // This runs after every change, whichever mutation, job or sign-up made it. If a rule is broken,
  // nothing is saved. `stet prove` shows that no change breaks a rule that has a `proved require`.
  fn rules(before: State, after: State, edit tx: saved_state.Tx) {
    State { names, lanes } = after
    role = roles.with_rank(tx.role)

    only_own_name = names.all_changes(before.names, (member_id, _, _) => member_id == tx.user_id)
    tx.guard_rule(
      "only a coordinator can set someone else's name",
      only_own_name or role is :coordinator,
    )

    lanes_in_good_hands = lanes.all_changes(before.lanes, (_, old_lane, new_lane) => {
      match (old_lane, new_lane) {
        (_, none) => false
        (none, _) => role is not :collector
        else => role is :coordinator
      }
    })

    kept_lanes = tx.keeps_rule(
      "collectors don't add lanes, only a coordinator changes one, and none is removed",
      lanes_in_good_hands,
    )
    proved require kept_lanes
  }
}
