// The lanes that the team works in.
import calls { Edit, Seen }
import fields
import unicode
import extra/text_order
import server/backend { Tx, User }
import ../share/spelling { plain_spelling }
import ./state { PlaceName, State }

pub data LaneDetails { name: PlaceName, area: PlaceName }
pub data Lane { key id: Text, name: PlaceName, area: PlaceName, is_closed: Bool }

pub Lane is fields.Fields

pub fn Lane.new(id: Str, saved: state.Lane) -> Lane {
  Lane { id, name: saved.name, area: saved.area, is_closed: saved.is_closed }
}

// Sorts by area and then name, with "Lane 2" before "Lane 10".
pub fn in_order<T: Copy + Owned>(items: [T], lane_of: fn(T) -> Lane) -> List<T> {
  var keyed = items.map(item => (lane_of(item).sort_key(), copy item))
  keyed.sort_with((a, b) => a.0 < b.0)
  keyed.map(pair => pair.1)
}

// All the spellings of an area have one key, which no other area has.
fn Lane.sort_key(self) -> (Text, Text, Text, Text) {
  area = plain_spelling(@area)
  (text_order.sort_key(area), area, text_order.sort_key(closed_up(@name)), @id)
}

// Keeps a space only between two numbers, so that "Lane 2 3rd Cross" isn't taken for lane 23.
fn closed_up(name: Str) -> Text {
  var closed = ""
  for spelled in unicode.words(name) {
    word = plain_spelling(spelled)
    if is_digit(closed.chars.last()) and is_digit(word.chars.first()) { closed.push(' ') }
    closed.add(word)
  }

  closed
}

fn is_digit(found: Char?) -> Bool { found is some(c) and unicode.is_digit(c) }

export query list(user: User, db: State) -> List<Lane> {
  db.all_lanes(user).map(((id, saved)) => Lane(id, saved))
}

// Returns the new lane's id.
export mutation add(user: User, edit db: State, edit tx: Tx, details: LaneDetails) -> Text {
  state.permit(user, :add_lane)
  id = tx.new_id()
  lane = state.Lane { name: tidied(details.name), area: tidied(details.area) }
  check_address(db, id, lane)
  db.lanes.insert(id, lane)
  id
}

export mutation rename(
  user: User,
  edit db: State,
  id: Text,
  change: Edit<LaneDetails>,
) -> LaneDetails {
  saved = db.lane_to_change(user, id)
  typed = change.over(LaneDetails { name: saved.name, area: saved.area })
  lane = state.Lane { ..saved, name: tidied(typed.name), area: tidied(typed.area) }
  check_address(db, id, lane)
  db.lanes.put(id, lane)
  LaneDetails { name: lane.name, area: lane.area }
}

// A lane is closed, and not deleted, since that would take other people's tallies with it.
export mutation set_closed(user: User, edit db: State, seen: Seen<Lane>, is_closed: Bool) {
  id = seen.value.id
  saved = db.lane_to_change(user, id)
  seen.check_unchanged(Lane(id, saved))
  db.lanes.put(id, state.Lane { ..saved, is_closed })
  if is_closed { db.plans.remove(id) }
}

fn tidied(name: PlaceName) -> PlaceName {
  PlaceName.of(unicode.words(name).join(" ")) else panic("only spaces were removed")
}

fn check_address(db: State, id: Str, lane: state.Lane) {
  (area, name) = lane.address()
  if name.is_empty() {
    fail calls.invalid("Enter a name that can be read.", field: "name")
  }

  if area.is_empty() {
    fail calls.invalid("Enter a name that can be read.", field: "area")
  }

  for (other_id, other) in db.lanes.all_with_key(it => it.address, (area, name)).to_list() {
    if other_id != id {
      fail calls.invalid("{other.area} already has a lane called {other.name}.", field: "name")
    }
  }
}
