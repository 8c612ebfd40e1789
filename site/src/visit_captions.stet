// The captions above a chart's visit lines. Visits that are too close for one each share one.

// It's for `count` visits in a row. The places are percents of the chart's width.
data Caption { first: F64, last: F64, count: Int }

fn Caption.middle(self) -> F64 { (@first + @last) / 2.0 }

fn Caption.text(self) -> Text {
  if @count == 1 { "Visit" } else { "{@count} visits" }
}

// In pixels. It's generous, which leaves a gap between captions.
const letter_width = 8.0

fn Caption.touches(self, next: Caption, chart_width: F64) -> Bool {
  apart = (next.middle() - @middle()) / 100.0 * chart_width
  apart < F64(@text().size + next.text().size) * letter_width / 2.0
}

// `places` go from left to right.
fn captions(places: [F64], chart_width: F64) -> List<Caption> {
  var found = List<Caption>()
  for place in places {
    var caption = Caption { first: place, last: place, count: 1 }

    // A shared caption is longer, so it may then reach the one before.
    while found.last() is some(before) and before.touches(caption, chart_width) {
      caption = Caption { first: before.first, last: place, count: before.count + caption.count }
      _ = found.pop()
    }

    found.push(caption)
  }

  found
}

// The chart isn't measured, so these are the fewest pixels that it has on a phone, and otherwise.
pub view VisitCaptions(places: List<F64>) {
  <Row places={places} chart_width={230.0} shown="narrow-only"/>
  <Row places={places} chart_width={640.0} shown="wide-only"/>
}

view Row(places: List<F64>, chart_width: F64, shown: Literal) {
  for i, caption in captions(places, chart_width) key i {
    <text class="caption {shown}" x="{caption.middle()}%" y="-9">{caption.text()}</text>
    if caption.count > 1 {
      <line class="bracket {shown}" x1="{caption.first}%" x2="{caption.last}%" y1="-4" y2="-4"/>
    }
  }
}

expect captions([10.0, 12.0, 60.0], 230.0).map(it => (it.text(), it.middle()))
  == [("2 visits", 11.0), ("Visit", 60.0)]

test "every visit is under one caption, and no caption touches the next" (days: List<u8>) {
  places = Set.of(days).map(day => F64(day) / 2.55).sorted()
  width = each(230.0, 640.0)
  found = captions(places, width)
  expect found.sum(it => it.count) == places.size
  for i, caption in found {
    expect places.count(place => caption.first <= place <= caption.last) == caption.count
    if found.get(i + 1) is some(next) { expect not caption.touches(next, width) }
  }
}
