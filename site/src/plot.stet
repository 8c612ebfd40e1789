// The frame of a chart. Places in it are percents of its width and its height, so it fits any
// screen while its words and dots keep their size.

pub data Scale { from: Int, to: Int } where from != to

pub fn Scale.place(self, value: Int) -> F64 {
  (F64(value - @from) * 1000.0 / F64(@to - @from)).round() / 10.0
}

expect Scale { from: 40, to: -10 }.place(0) == 80.0

pub data Tick { place: F64, label: Text }

// `lines` is drawn in a box of 100 by 100 that's stretched to fit, and `children` over that.
pub view Plot(label: Str, across: List<Tick>, down: List<Tick>, lines: view(), children: view()) {
  <div class="plot">
    <svg role="group" aria-label={label}>
      for tick in down key tick.label {
        <line class="grid" x1="0" x2="100%" y1="{tick.place}%" y2="{tick.place}%"/>
        <text class="down" x="-8" y="{tick.place}%">{tick.label}</text>
      }
      for tick in across key tick.label {
        <text class="across" x="{tick.place}%" y="100%" dy="20">{tick.label}</text>
      }
      <svg viewBox="0 0 100 100" preserveAspectRatio="none" aria-hidden="true">lines()</svg>
      children()
    </svg>
  </div>
}
