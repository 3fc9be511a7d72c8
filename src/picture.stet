// Draws the rope in plain text, one column to a centimeter. It's given nothing that's secret.
import ./fraction { Fraction }
import ./rope { Ant, Pin, Rope, length }

const margin = 6

pub const legend = "Rubber: --- stretched, === even, ### squeezed.  | is a pin, and @ an ant."

pub fn draw(rope: Rope, home: [Ant]) -> Text {
  var lines = pin_labels(rope.pins).map(row => "".pad_end(margin) + row)
  lines.push("{"rope".pad_end(margin)}{rope_line(rope.pins)} sugar")
  for ant in Ant.all {
    label = if home.find(ant) is some(at) {
      "home {ordinal(at + 1)}"
    } else {
      briefly(rope.spot(ant).ground)
    }

    lines.push("{ant.name.pad_end(margin)}{lane(rope, ant)} {label}")
  }

  lines.join("\n")
}

// Lists every position in full.
pub fn exact_positions(rope: Rope) -> Text {
  ants = Ant.all.map(ant => {
    "{ant.name} is at {rope.spot(ant).ground}, on rubber {rope.spot(ant).rubber}"
  })

  (ants + rope.pins.map(pin => "pin {pin.mark} holds rubber {pin.rubber}")).join("\n")
}

pub table ordinal(place: Int) -> Text {
  1    => "1st"
  2    => "2nd"
  3    => "3rd"
  else => "{place}th"
}

// Puts each pin's mark above it, on a higher row if it would touch the one before.
fn pin_labels(pins: [Pin]) -> List<Text> {
  var rows = List<Text>()
  for pin in pins {
    at = rows.find_where(row => row.size < pin.mark) else rows.size
    rows.grow_to(at + 1, "")
    rows[at] = "{rows[at].pad_end(pin.mark)}{pin.mark}"
  }

  rows.reversed()
}

fn rope_line(pins: [Pin]) -> Text {
  var line = "|"
  for end in 1..pins.size {
    (left, right) = (pins[end - 1], pins[end])
    line.add("{tension(left, right).repeat(right.mark - left.mark - 1)}|")
  }

  line
}

fn tension(left: Pin, right: Pin) -> Str {
  if_even = left.rubber.plus_up_to(right.mark - left.mark, length + 1)
  if right.rubber == if_even { "=" } else if right.rubber.is_before(if_even) { "-" } else { "#" }
}

fn lane(rope: Rope, ant: Ant) -> Text {
  at = rope.spot(ant).ground.floor()
  var line = ""
  for column in 0..=length {
    is_pinned = rope.pins.any(pin => pin.mark == column)
    line.add(
      if column == at { "@" } else if is_pinned { ":" } else if column < at { "." } else { " " }
    )
  }

  line
}

// A long fraction is cut to tenths, so that the picture fits in 80 columns.
fn briefly(position: Fraction) -> Text {
  if position.denominator < 100 { return "{position}" }
  tenths = position.numerator * 10 / position.denominator
  "about {tenths / 10}.{tenths % 10}"
}
