// Returns an ant's ground, and then its rubber.
fn Rope.where_is(self, ant: Ant) -> Text { "{@spot(ant).ground} on {@spot(ant).rubber}" }

test "a walk moves one ant, which stops at the sugar" {
  rope = Rope(4).walked(:red, 50)
  expect rope.where_is(:red) == "54 on 54" and not rope.is_home(:red)
  expect rope.where_is(:gold) == "4 on 4"
  expect rope.is_behind(:gold, :red) and not rope.is_behind(:gold, :blue)

  finished = rope.walked(:red, each(6, 7, 60))
  expect finished.where_is(:red) == "60 on 60" and finished.is_home(:red)
  expect finished.walked(:red, 1) fails :already_home
}

fn Rope.marks(self) -> List<Int> { @pins.map(pin => Int(pin.mark)) }

// The ants stand at 4, 25, 30, 35 and 50.
fn spread_out() -> Rope {
  Rope(4).walked(:gold, 21).walked(:green, 26).walked(:blue, 31).walked(:black, 46)
}

test "a stretch carries the ants in front forward, and drags the others back" {
  rope = spread_out().stretched(20, 40, 6)
  expect rope.marks() == [0, 14, 46, 60]
  expect Ant.all.map(ant => rope.where_is(ant))
    == ["2 4/5 on 4", "22 on 25", "30 on 30", "38 on 35", "53 on 50"]
}

test "an end of the rope stays put in a stretch" {
  expect spread_out().stretched(0, 20, 19).marks() == [0, 39, 40, 60]
  expect spread_out().stretched(40, 60, 19).marks() == [0, 20, 21, 60]
}

test "steps over squeezed rubber count for more once it's released" {
  squeezed = Rope(4).stretched(20, 40, 10).walked(:red, 6)
  expect squeezed.where_is(:red) == "8 on 16"
  expect squeezed.released(10).where_is(:red) == "20 on 16"
  expect squeezed.released(10).released(50).where_is(:red) == "16 on 16"
}

test "a pin holds the rubber that was over its mark" {
  rope = spread_out().stretched(20, 40, 6).pinned(22).released(14).released(46)
  expect rope.marks() == [0, 22, 60]
  expect rope.where_is(:gold) == "22 on 25"
}

test "moves that make no sense are refused" {
  rope = Rope(4)
  expect rope.pinned(each(0, 20, 60)) fails :pin_there
  expect rope.released(21) fails :no_pin
  expect rope.released(each(0, 60)) fails :fixed_end
  expect rope.stretched(20, 41, 1) fails :no_pin
  expect rope.stretched(20, each(0, 20, 60), 1) fails :not_neighbors
  expect rope.stretched(0, 20, 20) fails :no_room
  expect rope.stretched(40, 60, 20) fails :no_room
  expect rope.released(20).released(40).stretched(0, 60, 1) fails :fixed_end
}

test "each kind of move is refused when it's too fine" {
  var tiny = whole(1)
  for _ in 0..15 {
    tiny = rescale(tiny, span_to(whole(10)), span_to(whole(1))) else panic("it still fits")
  }

  expect tiny.denominator == fraction.max_denominator
  near_seven = tiny.plus_up_to(7, length)
  rope = Rope { ..Rope(4), spots: List.filled(5, Spot { rubber: near_seven, ground: near_seven }) }
  expect rope.stretched(0, 20, 1) fails :too_fine

  // This leaves the ants' own section alone. The last one has 20 of rubber over 21 of ground.
  uneven = rope.stretched(40, 60, 1)
  expect uneven.walked(:red, 41) fails :too_fine
  expect uneven.walked(:red, 40).spot(:red).rubber.floor() == 47  // Here the 21 happens to cancel.
  expect uneven.released(20) fails :too_fine

  oddly_pinned = Rope(0).held_by([even_pin(0), Pin { rubber: near_seven, mark: 7 }, even_pin(60)])
  expect oddly_pinned.pinned(1) fails :too_fine
}

fn span_to(to: Fraction) -> Span { Span { from: whole(0), to } }

// A model in floats. It keeps only the ants' rubber, and adds up the sections behind each.
type Model { marks: List<Int>, rubber: List<F64>, ants: List<F64> }

// Slides along `from` to `x`, and returns how far that has gone along `to`.
fn slide(x: F64, from: [F64], to: [F64]) -> F64 {
  var total = 0.0
  for i in 1..from.size {
    total += ((x - from[i - 1]) / (from[i] - from[i - 1])).clamp(0.0, 1.0) * (to[i] - to[i - 1])
  }

  total
}

fn Model.ground(self, rubber: F64) -> F64 { slide(rubber, @rubber, @marks.map(m => F64(m))) }
fn Model.rubber_at(self, ground: F64) -> F64 { slide(ground, @marks.map(m => F64(m)), @rubber) }

fn is_close(exact: Fraction, rough: F64) -> Bool {
  (F64(exact.numerator) / F64(exact.denominator) - rough).abs() < 0.000001
}

type Short = Int where 1 <= it <= 12
type Action = walk(Ant, Short) | pin(Mark) | stretch(section: u8, pull: Short) | release(pin: u8)

// Takes the action in both, and expects the rope to refuse just what the model does.
fn act(rope: Rope, edit model: Model, action: Action) -> Rope {
  match action {
    :walk(ant, steps) => {
      if rope.is_home(ant) { return rope }
      next = rope.walked(ant, steps)
      model.ants[Int(ant)] = model.rubber_at(model.ground(model.ants[Int(ant)]) + F64(steps))
      next
    }
    :pin(mark) => {
      if model.marks.has(mark) { return rope }
      next = rope.pinned(mark)
      at = model.marks.count(other => other < mark)
      model.rubber.insert(at, model.rubber_at(F64(mark)))
      model.marks.insert(at, mark)
      next
    }
    :stretch(section, pull) => {
      at = Int(section) % (model.marks.size - 1)
      (left, right) = (model.marks[at], model.marks[at + 1])
      marks = model.marks.map(m => {
        if m == 0 or m == 60 {
          m
        } else if m == left {
          m - pull
        } else if m == right {
          m + pull
        } else {
          m
        }
      })

      if marks == model.marks or not marks.is_sorted() or Set.of(marks).size < marks.size {
        expect rope.stretched(left, right, pull) fails :no_room | :fixed_end
        return rope
      }

      next = rope.stretched(left, right, pull)
      model.marks = marks
      next
    }
    :release(pin) => {
      if model.marks.size == 2 { return rope }
      at = 1 + Int(pin) % (model.marks.size - 2)
      next = rope.released(model.marks[at])
      model.marks.remove(at)
      model.rubber.remove(at)
      next
    }
  }
}

test "the rope agrees with a rough model" (actions: List<Action>) {
  var rope = Rope(4)
  var model = Model {
    marks: [0, 20, 40, 60],
    rubber: [0.0, 20.0, 40.0, 60.0],
    ants: List.filled(5, 4.0),
  }

  for index, action in actions {
    rope = act(rope, edit model, action) catch :too_fine {
      expect index >= 4  // The first few moves can't get anywhere near the limit.
      continue
    }

    expect rope.marks() == model.marks
    for ant in Ant.all {
      expect is_close(rope.spot(ant).rubber, model.ants[Int(ant)])
      expect is_close(rope.spot(ant).ground, model.ground(model.ants[Int(ant)]))
    }
  }
}
