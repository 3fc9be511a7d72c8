// Lemmas for secrecy.stet, which compare what one of Room's methods does to two rooms.
//
// A claim can't call a method that edits, so each `after_…` function returns the room that a method
// would leave. The four that call a method are plain `fn`s, although only proofs use them. Those
// methods may panic, and a proof may assume that a plain function returns, but not that a call
// which edits inside a `spec fn` does.
part of room

// `Room.move_on` loops, so it claims what it does in these terms, and lemmas compare two runs.
fn after_pass(room: Room) -> (Room, Bool)? {
  var next = copy room
  has_passed = next.pass_if_absent()
  (next, has_passed)
}

spec fn turns_left(room: Room) -> Int {
  if room.game is some(game) { game.race.turns_left() } else { 0 }
}

spec fn after_passes(room: Room) -> Room? {
  decreases turns_left(room)

  (next, has_passed) = try after_pass(room)
  if not has_passed { return next }
  if turns_left(next) < turns_left(room) { after_passes(next) } else { none }
}

spec fn stay_alike(a: Room, b: Room, x: Room, y: Room) -> Bool {
  look_alike(x, y) and every viewer: PlayerId {
    if is_told_the_same(viewer, a.unsent, b.unsent) { is_told_the_same(viewer, x.unsent, y.unsent) }
  }
}

proof fn one_pass_keeps_secrets(a: Room, b: Room) {
  require look_alike(a, b)
  claim if after_pass(a) is some((x, p)) and after_pass(b) is some((y, q)) {
    p == q and stay_alike(a, b, x, y)
  }
}

proof fn passes_keep_secrets(a: Room, b: Room) {
  require look_alike(a, b)

  about after_passes(a), after_passes(b)
  claim if after_passes(a) is some(x) and after_passes(b) is some(y) { stay_alike(a, b, x, y) }

  decreases turns_left(a)

  one_pass_keeps_secrets(a, b)
  if after_pass(a) is some((x, true))
      and after_pass(b) is some((y, true))
      and turns_left(x) < turns_left(a) {
    passes_keep_secrets(x, y)
  }
}

fn after_playing(room: Room, seat: Int, move: Move) -> Room? {
  var next = copy room
  next.play(seat, move) catch _ { return none }
  next
}

proof fn playing_keeps_secrets(a: Room, b: Room, seat: Int, move: Move) {
  require look_alike(a, b)
  claim if after_playing(a, seat, move) is some(x) and after_playing(b, seat, move) is some(y) {
    stay_alike(a, b, x, y)
  }
}

fn after_moving_on(room: Room, now: MonotonicTime) -> Room? {
  var next = copy room
  next.move_on_at(now)
  next
}

spec fn moves_on_to(room: Room, now: MonotonicTime, next: Room) -> Bool {
  opaque
  after_moving_on(room, now) == next
}

proof fn moving_on_keeps_secrets(
  a: Room,
  a_now: MonotonicTime,
  x: Room,
  b: Room,
  b_now: MonotonicTime,
  y: Room,
) {
  require look_alike(a, b), moves_on_to(a, a_now, x), moves_on_to(b, b_now, y)

  about moves_on_to(a, a_now, x), moves_on_to(b, b_now, y)
  claim every viewer: PlayerId {
    if is_told_the_same(viewer, a.unsent, b.unsent) { keeps_secrets(viewer, x, y) }
  }

  unfold moves_on_to(a, a_now, x)
  unfold moves_on_to(b, b_now, y)
  unfold Room.move_on_at
}

// `Room.make_way_for_people` loops too, and two rooms between races go through it alike.
fn after_making_way(room: Room) -> Room {
  var next = copy room
  next.make_way_for_people()
  next
}
