// Proves that nothing a player is told before the results depends on another's cards or bet, or on
// the deck. Nothing calls this code.
//
// Each proof takes two rooms that look alike to some viewer, and has the same thing happen in both.
// The viewer is then told the same in both, and they still look alike, ready for the next event.
// There's a proof for each way into a room, so add one for any new way. They say nothing of timing
// or panics, and they believe the id that the lobby passes in.
part of room

// The rooms differ at most in their race's secrets and clock, and in their messages.
spec fn look_alike(a: Room, b: Room) -> Bool {
  a.players == b.players
    and identical(a.joins, b.joins)
    and (a.game is none) == (b.game is none)
    and if a.game is some(x) and b.game is some(y) {
      x.racers == y.racers and x.race.looks_like(y.race)
    }
}

spec fn has_same_secrets(viewer: PlayerId, a: Room, b: Room) -> Bool {
  if a.game is some(x) and b.game is some(y) {
    every seat, racer in x.racers {
      if racer.id == viewer {
        x.race.hand(seat) == y.race.hand(seat) and x.race.bet(seat) == y.race.bet(seat)
      }
    }
  }
}

spec fn has_same_discards(viewer: PlayerId, a: Room, b: Room) -> Bool {
  if a.game is some(x) and b.game is some(y) {
    every seat, racer in x.racers {
      if racer.id == viewer { x.race.discards_of(seat) == y.race.discards_of(seat) }
    }
  }
}

spec fn is_told_the_same(viewer: PlayerId, a: [Message], b: [Message]) -> Bool {
  a.size == b.size and every at in 0..a.size {
    a[at].to == b[at].to
      and a[at].reprieve == b[at].reprieve
      and (a[at].to != viewer or a[at].text == b[at].text)
  }
}

// What holds before an event. The lobby has taken the last one's messages.
spec fn start_alike(viewer: PlayerId, a: Room, b: Room) -> Bool {
  look_alike(a, b) and has_same_secrets(viewer, a, b) and a.unsent == [] and b.unsent == []
}

// What holds after it, while there's a race. The viewer may have drawn a different card in each
// room, or been given a different bet by a stand-in, and may be told that.
spec fn keeps_secrets(viewer: PlayerId, a: Room, b: Room) -> Bool {
  (a.game is none and b.game is none)
    or (look_alike(a, b)
      and if has_same_secrets(viewer, a, b) { is_told_the_same(viewer, a.unsent, b.unsent) })
}

// `Room.join` only reads the clock and calls this.
pub fn joining_keeps_secrets(
  edit a: Room,
  edit b: Room,
  viewer: PlayerId,
  id: PlayerId,
  name: Name,
  now: MonotonicTime,
) -> ProofOnly<Bool> fails nothing {
  proved require start_alike(viewer, a, b)
  claim result

  var a_refusal: Refusal? = none, b_refusal: Refusal? = none
  a.join_at(id, name, now) catch refusal { a_refusal = refusal }
  b.join_at(id, name, now) catch refusal { b_refusal = refusal }
  prove look_alike(a, b)
  prove if a_refusal is none { keeps_secrets(viewer, a, b) }
  proof_only(a_refusal == b_refusal and keeps_secrets(viewer, a, b))
}

pub fn leaving_keeps_secrets(
  edit a: Room,
  edit b: Room,
  viewer: PlayerId,
  id: PlayerId,
) -> ProofOnly<Bool> fails nothing {
  proved require start_alike(viewer, a, b)
  claim result by {
    unfold Room.leave
    unfold Room.stand_in
  }

  a.leave(id)
  b.leave(id)
  proof_only(keeps_secrets(viewer, a, b))
}

// While the race is overdue, `Room.hurry` only repeats this and `Room.prompt_bot`.
pub fn timing_out_keeps_secrets(edit a: Room, edit b: Room, viewer: PlayerId) -> ProofOnly<Bool>
    fails nothing {
  proved require start_alike(viewer, a, b)
  claim result by {
    unfold Room.time_out
    unfold Room.stand_in
  }

  a.time_out()
  b.time_out()
  proof_only(keeps_secrets(viewer, a, b))
}

// The rest are about commands, which `Room.hear` and `Room.prompt_bot` claim to hand straight to
// `Room.answer`. For this one, each room shuffles a deck of its own.
pub fn starting_keeps_secrets(
  edit a: Room,
  edit b: Room,
  viewer: PlayerId,
  id: PlayerId,
) -> ProofOnly<Bool> fails nothing {
  proved require start_alike(viewer, a, b)
  claim result

  proof {
    unfold Room.answer
    unfold Room.obey
    unfold Room.start
    unfold Room.deal
  }

  spec is_dealt = a.game is none and a.players.size >= min_players
  prove if is_dealt { identical(a, b) }
  prove if is_dealt { identical(after_making_way(a), after_making_way(b)) }
  a.answer(id, :start)
  b.answer(id, :start)
  prove if not is_dealt { keeps_secrets(viewer, a, b) }
  prove if is_dealt { a.players == b.players }
  prove if is_dealt { look_alike(a, b) }
  prove if is_dealt { a.unsent.size == b.unsent.size }
  prove if is_dealt {
    every at in 0..a.unsent.size { a.unsent[at].to == b.unsent[at].to }
  }

  prove if is_dealt { keeps_secrets(viewer, a, b) }
  proof_only(keeps_secrets(viewer, a, b))
}

// Covers every command that has no proof of its own.
pub fn asking_keeps_secrets(
  edit a: Room,
  edit b: Room,
  viewer: PlayerId,
  id: PlayerId,
  command: Command,
) -> ProofOnly<Bool> fails nothing {
  proved require start_alike(viewer, a, b), command is not :start | :cards | :back(_) | :play(_)
  claim result by {
    unfold Room.answer
    unfold Room.obey
    unfold Room.look
  }

  a.answer(id, command)
  b.answer(id, command)
  proof_only(keeps_secrets(viewer, a, b))
}

// `cards` shows the viewer what they've discarded, but anybody else's discards may differ.
pub fn listing_keeps_secrets(
  edit a: Room,
  edit b: Room,
  viewer: PlayerId,
  id: PlayerId,
) -> ProofOnly<Bool> fails nothing {
  proved require start_alike(viewer, a, b), has_same_discards(viewer, a, b)
  claim result by {
    unfold Room.answer
    unfold Room.obey
  }

  a.answer(id, :cards)
  b.answer(id, :cards)
  proof_only(keeps_secrets(viewer, a, b))
}

// Anybody but the viewer may back different ants in each room.
pub fn backing_keeps_secrets(
  edit a: Room,
  edit b: Room,
  viewer: PlayerId,
  id: PlayerId,
  a_bet: Bet,
  b_bet: Bet,
) -> ProofOnly<Bool> fails nothing {
  proved require start_alike(viewer, a, b), id != viewer or a_bet == b_bet
  claim result by {
    unfold Room.answer
    unfold Room.obey
  }

  a.answer(id, :back(a_bet))
  b.answer(id, :back(b_bet))
  proof_only(keeps_secrets(viewer, a, b))
}

// Anybody but the viewer may discard a different card in each room, or be refused a different move
// for a different reason. A card that's played is there for all to see, so it's played in both.
pub fn moving_keeps_secrets(
  edit a: Room,
  edit b: Room,
  viewer: PlayerId,
  id: PlayerId,
  a_move: Move,
  b_move: Move,
) -> ProofOnly<Bool> fails nothing {
  proved require start_alike(viewer, a, b)
  proved require if id == viewer {
    a_move == b_move
  } else if accepts(a, id, a_move) {
    accepts(b, id, b_move)
      and (a_move == b_move or (a_move is :discard(_) and b_move is :discard(_)))
  } else {
    not accepts(b, id, b_move)
  }

  claim result

  proof {
    unfold Room.answer
    unfold Room.obey
    unfold Room.play
  }

  // The search is too long unless it takes each way that the move can go separately.
  spec is_accepted = accepts(a, id, a_move)
  prove is_accepted == accepts(b, id, b_move)
  proof if a.game is some(game) and game.seat_of(id) is some(seat) {
    playing_keeps_secrets(a, b, seat, a_move)
  }

  a.answer(id, :play(a_move))
  b.answer(id, :play(b_move))
  prove if not is_accepted { keeps_secrets(viewer, a, b) }
  prove if is_accepted and a_move is :discard(_) { keeps_secrets(viewer, a, b) }
  prove if is_accepted and a_move is not :discard(_) { keeps_secrets(viewer, a, b) }
  proof_only(keeps_secrets(viewer, a, b))
}

// Given the same cards, bet and luck, a bot does the same in any two races that look alike.
pub proof fn bots_never_cheat(a: Room, b: Room, seat: Int, shuffled_ants: [Ant]) {
  require look_alike(a, b)
  claim if a.game is some(x) and b.game is some(y) and 0 <= seat < x.racers.size {
    if x.race.hand(seat) == y.race.hand(seat) and x.race.bet(seat) == y.race.bet(seat) {
      x.bot_command(seat, shuffled_ants) == y.bot_command(seat, shuffled_ants)
    }
  }
}

spec fn accepts(room: Room, id: PlayerId, move: Move) -> Bool {
  room.game is some(game) and game.seat_of(id) is some(seat) and game.race.accepts(seat, move)
}

// Nothing has changed, except that the sender isn't away and `replies` have been added.
spec fn has_only_heard(room: Room, before: Room, sender: PlayerId, replies: [Message]) -> Bool {
  before.players.find_where(player => player.id == sender) is some(at)
    and room.players == before.players.with_item_at(at, not_away(before.players[at]))
    and identical(room.game, before.game)
    and identical(room.joins, before.joins)
    and room.unsent == before.unsent + replies
}

spec fn not_away(player: Player) -> Player {
  Player { ..player, attendance: Attendance { ..player.attendance, is_away: false } }
}
