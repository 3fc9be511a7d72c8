// What everybody can see of a race, for the proofs in secrecy.stet. Only claims use this.
part of race

// The two races differ at most in which unplayed cards are where, and in which ants have been
// backed.
pub spec fn Race.looks_like(self, other: Race) -> Bool {
  @rope == other.rope
    and @home == other.home
    and @turn == other.turn
    and @played == other.played
    and @deck.size == other.deck.size
    and @hands.size == other.hands.size
    and every seat in 0..@hands.size {
      @hands[seat].size == other.hands[seat].size
        and (@bets[seat] is none) == (other.bets[seat] is none)
    }
}

pub spec fn Race.discards_of(self, seat: Int) -> [Card] { @discards[seat] }

pub spec fn Race.turns_left(self) -> Int { @deck.size + @hands.sum(hand => hand.size) }

pub spec fn Race.accepts(self, seat: Int, move: Move) -> Bool {
  @foul(seat, move) is none and snag(@rope, move) is none
}

spec fn Race.foul(self, seat: Int, move: Move) -> Foul? {
  if @phase() == :backing { return :still_backing }
  if @phase() != :turn(seat) { return :not_your_turn }
  if @has_card_for(seat, move) { none } else { :no_card }
}

fn snag(rope: Rope, move: Move) -> Snag? {
  _ = match move {
    :walk(ant, steps) => rope.walked(ant, steps)
    :pin(mark) => rope.pinned(mark)
    :stretch(left, right, pull) => rope.stretched(left, right, pull)
    :release(mark) => rope.released(mark)
    :discard(_) => return none
  } catch reason {
    return reason
  }

  none
}

// All that can be seen of a race after a move follows from what could be seen before it.
pub spec fn Race.is_seen_to_follow(self, before: Race, move: Move) -> Bool {
  opaque
  is_same_rope = match move {
    :walk(ant, steps) => before.rope.walked(ant, steps) returns next and @rope == next
    :pin(mark) => before.rope.pinned(mark) returns next and @rope == next
    :stretch(left, right, pull) =>
      before.rope.stretched(left, right, pull) returns next and @rope == next
    :release(mark) => before.rope.released(mark) returns next and @rope == next
    :discard(_) => @rope == before.rope
  }

  is_same_rope
    and @home
      == (if move is :walk(ant, _) and @rope.is_home(ant) {
        before.home + [ant]
      } else {
        before.home
      })
    and @bets == before.bets
    and (if before.has_whole_deck() { @played == before.played + cards.shown_by(move) })
    and @turn == (before.turn + 1) % before.hands.size
    and @deck.size == max(before.deck.size - 1, 0)
    and every seat, hand in @hands {
      hand.size
        == before.hands[seat].size
          - if seat == before.turn and before.deck.is_empty() { 1 } else { 0 }
    }
}
