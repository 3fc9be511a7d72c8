// One race, from the deal to the finish. Players are known here only by their seats, from 0.
import ./cards { Card, Move }
import ./rope { Ant, Rope, Snag }

part likeness, proofs/race

pub const min_players = 2
pub const max_players = 5
const hand_size = 5
const start_mark = 4  // The nest itself never moves, so a stretch couldn't carry an ant there.
const ants_home_to_end = 3

pub type PlayerCount = Int where min_players <= it <= max_players

pub data Bet { first: Ant, second: Ant } where first != second

pub type Phase = backing | turn(seat: Int) | over

pub table Foul   | reason: Str {
  already_backed | "You've already backed your ants."
  still_backing  | "The race begins once everybody has backed two ants."
  not_your_turn  | "It isn't your turn."
  no_card        | "You have no card for that move."
}

pub type Race {
  pub readonly rope: Rope,
  pub readonly home: List<Ant> = [],  // in the order that they reached the sugar
  hands: List<List<Card>>,
  bets: List<Bet?>,
  deck: List<Card>,
  played: List<Card> = [],     // face up, for all to see
  discards: List<List<Card>>,  // by seat, and as secret as the hands
  turn: Size = 0,
}
  claim @turn < @hands.size and @bets.size == @hands.size and @discards.size == @hands.size
  // `home` lists just the ants that are at the sugar, each once.
  claim every ant: Ant {
    @home.count_of(ant) == if @rope.is_home(ant) { 1 } else { 0 }
  }
  // Hands are full until the deck runs out, and then they shrink in turn.
  claim @deck.is_empty() or every hand in @hands { hand.size == hand_size }
  claim every seat, hand in @hands {
    every other, other_hand in @hands {
      if plays_sooner(@turn, seat, other) { 0 <= hand.size - other_hand.size <= 1 }
    }
  }

// Turns go up from `turn` to the last seat, and then on from the first.
spec fn plays_sooner(turn: Int, seat: Int, other: Int) -> Bool {
  turn <= seat < other or other < turn <= seat or seat < other < turn
}

// Deals from the end of the deck.
pub fn Race.new(players: PlayerCount, take deck: List<Card>) -> Race {
  require deck.size >= players * hand_size
  claim result.turn == 0 and result.bets.size == players and result.bets.all(bet => bet is none)
  claim result.rope == Rope(start_mark) and result.home == []

  // Each card is in one place.
  claim result.deck == (old deck)[..old deck.size - players * hand_size]
  claim every seat, hand in result.hands { hand == dealt(old deck, seat) }
  claim result.cards_left() == old deck.size
  claim result.played == [] and every pile in result.discards { pile == [] }
  claim if is_permutation(old deck, cards.deck()) { result.has_whole_deck() }

  var hands = List<List<Card>>()
  for _ in 0..players {
    invariant every card: Card {
      deck.count_of(card) + copies_in(hands, card) == (old deck).count_of(card)
    }

    hands.push(deck.split_off(deck.size - hand_size))
  }

  discards = List.filled(players, List<Card>())
  prove every card: Card { copies_in(discards, card) == 0 }

  Race { rope: Rope(start_mark), hands, bets: List.filled(players, none), deck, discards }
}

spec fn dealt(deck: [Card], seat: Int) -> [Card] {
  require 0 <= seat and (seat + 1) * hand_size <= deck.size

  deck[deck.size - (seat + 1) * hand_size..deck.size - seat * hand_size]
}

pub spec fn Race.seat_count(self) -> Int { @hands.size }

pub fn Race.hand(self, seat: Int) -> [Card] { @hands[seat] }
pub fn Race.bet(self, seat: Int) -> Bet? { @bets[seat] }

// Every turn uses up a card, so this is the most turns that the race has left.
pub fn Race.cards_left(self) -> Int { @deck.size + @hands.sum(hand => hand.size) }

spec fn copies_in(piles: [List<Card>], card: Card) -> Int { piles.sum(pile => pile.count_of(card)) }

spec fn Race.copies_to_come(self, card: Card) -> Int {
  @deck.count_of(card) + copies_in(@hands, card)
}

// Each of the game's cards is still to come, or has been played or discarded.
pub spec fn Race.has_whole_deck(self) -> Bool {
  opaque
  every card: Card {
    @copies_to_come(card) + @played.count_of(card) + copies_in(@discards, card)
      == cards.deck().count_of(card)
  }
}

// The cards that may still come, for all that a seat can tell, or a watcher if there's no seat. It
// keeps the others' discards, since leaving those out would give them away, and in the end their
// hands too.
pub fn Race.still_to_come(self, seat: Int?) -> List<Card> {
  proved require @has_whole_deck()

  // It's just the deck, the hands and the others' discards.
  claim every card: Card {
    own = if seat is some(at) { @discards[at].count_of(card) } else { 0 }
    result.count_of(card) == @copies_to_come(card) + copies_in(@discards, card) - own
  }

  // It leaves nothing out, so if it has no release, nobody can release a pin.
  claim every card: Card { result.count_of(card) >= @copies_to_come(card) }
  claim if not result.has(:release) {
    not @deck.has(:release) and every hand in @hands { not hand.has(:release) }
  }

  proof piles_hold_their_copies(@hands, :release)
  cards.all_but(if seat is some(own) { @played + @discards[own] } else { @played })
}

pub fn Race.phase(self) -> Phase {
  claim (result == :backing) == any bet in @bets { bet is none }

  // Once it has begun, a race ends just when three ants are at the sugar or no card is left.
  claim if result != :backing {
    (result == :over)
      == (Ant.all.count(ant => @rope.is_home(ant)) >= 3
        or (@deck.is_empty() and every hand in @hands { hand.is_empty() }))
  }

  proof counts_add_up(@home)
  if @bets.any(bet => bet is none) { return :backing }

  // Turns go around, so the hands all run out in the same round.
  if @home.size >= ants_home_to_end or @hands[@turn].is_empty() { :over } else { :turn(@turn) }
}

// The seats whose bet or move the race is waiting for.
pub fn Race.awaited_seats(self) -> List<Int> {
  match @phase() {
    :backing => unbacked(@bets.map(bet => bet is none))
    :turn(seat) => [seat]
    :over => []
  }
}

fn unbacked(is_missing: [Bool]) -> List<Int> {
  List.filled_by(is_missing.size, seat => seat).filter(seat => is_missing[seat])
}

pub fn Race.back(edit self, seat: Int, bet: Bet) {
  require 0 <= seat < @bets.size

  // A bet can't be changed once it's made.
  claim fails == (old @bets[seat] is not none)
  claim if fails { identical(self, old self) }
  claim if succeeds {
    identical(self, Race { ..old self, bets: (old @bets).with_item_at(seat, bet) })
  }

  claim if old @has_whole_deck() { @has_whole_deck() }

  if @bets[seat] is not none { fail Foul.already_backed }
  @bets[seat] = bet
}

spec fn Race.is_legal(self, seat: Int, move: Move) -> Bool {
  @phase() == :turn(seat) and @has_card_for(seat, move) and match move {
    :walk(ant, _) => not @rope.is_home(ant)
    :pin(mark) => not @rope.has_pin(mark)
    :stretch(left, right, pull) => @rope.can_stretch(left, right, pull)
    :release(mark) => @rope.can_release(mark)
    :discard(_) => true
  }
}

spec fn leads_to(before: Rope, move: Move, after: Rope) -> Bool {
  match move {
    :walk(ant, steps) => after.is_walked(before, ant, steps)
    :pin(mark) => after.is_pinned(before, mark)
    :stretch(left, right, pull) => after.is_stretched(before, left, right, pull)
    :release(mark) => after.is_released(before, mark)
    :discard(_) => after == before
  }
}

spec fn Race.has_card_for(self, seat: Int, move: Move) -> Bool {
  0 <= seat < @hands.size
    and any at in 0..@hands[seat].size { cards.pays_for(@hands[seat], at, move) }
}

// Makes a move, replaces its card from the deck and passes the turn on.
pub fn Race.play(edit self, seat: Int, move: Move) {
  claim if fails { identical(self, old self) }

  // A legal move is accepted unless it's too fine, and no other is.
  claim (succeeds or fails Snag.too_fine) == old @is_legal(seat, move)
  claim if succeeds { leads_to(old @rope, move, @rope) }
  claim if fails Snag.too_fine {
    every after: Rope { not leads_to(old @rope, move, after) }
  }

  claim if succeeds and move is not :walk(_, _) {
    @rope.has_only_carried(old @rope) and @home == old @home
  }

  // It costs one card that fits it, the top of the deck replaces that, and the next seat plays.
  claim if succeeds {
    hand = old @hands[seat]
    any at in 0..hand.size {
      cards.pays_for(hand, at, move)
        and @hands == (old @hands).with_item_at(seat, hand.without(at) + (old @deck)[@deck.size..])
    }
  }

  claim if succeeds { @deck == (old @deck)[..max(old @deck.size - 1, 0)] }
  claim if succeeds { @turn == (seat + 1) % @hands.size }

  // No card is lost, and a discard only goes on its own player's pile.
  claim if old @has_whole_deck() { @has_whole_deck() }
  claim if succeeds and move is :discard(number) {
    pile = old @discards[seat] + [old @hands[seat][number - 1]]
    @discards == (old @discards).with_item_at(seat, pile)
  } else {
    @discards == old @discards
  }

  claim @bets == old @bets and (old @home).is_prefix_of(@home)

  // A player always has a move, and each move brings the end nearer.
  claim if old @phase() == :turn(seat) and move == :discard(1) { succeeds }
  claim if succeeds { @cards_left() == old @cards_left() - 1 }

  // All that shows of the outcome depends on no secret, but for whether the mover has the card.
  claim if succeeds { @is_seen_to_follow(old self, move) }
  claim succeeds == old @accepts(seat, move)
  claim if fails Foul(foul) { old @foul(seat, move) == foul }
  claim if fails Snag(reason) {
    old @foul(seat, move) is none and snag(old @rope, move) == reason
  }

  if @phase() == :backing { fail Foul.still_backing }
  if @phase() != :turn(seat) { fail Foul.not_your_turn }
  at = cards.find_card(@hands[seat], move) else fail Foul.no_card
  proof moves_show_their_cards(self, seat, at, move)
  @rope = match move {
    :walk(ant, steps) => @rope.walked(ant, steps)
    :pin(mark) => @rope.pinned(mark)
    :stretch(left, right, pull) => @rope.stretched(left, right, pull)
    :release(mark) => @rope.released(mark)
    :discard(_) => @rope
  }

  if move is :walk(ant, _) and @rope.is_home(ant) { @home.push(ant) }
  spent = @hands[seat].remove(at)
  if move is :discard(_) { @discards[seat].push(spent) } else { @played.push(spent) }
  if @deck.pop() is some(card) { @hands[seat].push(card) }
  @turn = (@turn + 1) % @hands.size
  proof turns_keep_the_deck(old self, self, seat, at)
}
