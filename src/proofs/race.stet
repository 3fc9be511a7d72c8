part of race

proof fn counts_add_up(ants: [Ant]) {
  claim ants.size
    == ants.count_of(:red)
      + ants.count_of(:gold)
      + ants.count_of(:green)
      + ants.count_of(:blue)
      + ants.count_of(:black)
}

proof fn piles_hold_their_copies(piles: [List<Card>], card: Card) {
  claim copies_in(piles, card) >= 0
  claim every pile in piles { pile.count_of(card) <= copies_in(piles, card) }
}

proof fn moves_show_their_cards(race: Race, seat: Int, at: Int, move: Move) {
  require 0 <= seat < race.hands.size, cards.pays_for(race.hands[seat], at, move)
  claim if race.has_whole_deck() and move is not :discard(_) {
    cards.shown_by(move) == [race.hands[seat][at]]
  }

  card = race.hands[seat][at]
  unfold race.has_whole_deck()
  piles_hold_their_copies(race.hands, card)
}

// A turn moves one card from a hand to the played cards or the discards, and one from the deck.
proof fn turns_keep_the_deck(before: Race, after: Race, seat: Int, at: Int) {
  require 0 <= seat < before.hands.size, 0 <= at < before.hands[seat].size
  require after.deck == before.deck[..max(before.deck.size - 1, 0)]
  require after.hands == before.hands.with_item_at(
    seat,
    before.hands[seat].without(at) + before.deck[after.deck.size..],
  )
  require (after.played == before.played + [before.hands[seat][at]]
      and after.discards == before.discards)
    or (after.played == before.played
      and after.discards
        == before.discards.with_item_at(seat, before.discards[seat] + [before.hands[seat][at]]))
  claim if before.has_whole_deck() { after.has_whole_deck() }

  spent = before.hands[seat][at]
  drawn = before.deck[after.deck.size..]
  prove every card: Card {
    after.hands[seat].count_of(card)
      == before.hands[seat].count_of(card) - Int(card == spent) + drawn.count_of(card)
  }

  prove every card: Card {
    after.played.count_of(card) + copies_in(after.discards, card)
      == before.played.count_of(card) + copies_in(before.discards, card) + Int(card == spent)
  }
}

pub proof fn lookalikes_agree(a: Race, b: Race) {
  require a.looks_like(b)

  about a.looks_like(b)
  claim a.phase() == b.phase(), a.cards_left() == b.cards_left()
  claim a.awaited_seats() == b.awaited_seats()
}

pub proof fn moves_keep_the_likeness(a: Race, p: Move, x: Race, b: Race, q: Move, y: Race) {
  require a.looks_like(b), x.is_seen_to_follow(a, p), y.is_seen_to_follow(b, q)
  require a.has_whole_deck(), b.has_whole_deck()
  require p == q or (p is :discard(_) and q is :discard(_))

  about x.is_seen_to_follow(a, p), y.is_seen_to_follow(b, q)
  claim x.looks_like(y)

  unfold x.is_seen_to_follow(a, p)
  unfold y.is_seen_to_follow(b, q)
}
