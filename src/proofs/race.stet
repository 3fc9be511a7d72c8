part of race

proof fn counts_add_up(ants: [Ant]) {
  claim ants.size
    == ants.count_of(:red)
      + ants.count_of(:gold)
      + ants.count_of(:green)
      + ants.count_of(:blue)
      + ants.count_of(:black)
}

pub proof fn lookalikes_agree(a: Race, b: Race) {
  require a.looks_like(b)

  about a.looks_like(b)
  claim a.phase() == b.phase(), a.cards_left() == b.cards_left()
  claim a.awaited_seats() == b.awaited_seats()
}

pub proof fn moves_keep_the_likeness(a: Race, p: Move, x: Race, b: Race, q: Move, y: Race) {
  require a.looks_like(b), x.is_seen_to_follow(a, p), y.is_seen_to_follow(b, q)
  require p == q or (p is :discard(_) and q is :discard(_))

  about x.is_seen_to_follow(a, p), y.is_seen_to_follow(b, q)
  claim x.looks_like(y)

  unfold x.is_seen_to_follow(a, p)
  unfold y.is_seen_to_follow(b, q)
}
