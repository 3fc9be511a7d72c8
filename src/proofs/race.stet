part of race

proof fn counts_add_up(ants: [Ant]) {
  claim ants.size
    == ants.count_of(:red)
      + ants.count_of(:gold)
      + ants.count_of(:green)
      + ants.count_of(:blue)
      + ants.count_of(:black)
}
