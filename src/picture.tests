test "the picture shows the pins, the tension and each ant" {
  rope = Rope(4).walked(:gold, 21).walked(:green, 31).walked(:black, 56).stretched(20, 40, 6)
  expect draw(rope, [:black]) == """
          0             14                              46            60
    rope  |#############|-------------------------------|#############| sugar
    red   :.@           :                               :             : 2 4/5
    gold  :.............:.......@                       :             : 22
    green :.............:.......................@       :             : 38
    blue  :.@           :                               :             : 2 4/5
    black :.............:...............................:.............@ home 1st
    """
}

test "labels of pins that are close together don't touch" {
  rope = Rope(4).pinned(1).pinned(21).pinned(22).pinned(23)
  expect draw(rope, []).lines()[..4] == [
    "                            22",
    "       1                   21",
    "      0                   20 23               40                  60",
    "rope  ||==================||||================|===================| sugar",
  ]
}

test "a long fraction is shortened in the picture, but not in the list" {
  rope = Rope(4)
    .stretched(0, 20, 1)
    .walked(:red, 7)
    .pinned(13)
    .stretched(0, 13, 4)
    .released(21)
    .walked(:red, 7)
    .released(17)
  exact = rope.spot(:red).ground
  expect exact.denominator >= 100
  expect draw(rope, []).lines()[2].contains(" about {exact.floor()}.")
  expect exact_positions(rope).starts_with("red is at {exact}, on rubber ")
  expect draw(rope, []).lines().all(line => line.size <= 80)
}
