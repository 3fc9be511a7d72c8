// Returns an ant's ground, and then its rubber.
fn Rope.where_is(self, ant: Ant) -> Text { "{@spot(ant).ground} on {@spot(ant).rubber}" }

test "a walk moves one ant, which stops at the sugar" {
  rope = Rope(4).walked(:red, 50)
  expect rope.where_is(:red) == "54 on 54" and not rope.is_home(:red)
  expect rope.where_is(:gold) == "4 on 4"
  expect rope.is_behind(:gold, :red) and not rope.is_behind(:gold, :blue)

  finished = rope.walked(:red, each(6, 7, 60))
  expect finished.where_is(:red) == "60 on 60" and finished.is_home(:red)
  expect finished.walked(:red, 1) fails :already_home
}
