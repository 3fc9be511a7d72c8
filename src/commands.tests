expect parse("  back red   gold ") == :back(Bet { first: :red, second: :gold })
expect parse("walk black 13") == :play(:walk(:black, 13))
expect parse("pin 30") == :play(:pin(30))
expect parse("stretch 40 20 5") == :play(:stretch(20, 40, 5))
expect parse("release 20") == :play(:release(20))
expect parse("discard 2") == :play(:discard(2))

test "a line that's out of range or incomplete isn't a command" {
  line = each(
    "dismiss",
    "dismiss bot1 bot2",
    "back red red",
    "back red",
    "back red pink",
    "walk red 0",
    "walk red -7",
    "pin 61",
    "pin -1",
    "pin 1/2",
    "stretch 20 40",
    "stretch 20 40 0",
    "discard 99999999999999999999",
  )
  expect parse(line) is none
  expect usage(line).starts_with("Name ")
}

test "the help fits in 80 columns, and its examples can be typed" {
  expect help().lines().all(line => line.size <= 80)
  for example in help().lines()[6..13] { expect parse(example[..18]) is not none }
}

expect help().contains("\n  cards  ")
expect help().contains("A dead heat splits its prizes")

test "no line panics the parser" (line: Text) {
  if parse(line) is none { _ = usage(line) }
}
