test "what's still to come is sorted, and every row is there however little is left" {
  left: List<Card> = [:release, :walk(:gold, 13), :stretch, :walk(:gold, 7), :release]
  expect still_to_come(left) == """
    Still to come:
      walk red    none
      walk gold   7, 13
      walk green  none
      walk blue   none
      walk black  none
      walk ANY    none
      0 pins, 1 stretch, 2 releases
    """
  expect still_to_come([:pin, :release]).ends_with("\n  1 pin, 0 stretches, 1 release")
}
