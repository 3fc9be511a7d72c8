// scenes/silence.tests has the rule as players meet it.
test "a watcher's reprieve lasts until another replaces it, and that one lasts 30 minutes" {
  var timer = Timer()
  expect not timer.is_spared()
  timer.grant(:began_watching)
  _ = tasks.sleep(24h)
  expect timer.is_spared()

  timer.grant(each(Reprieve.finished_watching, :dealt_in))
  _ = tasks.sleep(30m - 1ms)
  expect timer.is_spared()
  _ = tasks.sleep(1ms)
  expect not timer.is_spared()
}
