// What people do in the generated tests of a room and of the lobby. Each test narrows Action to the
// cases that bear on its rule, so that its runs get far enough to try that rule.
import ./room { BotId }

type Seconds = Int where 0 <= it <= 130

pub type Action =
  | join  // unless they're there already
  | leave
  | wait(Seconds)               // while the clocks are checked each second
  | stall                       // for a whole turn, before the clocks are checked
  | play_card(at: u8, how: u8)  // perhaps in a way that's refused
  | start
  | back
  | discard
  | discard_second
  | back_and_discard
  | look
  | exact
  | mistype
  | add_bot
  | dismiss(BotId)
  | dismiss_bot1  // A test that narrowed `dismiss` to one bot would seldom draw it.

// What's typed for an action, where that doesn't depend on the race.
pub fn Action.lines(self) -> List<Text> {
  match self {
    :start => ["start"]
    :back => ["back red gold"]
    :discard => ["discard 1"]
    :discard_second => ["discard 2"]
    :back_and_discard => Action.back.lines() + Action.discard.lines()
    :look => ["look"]
    :exact => ["exact"]
    :mistype => ["join again"]
    :add_bot => ["bot"]
    :dismiss(bot) => ["dismiss {bot.name}"]
    :dismiss_bot1 => Action.dismiss(:bot1).lines()
    :join | :leave | :wait(_) | :stall | :play_card(_, _) => panic("its driver has to do that")
  }
}

const long_run = 150  // steps

// Generated lists of a narrowed Action come out shorter and more mixed than others, so they seldom
// get far into a race. A test therefore goes through its list at least twice, and on to a long run.
pub fn repeated<T: Copy>(steps: [T]) -> List<T> {
  var run = steps + steps
  while 0 < run.size < long_run { run.extend(steps) }
  run
}
