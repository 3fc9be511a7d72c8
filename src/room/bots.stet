// How bots come and go, and are asked to act. What they choose to do is up to bot.stet.
part of room

// Each case is a bot's name. It's safe to use again, since no bot leaves a race.
pub type BotId = bot1 | bot2 | bot3 | bot4

// So that people can follow. The lobby only looks twice a second, so a bot may take a little more.
const bot_pause = 1s

// Every person is still in the room, with the same sugar.
spec fn keeps_people(before: [Player], after: [Player]) -> Bool {
  every player in before {
    player.id is :bot(_)
      or any kept in after { kept.id == player.id and kept.sugar == player.sugar }
  }
}

fn Room.add_bot(edit self) {
  if @game is not none { fail Refusal.race_is_on }
  if @players.size >= max_players { fail Refusal.no_seat_for_bot }
  free = BotId.all.first_where(candidate => not @is_here(:bot(candidate)))
    else panic("a person has one of the seats, so there's a name for each of the others")
  @admit(:bot(free), Name(free.name), Clock.monotonic())
}

fn Room.dismiss(edit self, name: Str) {
  id = PlayerId.bot(BotId.from_name(name) else fail Refusal.no_such_bot)
  if not @is_here(id) { fail Refusal.no_such_bot }
  if @game is not none { fail Refusal.race_is_on }
  @remove(id)
}

fn Room.make_way_for_people(edit self) {
  claim keeps_people(old @players, @players)

  for leaver in reverse BotId.all {
    if @players.size > max_players and @is_here(:bot(leaver)) { @remove(:bot(leaver)) }
  }
}

// A bot's command goes the same way as one that a person types.
fn Room.prompt_bot(edit self, seat: Int) {
  // Nothing else happens, so what's proved of `bot_command` and of `answer` holds for its turn.
  claim Room.answer.calls.size == 1
  claim before Room.answer(room, sender, command) {
    identical(room, old self)
      and room.game is some(game)
      and sender == game.racers[seat].id
      and last luck.shuffled_ants() returned ants
      and command == game.bot_command(seat, ants)
  }

  claim every Room.answer(room, _, _) returned _ { identical(room, self) }

  command = @current().bot_command(seat, luck.shuffled_ants())
  @answer(@current().racers[seat].id, command)
}

fn Game.bot_command(self, seat: Int, shuffled_ants: [Ant]) -> Command {
  // The race accepts whatever a bot does when it's waited for, even where moves are too fine.
  claim if @race.bet(seat) is none { result is :back(_) }
  claim if @race.phase() == :turn(seat) { result is :play(move) and @race.accepts(seat, move) }

  hand = @race.hand(seat)
  bet = @race.bet(seat) else return :back(bot.choose_bet(hand, shuffled_ants))
  :play(bot.choose_move(@race.rope, hand, bet))
}
