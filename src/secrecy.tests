// Tries what secrecy.stet proves on whole runs, which it takes one event at a time.
import ./actions { Action, repeated }
import ./rigged

with Random = SeededLuck(1)

// One version of ann's secrets. `seed` decides her bet if a stand-in makes it.
data Secrets { card: cards.Card, bet: Text, seed: Int }

const some_secrets = Secrets { card: :walk(:red, 7), bet: "red gold", seed: 1 }

const other_secrets = Secrets { card: :walk(:blue, 9), bet: "black green", seed: 2 }

// Every other card that ann gets is her secret one, and the rest go through all the kinds.
fn race_hiding(secret: cards.Card) -> Race {
  shown = [cards.Card.pin, :stretch, :release, :walk_any(6)]
  anns =
    List.filled_by(rigged.cards_each, at => if at % 2 == 0 { secret } else { shown[at / 2 % 4] })
  rigged.race_giving(anns, random_cards())
}

// Ann does all that anybody does, but she discards her secret card where she might have played it.
fn Room.act_hiding(edit self, secrets: Secrets, action: Action) {
  if not @is_here(ann) { return }
  match action {
    :back => @hear(ann, "back {secrets.bet}")
    :play_card(card, _) if @current().race.hand(0).get(Int(card) % 5) == secrets.card => {
      @hear(ann, "discard {card % 5 + 1}")
    }
    else => @act(ann, action)
  }
}

// Returns all that bob and a watcher hear before the results.
fn overheard(secrets: Secrets, actions: [(Who, RaceAction)]) -> List<Message> {
  reseed(1)
  var room = room_for_two()
  room.hear(ann, "start")
  room.current().race = race_hiding(secrets.card)
  _ = room.take_messages()
  room.join(cy, "cy")
  room.hear(bob, "back red blue")
  reseed(secrets.seed)
  for (number, action) in actions {
    id = PlayerId.person(number)
    if id == ann { room.act_hiding(secrets, action) } else { room.act(id, action) }
    if room.game is none { break }
  }

  heard = room.take_messages().filter(message => message.to != ann)
  if room.game is not none { return heard }
  heard.filter(message => not is_result(message.text))
}

test "what the others hear doesn't depend on a player's cards or bet" (
  backs_first: Bool,
  actions: List<(Who, RaceAction)>,
) {
  var all = List<(Who, RaceAction)>()
  if backs_first { all.push((1, :back)) }
  all.extend(repeated(actions))
  expect overheard(some_secrets, all) == overheard(other_secrets, all)
}

// Generated runs seldom get this far.
test "a player's secrets are kept in a long race, in which she makes every kind of move and leaves" {
  opening = each<RaceAction>(:back, :stall)
  var actions: List<(Who, RaceAction)> = [(1, opening)]
  for round in 0..30 {
    (card, choice) = (u8(round % 3), u8(round + 1))
    actions.extend([(1, :play_card(card, choice)), (1, :look), (1, :back), (1, :discard_second)])
    actions.extend([
      (2, :look),
      (3, :look),
      (3, :exact),
      (2, if round == 9 { :stall } else { :discard_second }),
    ])
    if round == 19 { actions.push((3, :stall)) }
  }

  actions.push((1, :leave))
  for _ in 0..10 { actions.push((2, :discard_second)) }
  heard = overheard(some_secrets, actions)
  expect heard == overheard(other_secrets, actions)
  for deed in ["walks", "pins", "stretches", "releases", "discards", "has run out", "leaves"] {
    expect text_for(heard, cy).contains("ann {deed}")
  }
}
