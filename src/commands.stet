// What a seated player can type.
import ./cards { Move, Pull, max_pull }
import ./picture
import ./race { Bet }
import ./rope { Ant, Mark, Steps }

pub type Command =
  | add_bot
  | dismiss(Text)
  | start
  | back(Bet)
  | play(Move)
  | look
  | exact
  | cards
  | help

pub const how_to_dismiss = "Name a bot that's here, as in: dismiss bot1"

pub fn help() -> Text {
  """
    Five ants race along 60 cm of rubber rope. You secretly back two of them, and
    then play a card each turn. The race ends when three are home or the cards run
    out, and each of your ants pays 10, 6, 3, 1 or 0 sugar for its place.
    A dead heat splits its prizes equally, rounded down to whole sugar.
    Ants ride on the rubber under their feet, but a step is always 1 cm of ground.
    So walk your ants over squeezed rubber, and then release it!
      bot              add a computer player, between races
      dismiss bot1     send one away, between races
      start            deal a race to everybody in the room
      back red gold    back two of red, gold, green, blue and black
      walk red 7       walk an ant as many steps as your card says
      pin 30           pin the rope to the ground 30 cm from the nest
      stretch 20 40 5  pull two neighboring pins apart by 5 cm each (at most {max_pull});
                       the ends, 0 and 60, count as pins but stay where they are
      release 20       take out a pin, so that the tension evens out
      discard 2        throw away your second card, in place of a move
      look, exact      see the race and your cards, or every position in full
      cards            list the cards still to come; what others discard is
                       secret, so it stays on the list
      help, quit
    You have two minutes for each turn, and then your first card is discarded.
    {picture.legend}
    """
}

// Reads a line that's in lower case.
pub fn parse(line: Str) -> Command? {
  match line.words().list() {
    ["bot"] => :add_bot
    ["dismiss", name] => :dismiss(name)
    ["start"] => :start
    ["look"] => :look
    ["exact"] => :exact
    ["cards"] => :cards
    ["help"] => :help
    ["back", a, b] if a != b => {
      (first, second) = (try Ant.from_name(a), try Ant.from_name(b))
      :back(Bet { first, second })
    }
    ["walk", ant, count] => :play(:walk(try Ant.from_name(ant), try steps(count)))
    ["pin", at] => :play(:pin(try mark(at)))
    ["stretch", a, b, distance] => {
      (one, other) = (try mark(a), try mark(b))
      :play(:stretch(min(one, other), max(one, other), try pull(distance)))
    }
    ["release", at] => :play(:release(try mark(at)))
    ["discard", number] => :play(:discard(try number.to_int()))
    else => none
  }
}

fn mark(word: Str) -> Mark? { Mark.of(try word.to_int()) }
fn steps(word: Str) -> Steps? { Steps.of(try word.to_int()) }
fn pull(word: Str) -> Pull? { Pull.of(try word.to_int()) }

// Says what a line that `parse` couldn't read should have looked like.
pub fn usage(line: Str) -> Text {
  match line.words().first() else "" {
    "dismiss" => how_to_dismiss
    "back" => "Name two different ants, as in: back red gold"
    "walk" => "Name an ant and the steps on your card, as in: walk red 7"
    "pin" => "Name a mark from 1 to 59, as in: pin 30"
    "stretch" => "Name two pins and a pull from 1 to {max_pull}, as in: stretch 20 40 5"
    "release" => "Name a pin by its mark, as in: release 20"
    "discard" => "Name a card by its number, as in: discard 2"
    else => "I don't know that command. Type help for a list."
  }
}
