// Reads what the player types.
import ./stage { Move }

pub type Positive = Int where it >= 1

pub type Command =
  | moves(List<Move>)
  | rewind(Positive)
  | restart
  | look
  | hint
  | answer
  | scene(Positive)
  | next
  | scenes
  | help
  | quit

pub table Mistake | message: Str {
  unknown         | "That's not in the script. Move with u d l r, pause with . or type help."
  bad_rewind      | "Say how many beats to go back, as in: rewind 3"
  bad_scene       | "Say which scene, as in: scene 2"
}

pub fn parse(line: Str) -> Command {
  lowered = line.lower_ascii().replace(",", " ")
  words = lowered.words().list()
  match words {
    [] | ["look"] => :look
    ["rewind" | "z"] => :rewind(1)
    ["rewind" | "z", count] => :rewind(positive(count) else fail Mistake.bad_rewind)
    ["restart"] => :restart
    ["hint" | "h"] => :hint
    ["answer"] => :answer
    ["scene"] => fail Mistake.bad_scene
    ["scene", number] => :scene(positive(number) else fail Mistake.bad_scene)
    ["next" | "n"] => :next
    ["scenes"] => :scenes
    ["help" | "?"] => :help
    ["quit" | "q"] => :quit
    else => :moves(moves_in(words) else fail Mistake.unknown)
  }
}

fn positive(word: Str) -> Positive? { Positive.of(try word.to_int()) }

// One bad word spoils the whole line, so that a slip of the finger costs no beats.
fn moves_in(words: [Str]) -> List<Move>? {
  var moves = List<Move>()
  for word in words {
    if Move.from_name(word) is some(move) {
      moves.push(move)
    } else {
      moves.append(try Move.from_letters(word))
    }
  }

  moves
}
