// Reads what the player types.
import ./play { Act }
import ./retiming { Delay }
import ./stage { Move }

part proofs/command

pub type Positive = Int where it >= 1

pub type Command =
  | moves(List<Move>)
  | rewind(Positive)
  | restart
  | look
  | hint
  | answer
  | scene(Positive)
  | next
  | scenes
  | act(Act)
  | delay(Delay)
  | help
  | quit

pub table Mistake | message: Str {
  unknown         | "That's not in the script. Move with u d l r, pause with . or type help."
  bad_rewind      | "Say how many beats to go back, as in: rewind 3"
  bad_scene       | "Say which scene, as in: scene 2"
  bad_act         | "Say which act: act 1 or act 2"
  bad_delay       | "Say how late, from 1 to 6, as in: delay 3"
}

pub fn parse(line: Str) -> Command {
  // A line with a comma is never a command. It's moves, or has no words and looks, or is a mistake.
  claim if line.has(',') {
    spaced_line = line.lower_ascii().replace(",", " ")
    pieces = spaced_line.words().list()
    if pieces.is_empty() {
      succeeds and result is :look
    } else if moves_in(pieces) is some(typed) {
      succeeds and result == :moves(typed)
    } else {
      fails
    }
  }

  lowered = line.lower_ascii()
  if read_commas_as_spaces(lowered) is some(order) { return order }

  // Any comma is now part of its word, which no command can be read from.
  proof a_comma_spoils_a_command(lowered)
  command_in(lowered.words().list())
}

// A comma is a space only among moves, or by itself. Returns none for any other line.
fn read_commas_as_spaces(line: Str) -> Command? {
  if not line.has(',') { return none }
  spaced = line.replace(",", " ")
  words = spaced.words().list()
  if words.is_empty() { :look } else { :moves(try moves_in(words)) }
}

fn command_in(words: [Str]) -> Command {
  claim if words is ["rewind" | "z"] { succeeds and result == :rewind(1) }
  claim if words is ["rewind" | "z", count] {
    if positive(count) is some(beats) { succeeds and result == :rewind(beats) } else { fails }
  }

  claim if words is ["scene", digits] {
    if positive(digits) is some(number) { succeeds and result == :scene(number) } else { fails }
  }

  claim (succeeds and result is :act(:first)) == (words is ["act", "1"])
  claim (succeeds and result is :act(:second)) == (words is ["act", "2"])
  claim if words is ["act", ..] and words is not ["act", "1" | "2"] { fails Mistake.bad_act }

  claim if words is ["delay", ..] {
    if words is [_, word] and delay_in(word) is some(delay) {
      succeeds and result == :delay(delay)
    } else {
      fails Mistake.bad_delay
    }
  }

  // No command's name can be spelled with moves, so a line of moves is never taken for one.
  claim if not words.is_empty() and moves_in(words) is some(moves) {
    succeeds and result == :moves(moves)
  }

  claim if succeeds and result is :moves(moves) { moves_in(words) == moves }

  // Nobody loses their moves without asking to, by name.
  claim if succeeds and result is :rewind(_) { words is ["rewind" | "z"] | ["rewind" | "z", _] }
  claim if succeeds and result is :scene(_) { words is ["scene", _] }
  claim if succeeds and result is :delay(_) { words is ["delay", _] }
  claim (succeeds and result is :restart) == (words is ["restart"])
  claim (succeeds and result is :next) == (words is ["next" | "n"])
  claim (succeeds and result is :quit) == (words is ["quit" | "q"])

  match words {
    [] | ["look"] => :look
    ["rewind" | "z"] => :rewind(1)
    ["rewind" | "z", count] => :rewind(positive(count) else fail Mistake.bad_rewind)
    ["restart"] => :restart
    ["hint" | "h"] => :hint
    ["answer"] => :answer
    ["scene"] => fail Mistake.bad_scene
    ["scene", number] => :scene(positive(number) else fail Mistake.bad_scene)
    ["next" | "n"] => :next
    ["scenes"] => :scenes
    ["act", "1"] => :act(:first)
    ["act", "2"] => :act(:second)
    ["act", ..] => fail Mistake.bad_act
    ["delay", word] => :delay(delay_in(word) else fail Mistake.bad_delay)
    ["delay", ..] => fail Mistake.bad_delay
    ["help" | "?"] => :help
    ["quit" | "q"] => :quit
    else => :moves(moves_in(words) else fail Mistake.unknown)
  }
}

fn positive(word: Str) -> Positive? {
  claim if parsed_int(word) is some(number) and 1 <= number <= Int.max_value() {
    result is some(found) and found == number
  } else {
    result is none
  }

  // This is a step of the argument about commas, in proofs/command.
  claim if word.has(',') { result is none }

  Positive.of(try word.to_int())
}

fn delay_in(word: Str) -> Delay? {
  claim (result is not none) == (word is "1" | "2" | "3" | "4" | "5" | "6")
  claim if result is some(delay) { word[0] == '0' + delay }

  [digit] = word.bytes else return none
  Delay.of(Int(digit) - '0')
}

// A word is a move's name, or a run of letters.
fn moves_in_word(word: Str) -> List<Move>? {
  spec typed = word.chars.remaining()
  spec is_name = word is "up" | "down" | "left" | "right" | "pause"
  spec is_letters = typed.all(letter => letter is '.' | 'u' | 'd' | 'l' | 'r')
  claim (result is not none) == (is_name or is_letters)
  claim if is_name { result is some([move]) and move.name == word }
  claim if is_letters {
    result is some(found) and found.map(move => move.letter) == typed
  }

  // This is a step of the argument about commas, in proofs/command.
  claim if word.has(',') { result is none }

  if Move.from_name(word) is some(move) { [move].list() } else { Move.from_letters(word) }
}

// One bad word spoils the whole line, so that a slip of the finger costs no beats.
fn moves_in(words: [Str]) -> List<Move>? {
  claim (result is none) == words.any(word => moves_in_word(word) is none)
  claim if result is some(found) { found == words.flat_map(word => moves_in_word(word) else []) }

  var moves = List<Move>()
  for word in words { moves.append(try moves_in_word(word)) }
  moves
}
