test "moves can be letters or words, in either case" {
  line = each("rr.u", " R r . U ", "right, right, pause, up", "rr pause u")
  expect parse(line) == :moves([:right, :right, :pause, :up])
}

test "a rewind is one beat unless it says otherwise" {
  expect parse(each("rewind", "z")) == :rewind(1)
  expect parse(each("rewind 3", "Z 3")) == :rewind(3)
}

test "an empty line only looks" { expect parse(each("", "  ", "look")) == :look }

test "a line with anything unknown in it is refused whole" {
  expect parse(each("rrx", "r r jump", "é", "rewind 1 2", "quit now")) fails :unknown
}

test "a number has to be at least 1, and to fit" {
  number = each("0", "-1", "two", "1.5", "9223372036854775808")
  expect parse("rewind {number}") fails :bad_rewind
  expect parse("scene {number}") fails :bad_scene
}

test "any moves read back from their letters" (first: Move, rest: List<Move>) {
  moves = [first].list() + rest
  expect parse(moves.map(move => "{move.letter}").join("")) == :moves(moves)
}

type Spelling = letter | name

table Gap | text: Str {
  space   | " "
  comma   | ","
  both    | " ,\t"
}

test "moves are read in order however they're spelled, unless a word is unknown" (
  first: Move,
  rest: List<(Gap, Move, Spelling)>,
  is_shouted: Bool,
) {
  var line = "{first.name}", moves = [first].list()
  for (gap, move, spelling) in rest {
    line.add(gap.text)
    line.add(if spelling is :name { "{move.name}" } else { "{move.letter}" })
    moves.push(move)
  }

  if is_shouted { line = line.upper_ascii() }
  expect parse(line) == :moves(moves)
  expect parse("{line} jump") fails :unknown
  expect parse("{line} x {line}") fails :unknown
}

const move_words: List<Text> = ["", "r", "u.d", "left", "PAUSE"]

const other_words: List<Text> = [
  "rewind", "z", "restart", "look", "hint", "h", "answer", "scene", "next", "n", "scenes", "act",
  "delay", "help", "?", "quit", "q", "1", "2",
]

fn reading_of(line: Str) -> Text { "{parse(line) catch mistake { return "{mistake.name}" }}" }

test "a comma is a space among moves or by itself, and otherwise spoils its word as any sign would" {
  (before, between, after) =
    (each("", ",", ", "), each(" ", ",", ", ", " ,", " , "), each("", ",", " ,"))
  words = move_words + other_words
  for first in words {
    for second in words {
      line = "{before}{first}{between}{second}{after}"
      sign = if move_words.has(first) and move_words.has(second) { " " } else { "~" }
      expect reading_of(line) == reading_of(line.replace(",", sign))
    }
  }
}

test "any number reads back" (number: Positive) {
  expect parse("rewind {number}") == :rewind(number)
  expect parse(" Scene {number} ") == :scene(number)
}

test "each command is read from its name, or its short name" {
  expect parse("restart") == :restart
  expect parse("answer") == :answer
  expect parse("scenes") == :scenes
  expect parse(each("hint", "h")) == :hint
  expect parse(each("next", "n")) == :next
  expect parse(each("help", "?")) == :help
  expect parse(each("quit", "q")) == :quit
}

test "there are two acts, and any other line that begins with act is a mistake" {
  expect parse(each("act 1", " ACT  1 ")) == :act(:first)
  expect parse("act 2") == :act(:second)
  expect parse("act {each("", "0", "3", "02", "+2", "two", "2 1", "rr")}") fails :bad_act
  expect parse(each("act2", "r act 2")) fails :unknown
}

test "a delay is one digit from 1 to 6" {
  delay = each(1..=6)
  expect parse("{each("delay", " DELAY ")} {delay}") == :delay(delay)
}

test "any other line that begins with delay is a mistake" {
  expect parse(
    "delay {each("", "0", "7", "03", "+3", "-1", "12", "two", "r", "٣", "1 2")}"
  ) fails :bad_delay
  expect parse(each("delay3", "r delay 3")) fails :unknown
}
