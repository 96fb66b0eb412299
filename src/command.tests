test "moves can be letters or words, in either case" {
  line = each("rr.u", " R r . U ", "right, right, pause, up", "rr pause u")
  expect parse(line) == :moves([:right, :right, :pause, :up])
}

test "a rewind is one beat unless it says otherwise" {
  expect parse(each("rewind", "z")) == :rewind(1)
  expect parse(each("rewind 3", "Z 3")) == :rewind(3)
}

test "an empty line only looks" { expect parse(each("", "  ", "look")) == :look }

test "a line with anything unknown in it is refused whole" {
  expect parse(each("rrx", "r r jump", "é", "rewind 1 2", "quit now")) fails :unknown
}

test "a number has to be at least 1, and to fit" {
  number = each("0", "-1", "two", "1.5", "9223372036854775808")
  expect parse("rewind {number}") fails :bad_rewind
  expect parse("scene {number}") fails :bad_scene
}

test "any moves read back from their letters" (first: Move, rest: List<Move>) {
  moves = [first].list() + rest
  expect parse(moves.map(move => "{move.letter}").join("")) == :moves(moves)
}
