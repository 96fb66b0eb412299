import ./helpers { DelayOrZero, lamp_of, moves_of, staging_of }

// Returns a performer's column after each beat.
fn columns(plan: Str, delay: Size, role: Role, letters: Str) -> List<Int> {
  staging = staging_of(plan, delay)
  moves = moves_of(letters)
  List.filled_by(moves.size, index => staging.position(role, moves[..index + 1]).column)
}

test "the shadow repeats each move after the delay" {
  expect columns("@...", 2, :actor, "rr.l..") == [1, 2, 2, 1, 1, 1]
  expect columns("@...", 2, :shadow, "rr.l..") == [0, 0, 1, 2, 2, 1]
}

test "the shadow copies a step that furniture stopped" {
  expect columns("@#..", 1, :actor, "rr.") == [0, 0, 0]
  expect columns("@#..", 1, :shadow, "rr.") == [0, 1, 2]
}

test "a blocked move isn't retried when the way is clear" {
  expect columns("@:\n..", 1, :shadow, "rd...") == [0, 0, 0, 0, 0]
}

test "a step is blocked on the beat when it's tried, and a pause never is" {
  staging = staging_of("@:", 2)
  moves = moves_of("rr..")
  expect List.filled_by(5, beat => staging.was_blocked(:actor, moves[..beat]))
    == [false, false, true, false, false]
  expect List.filled_by(5, beat => staging.was_blocked(:shadow, moves[..beat]))
    == [false, false, false, true, true]
}

test "the waiting moves are the latest ones, oldest first" {
  staging = staging_of("@", 3)
  expect staging.waiting(moves_of("u")) == moves_of("u")
  expect staging.waiting(moves_of("ud.lr")) == moves_of(".lr")
}

// Returns the shadow's column after each beat, with a `!` if it was blocked. It's one beat late, in
// a corridor whose third and fourth squares have a lamp.
fn under_lamp(beats: List<Int>, letters: Str) -> Text {
  staging = staging_of("@....", 1, [lamp_of([(0, 2), (0, 3)], beats)])
  moves = moves_of(letters)
  List
    .filled_by(moves.size, index => {
      so_far = moves[..index + 1]
      sign = if staging.was_blocked(:shadow, so_far) { "!" } else { "" }
      "{staging.position(:shadow, so_far).column}{sign}"
    })
    .join(" ")
}

test "a lamp stops the shadow only if it's lit on the beat when the shadow tries the step" {
  expect under_lamp([], "rrrr.") == "0 1 2 3 4"
  expect under_lamp([2], "rrrr.") == "0 1 2 3 4"
  expect under_lamp([3], "rrrr.") == "0 1 1! 2 3"
}

test "a lit lamp holds the shadow, and its step is used up" {
  expect under_lamp([4], "rr{each("u", "d", "l", "r")}..") == "0 1 2 2! 2"
  expect under_lamp([4, 5], "rrlll.") == "0 1 2 2! 2! 1"
}

test "a pause in a lit lamp isn't blocked" { expect under_lamp([4], "rr.r.") == "0 1 2 2 3" }

test "no lamp stops or holds the actor" {
  staging = staging_of("@..", 1, [lamp_of([(0, 1)], [1, 2])])
  expect staging.position(:actor, moves_of("rr")).column == 2
}

table Cell | symbol: Str {
  floor    | "."
  chair    | "#"
  light    | ":"
}

// The model works on the plan's own text, with a real queue of moves.
fn model_step(rows: [Text], from: (Int, Int), move: Move, obstacle: u8) -> (Int, Int) {
  (row, column) = match move {
    :pause => from
    :up => (from.0 - 1, from.1)
    :down => (from.0 + 1, from.1)
    :left => (from.0, from.1 - 1)
    :right => (from.0, from.1 + 1)
  }

  is_inside = 0 <= row < 3 and 0 <= column < 3
  if is_inside and rows[row][column] != obstacle { (row, column) } else { from }
}

test "agrees with a queue of moves" (cells: [Cell; 7], delay: DelayOrZero, moves: List<Move>) {
  signs = cells.map(cell => cell.symbol)
  rows: List<Text> = [
    "{signs[0]}{signs[1]}{signs[2]}",
    "{signs[3]}@{signs[4]}",
    "{signs[5]}{signs[6]}&",
  ]
  staging = staging_of(rows.join("\n"), delay)
  var actor = (1, 1), shadow = (2, 2), queue = List<Move>()
  for index, move in moves {
    actor = model_step(rows, actor, move, '#')
    queue.push(move)
    if queue.size > delay { shadow = model_step(rows, shadow, queue.remove(0), ':') }

    so_far = moves[..index + 1]
    expect staging.position(:actor, so_far) == Spot { row: actor.0, column: actor.1 }
    expect staging.position(:shadow, so_far) == Spot { row: shadow.0, column: shadow.1 }
    expect staging.waiting(so_far) == queue
  }
}
