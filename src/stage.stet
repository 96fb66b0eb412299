// The stage, and where one move takes a performer on it.

pub type Role = actor | shadow
pub type Tile = floor | furniture | light

pub table Move | letter: Char | down_by: Int | right_by: Int {
  pause        | '.'          | 0            | 0
  up           | 'u'          | -1           | 0
  down         | 'd'          | 1            | 0
  left         | 'l'          | 0            | -1
  right        | 'r'          | 0            | 1
}

// Reads a run of moves, such as "rr.u".
pub fn Move.from_letters(letters: Str) -> List<Move>? {
  spec typed = letters.chars.remaining()
  claim (result is not none) == typed.all(letter => letter is '.' | 'u' | 'd' | 'l' | 'r')
  claim if result is some(found) { found.map(move => move.letter) == typed }

  var moves = List<Move>()
  for letter in letters.chars {
    invariant moves.map(move => move.letter) + _rest.chars.remaining() == letters.chars.remaining()

    moves.push(try Move.all.first_where(move => move.letter == letter))
  }

  moves
}

// Rows count down from the top, and columns count from the left.
pub data Spot { row: Int, column: Int }

// Returns the spot that a move aims for, which may be blocked or off the stage.
pub fn Spot.toward(self, move: Move) -> Spot {
  claim match move {
    :pause => result == self
    :up => result.row == @row - 1 and result.column == @column
    :down => result.row == @row + 1 and result.column == @column
    :left => result.row == @row and result.column == @column - 1
    :right => result.row == @row and result.column == @column + 1
  }

  Spot { row: @row + move.down_by, column: @column + move.right_by }
}

pub type Stage { pub readonly rows: List<List<Tile>>, actor_start: Spot, shadow_start: Spot }
  claim tile_at(@rows, @actor_start) == :floor and tile_at(@rows, @shadow_start) == :floor
  claim every tiles in @rows { tiles.size == @rows[0].size }

fn tile_at(rows: [List<Tile>], spot: Spot) -> Tile? { (try rows.get(spot.row)).get(spot.column) }

// Returns none unless the rows are of one length, and both performers start on bare floor.
pub fn Stage.of(take rows: List<List<Tile>>, actor_start: Spot, shadow_start: Spot) -> Stage? {
  claim if result is some(stage) {
    stage.rows == rows
      and stage.start(:actor) == actor_start
      and stage.start(:shadow) == shadow_start
  }

  if rows.any(tiles => tiles.size != rows[0].size) { return none }
  if tile_at(rows, actor_start) != :floor or tile_at(rows, shadow_start) != :floor { return none }
  Stage { rows, actor_start, shadow_start }
}

// Reads a plan that has a line for each row. `.` is floor, `#` is furniture and `:` is light. The
// actor starts at `@` and the shadow at `&`, or with the actor if there's no `&`.
pub fn Stage.from_plan(plan: Str) -> Stage? {
  if plan.count("@") > 1 or plan.count("&") > 1 { return none }

  var rows = List<List<Tile>>(), actor: Spot? = none, shadow: Spot? = none
  for row, line in plan.lines() {
    var tiles = List<Tile>()
    for column, symbol in line.bytes {
      if symbol == '@' { actor = Spot { row, column } }
      if symbol == '&' { shadow = Spot { row, column } }
      tiles.push(match symbol {
        '.' | '@' | '&' => :floor
        '#' => :furniture
        ':' => :light
        else => return none
      })
    }

    rows.push(tiles)
  }

  actor_start = try actor
  Stage.of(rows, actor_start, shadow else actor_start)
}

pub fn Stage.start(self, role: Role) -> Spot {
  claim @admits(role, result)

  match role {
    :actor => @actor_start
    :shadow => @shadow_start
  }
}

// Returns none for a spot that's off the stage.
pub fn Stage.tile(self, spot: Spot) -> Tile? {
  claim if 0 <= spot.row < @rows.size and 0 <= spot.column < @rows[0].size {
    result == @rows[spot.row][spot.column]
  } else {
    result is none
  }

  tile_at(@rows, spot)
}

// Whether this is a square of floor where nobody starts.
pub fn Stage.is_bare(self, spot: Spot) -> Bool {
  @tile(spot) == :floor and spot != @start(:actor) and spot != @start(:shadow)
}

table can_stand(role: Role, tile: Tile) -> Bool {
  :actor  | :furniture => false
  :shadow | :light     => false
  _       | _          => true
}

pub fn Stage.admits(self, role: Role, spot: Spot) -> Bool {
  claim result == match role {
    :actor => @tile(spot) is some(:floor | :light)
    :shadow => @tile(spot) is some(:floor | :furniture)
  }

  @tile(spot) is some(tile) and can_stand(role, tile)
}

pub fn Stage.step(self, role: Role, from: Spot, move: Move) -> Spot {
  require @admits(role, from)

  claim never panics
  claim result == if @admits(role, from.toward(move)) { from.toward(move) } else { from }

  // Nobody ends up inside what stops them, or jumps over it.
  claim @admits(role, result)
  claim (result.row - from.row).abs() + (result.column - from.column).abs() <= 1

  target = from.toward(move)
  if @admits(role, target) { target } else { from }
}
