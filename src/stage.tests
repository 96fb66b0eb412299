fn stage_of(plan: Str) -> Stage { Stage.from_plan(plan) else panic("the plan is invalid") }

// Returns the row and column that one move from the start leads to.
fn after(plan: Str, role: Role, move: Move) -> (Int, Int) {
  stage = stage_of(plan)
  spot = stage.step(role, stage.start(role), move)
  (spot.row, spot.column)
}

test "each move goes its own way on open floor" {
  role = each(Role.all)
  expect Move.all.map(move => after("...\n.@.\n...", role, move))
    == [(1, 1), (0, 1), (2, 1), (1, 0), (1, 2)]
}

test "furniture stops only the actor, and light only the shadow" {
  expect after("#@:", :actor, :left) == (0, 1)
  expect after("#@:", :shadow, :left) == (0, 0)
  expect after("#@:", :actor, :right) == (0, 2)
  expect after("#@:", :shadow, :right) == (0, 1)
}

test "the edge stops both" { expect after("@", each(Role.all), each(Move.all)) == (0, 0) }

test "the shadow may start apart from the actor" {
  expect after("@.\n.&", :actor, :pause) == (0, 0)
  expect after("@.\n.&", :shadow, :pause) == (1, 1)
}

test "a plan needs an actor, and only known symbols" {
  expect Stage.from_plan(each("", "..&", "@?")) is none
}

test "a plan with uneven rows is refused" {
  expect Stage.from_plan(each("@.\n....", "....\n@.", "\n@.")) is none
}

test "a plan that has a performer twice is refused" {
  expect Stage.from_plan(each("@.@", "@&\n.&")) is none
}

table Sign  | text: Str | tile: Tile {
  floor     | "."       | :floor
  furniture | "#"       | :furniture
  light     | ":"       | :light
  actor     | "@"       | :floor
  shadow    | "&"       | :floor
}

// These are small, so that many of the plans are valid.
type Row = List<Sign> where it.size <= 3
type Plan = List<Row> where it.size <= 3

test "a plan is read whole, if it's a rectangle with one actor and at most one shadow" (
  plan: Plan,
) {
  found = Stage.from_plan(plan.map(row => row.map(sign => sign.text).join("") + "\n").join(""))
  actors = plan.sum(row => row.count(sign => sign is :actor))
  shadows = plan.sum(row => row.count(sign => sign is :shadow))
  is_rectangle = plan.all(row => row.size == plan[0].size)
  expect (found is not none) == (is_rectangle and actors == 1 and shadows <= 1)

  stage = found else return
  expect stage.rows == plan.map(row => row.map(sign => sign.tile))
  actor = stage.start(:actor)
  shadow = stage.start(:shadow)
  expect plan[actor.row][actor.column] == :actor
  expect plan[shadow.row][shadow.column] == if shadows == 1 { :shadow } else { :actor }
}
