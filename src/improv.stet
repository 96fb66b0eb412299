// Makes up a scene from its act and its number: many casts wander over random stages, and the
// script is taken from the performance that makes the best puzzle. Act 2's stages also have lamps.
//
// Players come back to a scene by its number, so it must never change. All that keeps it the same
// is that the same random numbers are drawn in the same order. Adding, dropping or moving a draw
// anywhere in this file changes the scenes, even where the order seems not to matter.
import random { Rng }
import ./play { Act, Scene }
import ./prompter
import ./retiming { Delay, takes_every_delay }
import ./script { Call, Script, has_few_wins, lamps_fit, needs_changing_lamps }
import ./stage { Move, Role, Spot, Stage, Tile }
import ./staging { Lamp, Staging }

const height = 5
const width = 7

// How an act's scenes are made. Each act draws from its own stream of random numbers, so that
// scenes with one number aren't alike. Any two streams would have done, but now they can't change.
data Recipe { stream: Int, max_own_delay: Delay, casts: Size }

table recipe_for(act: Act) -> Recipe {
  :first  => Recipe { stream: 0, max_own_delay: 5, casts: 60 }
  :second => Recipe { stream: 2, max_own_delay: 4, casts: 4 }
}

const direction = "Improvised. Another cast has just met every one of these cues, so you can too."

const steps: [Move; 4] = [:up, :down, :left, :right]

const characters: List<Text> = [
  "Duchess", "Understudy", "Butler", "Ghost", "Burglar", "Widow", "Admiral", "Fool",
]

const troubles: List<Text> = [
  "Second Thoughts", "Long Goodbye", "Alibi", "Revenge", "Last Waltz", "Cold Feet", "Double",
]

pub fn scene(number: Int, act: Act) -> Scene {
  claim if act is :second {
    needs_changing_lamps(result.script)
      and has_few_wins(result.script)
      and 2 <= result.script.staging.lamps.size <= 3
  }

  recipe = recipe_for(act)
  var rng = random.stream(number, recipe.stream)
  title = random_title(edit rng)
  delay = rng.between(2, recipe.max_own_delay)
  scripts = List.filled_by(recipe.casts, _ => match act {
    :first => audition(edit rng, delay)
    :second => lamplit_audition(edit rng, delay)
  })

  prove every script in scripts { takes_every_delay(script) }
  Scene {
    title,
    direction,
    script: scripts.max_by(script => merit(script)) else panic("nobody auditioned"),
  }
}

fn random_title(edit rng: Rng) -> Text {
  "The {pick(edit rng, characters)}'s {pick(edit rng, troubles)}"
}

fn pick<T: Copy>(edit rng: Rng, choices: [T]) -> T { choices[rng.below(choices.size)] }

// Marks should be apart from each other and from the starts. After that, the more tangled the
// better.
fn merit(script: Script) -> (Size, Int) {
  starts = Role.all.map(role => script.staging.stage.start(role))
  (Set.of(starts + script.cues.map(cue => cue.mark)).size, prompter.tangle(script))
}

fn audition(edit rng: Rng, delay: Delay) -> Script {
  claim takes_every_delay(result)

  (length, calls) = random_outline(edit rng, delay)
  stage = random_stage(edit rng)
  performance = wander(edit rng, length)
  Script.from_performance(Staging { stage, delay }, performance, calls)
}

// Auditions casts under lamps until one's script is good enough. It never settles for less.
fn lamplit_audition(edit rng: Rng, delay: Delay) -> Script {
  claim needs_changing_lamps(result) and has_few_wins(result)
  claim 2 <= result.staging.lamps.size <= 3
  claim takes_every_delay(result)

  loop {
    (length, calls) = random_outline(edit rng, delay)

    // `audition` draws these two the other way around. Making them agree would change every scene.
    performance = wander(edit rng, length)
    var staging = Staging { stage: random_stage(edit rng), delay }
    for _ in 0..rng.between(2, 3) {
      staging.lamps.push(random_lamp(edit rng, staging, performance))
    }

    if not lamps_fit(staging, performance, calls) { continue }

    script = Script.from_performance(staging, performance, calls)
    if prompter.finds_no_win_if_stuck(script) and prompter.finds_few_wins(script) { return script }
  }
}

// Hangs a lamp over a square that the shadow will reach, and lights it at about that time.
fn random_lamp(edit rng: Rng, staging: Staging, performance: [Move]) -> Lamp {
  proved require staging.delay + 1 < performance.size

  claim not result.beats.is_empty()

  arrival = rng.between(staging.delay + 1, performance.size - 1)
  spot = staging.position(:shadow, performance[..arrival])
  beside = spot.toward(pick(edit rng, steps))
  first = max(arrival + rng.between(-1, 1), 1)
  last = min(first + rng.between(1, 3), performance.size)
  Lamp {
    squares: if staging.stage.is_bare(beside) { [spot, beside] } else { [spot] },
    beats: List.filled_by(last + 1 - first, index => first + index),
  }
}

// Returns how many beats a scene lasts, and who is watched on which of them.
fn random_outline(edit rng: Rng, delay: Delay) -> (Size, List<Call>) {
  length = delay + rng.between(7, 9)
  calls = [
    Call { role: :actor, beat: rng.between(3, 5) },
    Call { role: :shadow, beat: delay + rng.between(3, 5) },
    Call { role: :shadow, beat: length },
    Call { role: :actor, beat: length },
  ]

  (length, calls.sorted_by(call => call.beat))
}

// Whether these rows make a whole stage, with bare floor at this spot.
spec fn has_floor_at(rows: [List<Tile>], spot: Spot) -> Bool {
  rows.size == height
    and rows.all(tiles => tiles.size == width)
    and rows.get(spot.row)?.get(spot.column) == :floor
}

fn random_stage(edit rng: Rng) -> Stage {
  var spots = List.filled_by(height * width, at => Spot { row: at / width, column: at % width })
  prove spots.all_distinct(spot => spot)
  rng.shuffle(edit spots)

  // The shuffled spots are still different squares of the stage.
  prove spots.all_distinct(spot => spot)
  prove every spot in spots { 0 <= spot.row < height and 0 <= spot.column < width }

  // The performers get the first two spots, and the scenery gets the next ten.
  var rows = List.filled(height, List.filled(width, Tile.floor))
  for spot in spots[2..7] {
    invariant has_floor_at(rows, spots[0]) and has_floor_at(rows, spots[1])

    rows[spot.row][spot.column] = :furniture
  }

  for spot in spots[7..12] {
    invariant has_floor_at(rows, spots[0]) and has_floor_at(rows, spots[1])

    rows[spot.row][spot.column] = :light
  }

  Stage.of(rows, spots[0], spots[1]) else panic("scenery was put on a performer")
}

// Tends to keep going the same way, so that the marks are spread over the stage.
fn wander(edit rng: Rng, length: Size) -> List<Move> {
  var move = pick(edit rng, steps)
  List.filled_by(length, _ => {
    if rng.below(5) < 3 { move = pick(edit rng, steps) }
    move
  })
}
