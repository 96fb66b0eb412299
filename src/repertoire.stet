// Says which scene a number gives. An act's written scenes come first, and the rest are improvised.
import ./command { Positive }
import ./improv
import ./play { Act, Scene }
import ./script { has_few_wins, needs_changing_lamps }

pub spec fn is_improvised(number: Int, act: Act) -> Bool { number > act.scenes().size }

claim Act.first.scenes().size == 8 and Act.second.scenes().size == 6

pub fn scene_numbered(number: Positive, act: Act) -> Scene {
  // Act 2's rule starts at its third scene. A claim in play.stet covers the written ones, since the
  // prover can't carry here what the build works out about a constant.
  claim if act is :second and is_improvised(number, act) {
    needs_changing_lamps(result.script)
      and has_few_wins(result.script)
      and 2 <= result.script.staging.lamps.size <= 3
  }

  written = act.scenes()
  if number <= written.size { written[number - 1] } else { improv.scene(number, act) }
}
