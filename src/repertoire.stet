// Says which scene a number gives. An act's written scenes come first, and the rest are improvised.
import ./command { Positive }
import ./improv
import ./play { Act, Scene }
import ./script { needs_timing }

pub spec fn is_improvised(number: Int, act: Act) -> Bool { number > act.scenes().size }

claim Act.first.scenes().size == 8 and Act.second.scenes().size == 6

pub fn scene_numbered(number: Positive, act: Act) -> Scene {
  // Act 2 depends on timing from its third scene on. This claim is for the improvised scenes, and
  // `play.is_second_act_timed` is for the written ones, which the build checks.
  claim if act is :second and is_improvised(number, act) {
    needs_timing(result.script) and 2 <= result.script.staging.lamps.size <= 3
  }

  if number <= act.scenes().size { return act.scenes()[number - 1] }
  match act {
    :first => improv.scene(number)
    :second => improv.lamplit_scene(number)
  }
}
