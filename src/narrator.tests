import ./helpers { corridor, crossing, rehearsed }
import ./model {
  LampSketch, Model, Sketch, compare_chosen_delays, compare_written_scenes, letter_at,
}
import ./prompter
import ./script { Script }

test "a quiet beat has no events" { expect events(rehearsed(corridor(), "r")).is_empty() }

test "a block says what was in the way" {
  expect events(rehearsed(corridor(), "d")) == ["Beat 1: furniture stopped you going down."]
  expect events(rehearsed(corridor(), "rrr")) == [
    "Beat 3: the edge stopped you going right.",
    "Beat 3: light stopped your shadow going right.",
    "Beat 3: your shadow hit mark B.",
  ]
}

test "a lamp stops a step into it, and a held step names nothing else" {
  expect events(rehearsed(crossing(), "r.")) == ["Beat 2: lamp 1 stopped your shadow going right."]
  expect events(rehearsed(crossing(), ".r{each("r", "u")}."))
    == ["Beat 4: lamp 1 held your shadow."]
  expect events(rehearsed(crossing(), ".r..")).is_empty()
}

test "an actor who's stopped in lamplight isn't said to be held" {
  expect events(rehearsed(crossing(), ".r.u")) == ["Beat 4: the edge stopped you going up."]
}

test "a missed cue holds the show" {
  rehearsal = rehearsed(corridor(), "r.")
  expect events(rehearsal) == ["Beat 2: you MISSED mark A."]
  expect standing(rehearsal) == "Hold! Type rewind, rewind N, restart or hint."
}

test "the player is told when the shadow will copy the next move" {
  expect standing(rehearsed(corridor(), "rr"))
    == "Your move for beat 3? The shadow will copy it on beat 4."
  expect standing(rehearsed(corridor(), "rrl"))
    == "Your move for beat 4? The curtain will fall before the shadow copies it."
}

test "the narrator tells the truth on every beat of the written scenes" {
  compare_written_scenes(expect_true_story)
}

test "the narrator tells the truth on every beat with a chosen delay" {
  compare_chosen_delays(expect_true_story)
}

test "the narrator tells the truth on every beat of a generated script" (sketch: Sketch) {
  sketch.compare(expect_true_story)
}

test "the narrator tells the truth on every beat under generated lamps" (sketch: LampSketch) {
  sketch.compare(expect_true_story)
}

fn expect_true_story(rehearsal: Rehearsal, truth: Model) {
  script = rehearsal.script
  expect events(rehearsal) == true_events(script, truth)

  said = standing(rehearsal)
  missed = script.cues.filter(cue => truth.misses(cue))
  if missed.any(cue => cue.role is :shadow) {
    copied = truth.beat - truth.queue.size
    expect said.contains("copying beat {copied}, so rewind {truth.queue.size + 1} or more")

    // No shorter rewind would do.
    expect prompter.advise(rehearsal).kept < copied
  } else if not missed.is_empty() {
    expect said.starts_with("Hold! Type rewind")
  } else if truth.beat == script.length() {
    expect said.starts_with("Curtain!")
  } else {
    due = truth.beat + 1 + script.staging.delay
    expect said.starts_with("Your move for beat {truth.beat + 1}?")
    expect said.ends_with("copy it on beat {due}.") == (due <= script.length())
  }
}

fn true_events(script: Script, truth: Model) -> List<Text> {
  names = ["you", "your shadow"]
  var told = List<Text>()
  for index, walker in truth.walkers {
    if truth.beat > 0
        and walker.attempts[truth.beat - 1] is some(made)
        and made.obstacle is some(obstacle) {
      deed: Text = if made.is_held {
        "held your shadow"
      } else {
        "stopped {names[index]} going {made.move.name}"
      }

      told.push("Beat {truth.beat}: {obstacle} {deed}.")
    }
  }

  for cue in script.cues {
    if cue.beat == truth.beat and letter_at(script, cue.mark) is some(letter) {
      verb = if truth.misses(cue) { "MISSED" } else { "hit" }
      told.push("Beat {truth.beat}: {names[Int(cue.role)]} {verb} mark {letter}.")
    }
  }

  told
}
