import ./helpers { corridor, crossing, moves_of, rehearsed, staging_of }
import ./model {
  LampSketch, Model, Sketch, compare_chosen_delays, compare_written_scenes, letter_at,
}
import ./script { Call }

fn drawn_after(script: Script, letters: Str) -> Text { draw(rehearsed(script, letters)).join("\n") }

test "the opening shows both performers, and every mark" {
  expect drawn_after(corridor(), "") == """
    +-------------+  beat  2  you    on A  in 2
    | @C&  B  :A: |  beat  3  shadow on B  in 3
    | ###  .   .  |  beat  4  you    on C  in 4
    +-------------+
    beat      1  2  3  4
    you @     _  _  _  _
      mark       A     C
    shadow &     _  _  _
      mark          B
    Waiting for the shadow (1 beat late): nothing
    """
}

test "blocked moves, waiting moves and a missed cue all show" {
  expect drawn_after(corridor(), "dr") == """
    +-------------+  beat  2  you    on A  MISSED
    |  C  @B  :A: |  beat  3  shadow on B  in 1
    | #&#  .   .  |  beat  4  you    on C  in 2
    +-------------+
    beat      1  2  3  4
    you @     d! r  _  _
      mark       A     C
    shadow &     d (r) _
      mark          B
    Waiting for the shadow (1 beat late): right
    """
}

test "cues on one square share a letter, and their list may be taller than the stage" {
  calls = List.filled_by(4, index => Call { role: :actor, beat: index + 1 })
  script = Script.from_performance(staging_of("@.", 3), moves_of("r.lr"), calls)
  expect drawn_after(script, "r.l") == """
    +---------+  beat  1  you    on A  met
    | @B&  A  |  beat  2  you    on A  met
    +---------+  beat  3  you    on B  met
                 beat  4  you    on A  in 1
    beat      1  2  3  4
    you @     r  .  l  _
      mark    A  A  B  A
    shadow &          (r)
    Waiting for the shadow (3 beats late): right, pause, left
    """
}

test "a lamp shows on its square, and in a row of its own" {
  expect drawn_after(crossing(), ".r") == """
    +-------------+  beat  5  shadow on A  in 3
    |  &  @1:  A  |
    +-------------+
    beat      1  2  3  4  5
    you @     .  r  _  _  _
    shadow &     . (r) _  _
      mark                A
    lamp 1      :::   :::
    Waiting for the shadow (1 beat late): right
    """
}

test "the picture is true on every beat of the written scenes" {
  compare_written_scenes(expect_true_picture)
}

test "the picture is true on every beat with a chosen delay" {
  compare_chosen_delays(expect_true_picture)
}

test "the picture is true on every beat of a generated script" (sketch: Sketch) {
  sketch.compare(expect_true_picture)
}

test "the picture is true on every beat under generated lamps" (sketch: LampSketch) {
  sketch.compare(expect_true_picture)
}

// Reads the drawn lines back, by row and column, as a player would.
fn expect_true_picture(rehearsal: Rehearsal, truth: Model) {
  script = rehearsal.script
  lines = draw(rehearsal)
  expect_true_stage(lines, script, truth)
  expect_true_cues(lines, script, truth)
  below_stage = max(script.staging.stage.rows.size + 2, script.cues.size)
  expect_true_beats(lines[below_stage..lines.size - 1], script, truth)

  (heading, waiting) = lines[lines.size - 1].cut_text(": ")
  names = truth.queue.map(move => "{move.name}").join(", ")
  expect heading.starts_with("Waiting for the shadow ({script.staging.delay} beat")
  expect waiting == if names.is_empty() { "nothing" } else { names[..] }
}

fn expect_true_stage(lines: [Text], script: Script, truth: Model) {
  [actor, shadow] = truth.walkers
  for row, tiles in script.staging.stage.rows {
    for column, tile in tiles {
      spot = Spot { row, column }
      shown = lines[row + 1][2 + 4 * column..5 + 4 * column]
      expect shown.has('@') == (actor.spot == spot) and shown.has('&') == (shadow.spot == spot)
      if script.staging.lamps.find_where(lamp => lamp.squares.has(spot)) is some(index) {
        side = if truth.lit.has(spot) { ":" } else { " " }
        left = if actor.spot == spot { "@" } else { side }
        right = if shadow.spot == spot { "&" } else { side }
        expect shown == "{left}{index + 1}{right}"
      } else {
        expect shown.has('#') == (tile is :furniture) and shown.has(':') == (tile is :light)
      }

      expect shown.char_list().first_where(sign => sign is 'A'..='Z') == letter_at(script, spot)
    }
  }
}

fn expect_true_cues(lines: [Text], script: Script, truth: Model) {
  beside_stage = 4 * script.staging.stage.rows[0].size + 3
  for index, cue in script.cues {
    who = if cue.role is :actor { "you" } else { "shadow" }
    letter = letter_at(script, cue.mark) else panic("a cue has no mark")
    verdict: Text = if cue.beat > truth.beat {
      "in {cue.beat - truth.beat}"
    } else if truth.misses(cue) {
      "MISSED"
    } else {
      "met"
    }

    expect lines[index][beside_stage..].words().list().join(" ")
      == "beat {cue.beat} {who} on {letter} {verdict}"
  }
}

fn expect_true_beats(lines: [Text], script: Script, truth: Model) {
  length = script.length()
  var rows: List<(Text, List<Text>)> = [("beat", List.filled_by(length, index => "{index + 1}"))]
  for role in Role.all {
    rows.push((if role is :actor { "you @" } else { "shadow &" }, true_moves(script, truth, role)))
    var marks: List<Text> = List.filled(length, "")
    for cue in script.cues {
      if cue.role == role and letter_at(script, cue.mark) is some(letter) {
        marks[cue.beat - 1] = "{letter}"
      }
    }

    if marks.any(mark => mark != "") { rows.push(("mark", marks)) }
  }

  for index, lamp in script.staging.lamps {
    var cells: List<Text> = List.filled(length, "")
    for beat in lamp.beats { cells[beat - 1] = ":::" }
    rows.push(("lamp {index + 1}", cells))
  }

  expect lines.map(line => read_row(line, length)) == rows
}

// Returns a row's label, and what it shows under each beat.
fn read_row(line: Str, length: Size) -> (Text, List<Text>) {
  padded = line.pad_end(9 + 3 * length)
  (padded[..9].trim(), padded[9..].bytes.chunks(3).map(cell => cell.trim().utf8_lossy()))
}

fn true_moves(script: Script, truth: Model, role: Role) -> List<Text> {
  var cells: List<Text> = truth.walkers[Int(role)].attempts.map(attempt => match attempt {
    none => ""
    some(made) if made.obstacle is none => "{made.move.letter}"
    some(made) => "{made.move.letter}!"
  })

  if role is :shadow {
    cells.grow_to(script.staging.delay, "")
    for move in truth.queue { cells.push("({move.letter})") }
  }

  cells.grow_to(script.length(), "_")
  cells.truncate(script.length())
  cells
}
