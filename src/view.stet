// Draws a rehearsal as lines of text.
import ./rehearsal { Rehearsal }
import ./script { Cue, Script, meets }
import ./stage { Move, Role, Spot, Tile }
import ./staging { Lamp, is_lamplit, lands, stands, went_nowhere }

// The stage with the cues beside it, then the beats, then the moves that are waiting.
pub fn draw(rehearsal: Rehearsal) -> List<Text> {
  side_by_side(stage_lines(rehearsal), cue_lines(rehearsal))
    + timeline(rehearsal)
    + [waiting_line(rehearsal)]
}

// Marks are lettered in the order of their cues, and cues on the same square share a letter.
pub fn mark_letter(script: Script, spot: Spot) -> Char? {
  claim (result is not none) == script.cues.any(cue => cue.mark == spot)
  claim if result is some(letter) { letter is 'A'..='Z' }

  index = try Set.of(script.cues.map(cue => cue.mark)).keys().find(spot)
  Char(u8('A' + index))
}

pub proof fn a_letter_names_one_square(script: Script, one: Spot, other: Spot) {
  claim if mark_letter(script, one) is some(letter) and mark_letter(script, other) == letter {
    one == other
  }
}

pub fn cue_letter(script: Script, cue: Cue) -> Char {
  proved require script.cues.has(cue)

  mark_letter(script, cue.mark) else panic("the cue is from another script")
}

table performer(role: Role) -> Str {
  :actor  => "you"
  :shadow => "shadow"
}

table figure(role: Role) -> Char {
  :actor  => '@'
  :shadow => '&'
}

table texture(tile: Tile) -> [Char; 3] {
  :floor     => [' ', '.', ' ']
  :furniture => ['#', '#', '#']
  :light     => [':', ':', ':']
}

// A lamp's number, between colons if it's lit on the latest beat. Returns none if there's no lamp.
fn lamp_signs(rehearsal: Rehearsal, spot: Spot) -> [Char; 3]? {
  staging = rehearsal.script.staging
  index = try staging.lamps.find_where(lamp => lamp.squares.has(spot))
  side: Char = if staging.lit_lamp(spot, rehearsal.beat()) is none { ' ' } else { ':' }
  [side, Char(u8('1' + index)), side]
}

// A performer stands in the middle of a square, or to one side if it's shared with a mark, a lamp
// or the other performer.
fn square(rehearsal: Rehearsal, spot: Spot, tile: Tile) -> [Char; 3] {
  claim result.has('@') == (stands(rehearsal.script.staging, :actor, rehearsal.moves) == spot)
  claim result.has('&') == (stands(rehearsal.script.staging, :shadow, rehearsal.moves) == spot)
  claim if mark_letter(rehearsal.script, spot) is some(letter) {
    result[1] == letter
  } else {
    result.all(sign => sign < 'A')
  }

  // However crowded the square is, its furniture or steady light still shows. Lamplight shows
  // unless the performers take both sides.
  spec shows_lamplight = is_lamplit(rehearsal.script.staging, spot, rehearsal.moves.size)
    and not (result.has('@') and result.has('&'))
  claim if rehearsal.script.staging.stage.tile(spot) == tile {
    result.has('#') == (tile is :furniture)
      and result.has(':') == (tile is :light or shows_lamplight)
  }

  claim every index, lamp in rehearsal.script.staging.lamps {
    if lamp.squares.has(spot) { Int(result[1]) == '1' + index }
  }

  numbered = lamp_signs(rehearsal, spot)
  var signs = numbered else texture(tile)
  mark = mark_letter(rehearsal.script, spot)
  here = Role.all.filter(role => rehearsal.position(role) == spot)
  if mark is none and numbered is none and here is [alone] {
    signs[1] = figure(alone)
  } else {
    if mark is some(letter) { signs[1] = letter }
    if here.has(:actor) { signs[0] = figure(:actor) }
    if here.has(:shadow) { signs[2] = figure(:shadow) }
  }

  signs
}

fn stage_lines(rehearsal: Rehearsal) -> List<Text> {
  claim result.size > 0

  var lines = List<Text>()
  for row, tiles in rehearsal.script.staging.stage.rows {
    squares = List.filled_by(tiles.size, column => {
      signs = square(rehearsal, Spot { row, column }, tiles[column])
      "{signs[0]}{signs[1]}{signs[2]}"
    })

    lines.push("| {squares.join(" ")} |")
  }

  edge = "+{"-".repeat(lines[0].size - 2)}+"
  lines.insert(0, edge)
  lines.push(edge)
  lines
}

fn cue_lines(rehearsal: Rehearsal) -> List<Text> {
  rehearsal.script.cues.map(cue => {
    beat = "{cue.beat}".pad_start(2)
    who = performer(cue.role).pad_end(6)
    "beat {beat}  {who} on {cue_letter(rehearsal.script, cue)}  {outcome(rehearsal, cue)}"
  })
}

fn outcome(rehearsal: Rehearsal, cue: Cue) -> Text {
  claim (result == "met") == meets(rehearsal.script.staging, rehearsal.moves, cue)
  claim (result == "MISSED") == rehearsal.has_missed(cue)

  if rehearsal.has_missed(cue) {
    "MISSED"
  } else if cue.beat <= rehearsal.beat() {
    "met"
  } else {
    "in {cue.beat - rehearsal.beat()}"
  }
}

fn side_by_side(left: [Text], right: [Text]) -> List<Text> {
  require left.size > 0

  List.filled_by(max(left.size, right.size), row => {
    start: Str = if row < left.size { left[row] } else { "" }
    if row < right.size { "{start.pad_end(left[0].size)}  {right[row]}" } else { "{start}" }
  })
}

// A column for each beat. The shadow's row is the actor's, moved along by the delay.
fn timeline(rehearsal: Rehearsal) -> List<Text> {
  script = rehearsal.script
  var lines = [timeline_row(script, "beat", beat => "{beat}".pad_start(2))].list()
  for role in Role.all {
    label = "{performer(role)} {figure(role)}"
    lines.push(timeline_row(script, label, beat => move_cell(rehearsal, role, beat)))
    if script.cues.any(cue => cue.role == role) {
      lines.push(timeline_row(script, "  mark", beat => mark_cell(script, role, beat)))
    }
  }

  for index, lamp in script.staging.lamps {
    lines.push(timeline_row(script, "lamp {index + 1}", beat => lamp_cell(lamp, beat)))
  }

  lines
}

fn timeline_row(script: Script, label: Str, cell: fn(Size) -> Text) -> Text {
  var line = label.pad_end(9)
  for beat in 1..=script.length() { line.add(cell(beat).pad_end(3)) }
  line.trim_end()
}

fn move_cell(rehearsal: Rehearsal, role: Role, beat: Size) -> Text {
  spec made_on = if role is :shadow { beat - rehearsal.script.staging.delay } else { beat }
  claim if made_on < 1 { result == "" }
  claim if made_on > rehearsal.moves.size { result == " _" }
  claim if 1 <= made_on <= rehearsal.moves.size {
    letter = rehearsal.moves[made_on - 1].letter
    if beat > rehearsal.moves.size {
      result == "({letter})"
    } else if went_nowhere(rehearsal.script.staging, role, rehearsal.moves[..beat]) {
      result == " {letter}!"
    } else {
      result == " {letter}"
    }
  }

  staging = rehearsal.script.staging
  if beat <= staging.lag(role) { return "" }
  move = rehearsal.moves.get(beat - staging.lag(role) - 1) else return " _"
  if beat > rehearsal.beat() { return "({move.letter})" }
  if staging.was_blocked(role, rehearsal.moves[..beat]) {
    " {move.letter}!"
  } else {
    " {move.letter}"
  }
}

fn mark_cell(script: Script, role: Role, beat: Size) -> Text {
  cue = script.cues.first_where(each => each.role == role and each.beat == beat) else return ""
  " {cue_letter(script, cue)}"
}

fn lamp_cell(lamp: Lamp, beat: Size) -> Text {
  if lamp.beats.has(beat) { ":::" } else { "" }
}

// A step to or from a lamp's square is lost exactly when that lamp's row shows it lit on that beat.
pub proof fn a_lamp_blocks_when_its_row_says(script: Script, from: Spot, move: Move, beat: Size) {
  spec staging = script.staging
  claim if move is not :pause
      and staging.stage.admits(:shadow, from)
      and staging.stage.admits(:shadow, from.toward(move)) {
    (lands(staging, :shadow, from, move, beat) == from) == any lamp in staging.lamps {
      (lamp.squares.has(from) or lamp.squares.has(from.toward(move)))
        and lamp_cell(lamp, beat) == ":::"
    }
  }
}

fn waiting_line(rehearsal: Rehearsal) -> Text {
  // It gives the very delay by which the shadow moves.
  claim result.starts_with(
    "Waiting for the shadow ({rehearsal.script.staging.delay.with_noun("beat", "beats")} late): "
  )

  staging = rehearsal.script.staging
  names = staging.waiting(rehearsal.moves).map(move => "{move.name}")
  queue: Text = if names.is_empty() { "nothing" } else { names.join(", ") }
  "Waiting for the shadow ({staging.delay.with_noun("beat", "beats")} late): {queue}"
}
