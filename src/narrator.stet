// Tells the player what a command or a beat has done, and how things stand.
import ./rehearsal { Rehearsal }
import ./script { Cue }
import ./stage { Role, Spot }
import ./view { cue_letter }

pub const nothing_to_rewind = "You're already at the top of the scene."
pub const no_next_scene = "That was the very last scene."

table subject(role: Role) -> Str {
  :actor  => "you"
  :shadow => "your shadow"
}

// The blocked moves and the cues of the latest beat.
pub fn events(rehearsal: Rehearsal) -> List<Text> {
  blocks = Role.all.filter_map(role => block(rehearsal, role))
  due = rehearsal.script.cues.filter(cue => cue.beat == rehearsal.beat())
  (blocks + due.map(cue => outcome(rehearsal, cue))).map(
    event => "Beat {rehearsal.beat()}: {event}."
  )
}

fn block(rehearsal: Rehearsal, role: Role) -> Text? {
  staging = rehearsal.script.staging
  if not staging.was_blocked(role, rehearsal.moves) { return none }
  move = staging.tried(role, rehearsal.moves).last() else panic("only a move can be blocked")
  spot = rehearsal.position(role)
  if role is :shadow and lit_lamp_name(rehearsal, spot) is some(lamp) {
    return "{lamp} held {subject(role)}"
  }

  target = spot.toward(move)
  obstacle: Text = match staging.stage.tile(target) {
    none => "the edge"
    some(:furniture) => "furniture"
    some(:light) => "light"
    some(:floor) => lit_lamp_name(rehearsal, target) else panic("bare floor stops nobody")
  }

  "{obstacle} stopped {subject(role)} going {move.name}"
}

fn lit_lamp_name(rehearsal: Rehearsal, spot: Spot) -> Text? {
  index = try rehearsal.script.staging.lit_lamp(spot, rehearsal.beat())
  "lamp {index + 1}"
}

fn outcome(rehearsal: Rehearsal, cue: Cue) -> Text {
  proved require rehearsal.script.cues.has(cue)

  verb = if rehearsal.has_missed(cue) { "MISSED" } else { "hit" }
  "{subject(cue.role)} {verb} mark {cue_letter(rehearsal.script, cue)}"
}

// A line that counts the typed moves which were dropped, if there were any.
pub fn unplayed(count: Int) -> List<Text> {
  if count > 0 { ["Left unplayed: {count.with_noun("move", "moves")}."] } else { [] }
}

pub fn rewound(beats: Int) -> Text { "Rewound {beats.with_noun("beat", "beats")}." }

pub fn standing(rehearsal: Rehearsal) -> Text {
  beat = rehearsal.beat()
  length = rehearsal.script.length()
  delay = rehearsal.script.staging.delay
  match rehearsal.status() {
    :won => "Curtain! Every cue was met. Type next for the next scene."
    :missed if has_shadow_missed(rehearsal) => "Hold! The shadow was copying beat {beat - delay}, so rewind {delay + 1} or more, or type hint."
    :missed => "Hold! Type rewind, rewind N, restart or hint."
    :running if beat + 1 + delay > length =>
      "Your move for beat {beat + 1}? The curtain will fall before the shadow copies it."
    :running => "Your move for beat {beat + 1}? The shadow will copy it on beat {beat + 1 + delay}."
  }
}

fn has_shadow_missed(rehearsal: Rehearsal) -> Bool {
  rehearsal.script.cues.any(cue => cue.role is :shadow and rehearsal.has_missed(cue))
}
