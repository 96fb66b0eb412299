// A session at the theater, and what each command does to it. A line comes in, and some lines go
// out, which view, narrator, hints and playbill word.
import ./command { Command, Positive }
import ./hints { is_true_answer, is_true_hint }
import ./narrator
import ./play { Act, Scene }
import ./playbill
import ./rehearsal { Rehearsal }
import ./repertoire { is_improvised, scene_numbered }
import ./retiming { Delay }
import ./script { has_few_wins, needs_changing_lamps }
import ./stage { Move }
import ./view

// The scene always has its own delay. Only the rehearsal's script has the one that was chosen.
pub type Game { act: Act, number: Positive, scene: Scene, rehearsal: Rehearsal }
  claim if @rehearsal.script.staging.delay == @scene.script.staging.delay {
    @rehearsal.script == @scene.script
  } else {
    retiming.is_retimed(@scene.script, @rehearsal.script)
      and retiming.is_same_puzzle(@scene.script, @rehearsal.script)
  }
  claim if needs_changing_lamps(@scene.script) { needs_changing_lamps(@rehearsal.script) }
  // A claim in play.stet says the same of act 2's written scenes, from the third on.
  claim if @act is :second and is_improvised(@number, @act) {
    needs_changing_lamps(@scene.script) and has_few_wins(@scene.script)
  }

pub type Reply = say(List<Text>) | leave

pub fn Game.new(number: Positive, act: Act = :first) -> Game {
  claim is_at_top(result, number, act)

  scene = scene_numbered(number, act)
  Game { act, number, scene, rehearsal: Rehearsal(scene.script) }
}

pub fn Game.welcome(self) -> List<Text> { playbill.welcome() + @opening() }

spec fn is_same_scene(before: Game, after: Game) -> Bool {
  after.act == before.act and after.number == before.number and after.scene == before.scene
}

// Whether the game is in the same scene as it was, with the same delay, and these moves played.
spec fn has_moves(before: Game, after: Game, moves: [Move]) -> Bool {
  is_same_scene(before, after)
    and after.rehearsal.script == before.rehearsal.script
    and after.rehearsal.moves == moves
}

// Whether the typed moves were played in order, up to the last one, a missed cue or the curtain.
spec fn has_played(before: Game, after: Game, typed: [Move]) -> Bool {
  count = after.rehearsal.moves.size - before.rehearsal.moves.size
  0 <= count <= typed.size
    and has_moves(before, after, before.rehearsal.moves + typed[..count])
    and (count == typed.size or after.rehearsal.status() is not :running)
}

// Whether the reply says how many of the typed moves weren't played, if any.
spec fn counts_the_dropped(before: Game, after: Game, typed: [Move], lines: [Text]) -> Bool {
  dropped = before.rehearsal.moves.size + typed.size - after.rehearsal.moves.size
  if 0 < dropped <= Int.max_value() {
    lines.has("Left unplayed: {dropped.with_noun("move", "moves")}.")
  }
}

spec fn has_rewound(before: Game, after: Game, beats: Int) -> Bool {
  moves = before.rehearsal.moves
  beats >= 0 and has_moves(before, after, moves[..max(moves.size - beats, 0)])
}

spec fn is_at_top(game: Game, number: Int, act: Act) -> Bool {
  game.act == act
    and game.number == number
    and game.scene == scene_numbered(game.number, act)
    and game.rehearsal.script == game.scene.script
    and game.rehearsal.moves.is_empty()
}

spec fn has_taken_delay(before: Game, after: Game, delay: Int) -> Bool {
  is_same_scene(before, after)
    and after.rehearsal.script.staging.delay == delay
    and after.rehearsal.moves.is_empty()
}

spec fn has_obeyed(before: Game, after: Game, order: Command) -> Bool {
  match order {
    :moves(typed) => has_played(before, after, typed)
    :rewind(beats) => has_rewound(before, after, beats)
    :restart => has_moves(before, after, [])
    :scene(number) => is_at_top(after, number, before.act)
    :act(act) => is_at_top(after, 1, act)
    :delay(delay) => has_taken_delay(before, after, delay)
    :next if before.number < Int.max_value() => is_at_top(after, before.number + 1, before.act)
    :next | :look | :hint | :answer | :scenes | :help | :quit => after == before
  }
}

pub fn Game.respond(edit self, line: Str) -> Reply {
  claim if command.parse(line) returns order {
    has_obeyed(old self, self, order) and (result is :leave) == (order is :quit)
  }

  claim if command.parse(line) fails _ { self == old self and result is :say(_) }
  claim if command.parse(line) returns :moves(typed) {
    result is :say(lines) and counts_the_dropped(old self, self, typed, lines)
  }

  claim if command.parse(line) returns :hint and @rehearsal.status() is not :won {
    result is :say([words]) and is_true_hint(@rehearsal, words)
  }

  claim if command.parse(line) returns :answer {
    result is :say([words]) and is_true_answer(@rehearsal.script, words)
  }

  // A delay is always taken, and is shown as `look` would show it.
  claim if command.parse(line) returns :delay(_) | :look {
    result is :say(lines) and lines == @opening()
  }

  order = command.parse(line) catch mistake { return :say([mistake.message]) }
  :say(match order {
    :moves(moves) => @perform(moves)
    :rewind(beats) => @rewind(beats)
    :restart => @rewind(@rehearsal.beat())
    :look => @opening()
    :hint => [hints.hint(@rehearsal)]
    :answer => [hints.answer(@rehearsal.script)]
    :scene(number) => @go_to(number, @act)
    :next => @go_on()
    :scenes => playbill.scene_list(@act)
    :act(act) => @go_to(1, act)
    :delay(delay) => @choose_delay(delay)
    :help => playbill.help()
    :quit => return :leave
  })
}

fn Game.has_own_delay(self) -> Bool {
  @rehearsal.script.staging.delay == @scene.script.staging.delay
}

fn Game.opening(self) -> List<Text> {
  playbill.heading(@act, @number, @scene, @has_own_delay()) + @picture([])
}

// The news goes below the stage, where the player's eye is after typing.
fn Game.picture(self, news: [Text]) -> List<Text> {
  var lines: List<Text> = [""]
  lines.append(view.draw(@rehearsal))
  lines.push("")
  lines.extend(news)
  lines.push(narrator.standing(@rehearsal))
  lines
}

fn Game.perform(edit self, moves: [Move]) -> List<Text> {
  claim has_played(old self, self, moves)
  claim counts_the_dropped(old self, self, moves, result)

  (played, events) = @play(moves)
  news = events + narrator.unplayed(moves.size - played)
  if played == 0 {
    news + [narrator.standing(@rehearsal)]
  } else if @has_finished_act() {
    @picture(news + playbill.closing_words(@act))
  } else {
    @picture(news)
  }
}

// Plays up to a missed cue or the curtain. Returns how many moves that took, and what happened.
fn Game.play(edit self, moves: [Move]) -> (Size, List<Text>) {
  claim has_played(old self, self, moves)
  claim result.0 == @rehearsal.moves.size - (old self).rehearsal.moves.size

  var played = 0, events = List<Text>()
  for move in moves {
    if not @rehearsal.play(move) { break }
    played += 1
    events.append(narrator.events(@rehearsal))
  }

  (played, events)
}

fn Game.has_finished_act(self) -> Bool {
  @rehearsal.status() is :won and @number == @act.scenes().size and @has_own_delay()
}

// Going back further than the top of the scene stops there.
fn Game.rewind(edit self, beats: Int) -> List<Text> {
  require beats >= 0

  claim has_rewound(old self, self, beats)

  if @rehearsal.beat() == 0 { return [narrator.nothing_to_rewind] }
  taken = min(beats, @rehearsal.beat())
  @rehearsal.rewind_to(@rehearsal.beat() - taken)
  @picture([narrator.rewound(taken)])
}

fn Game.choose_delay(edit self, delay: Delay) -> List<Text> {
  claim has_taken_delay(old self, self, delay) and result == @opening()

  @rehearsal = Rehearsal(retiming.with_delay(@scene.script, delay))
  @opening()
}

fn Game.go_on(edit self) -> List<Text> {
  number = @number.checked_add(1) else return [narrator.no_next_scene]
  @go_to(number, @act)
}

fn Game.go_to(edit self, number: Positive, act: Act) -> List<Text> {
  self = Game(number, act)
  @opening()
}
