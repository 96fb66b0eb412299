import ./helpers { letters_of }
import ./model { cues_with_delay, expect_needs_changing_lamps, lamps_with_delay }

// Every reply that a test asks for is measured.
fn Game.reply(edit self, line: Str) -> Text {
  :say(lines) = @respond(line) else panic("the player left")
  for printed in lines { expect printed.size <= 80 }
  lines.join("\n")
}

fn last_word(reply: Str) -> Text { reply.words().last() else panic("the reply is empty") }

fn Game.ask_for_answer(edit self) -> Text { last_word(@reply("answer")) }

fn Game.type_answer(edit self) -> Text { @reply(@ask_for_answer()) }

// A hint ends with a full stop, whereas a dot at the end of an answer is a pause.
fn hinted(hint: Str) -> Text { last_word(hint.trim_suffix(".")) }

type Written = Int where 1 <= it <= 8

// Moves and rewinds

test "the first scene can be missed, rewound and won" {
  var game = Game(1)
  expect game.reply("rrulll").ends_with("""
    Beat 3: you MISSED mark A.
    Left unplayed: 3 moves.
    Hold! Type rewind, rewind N, restart or hint.
    """)
  expect game.reply("r") == "Left unplayed: 1 move.\nHold! Type rewind, rewind N, restart or hint."
  expect game.reply("z").contains("Rewound 1 beat.")
  expect game.reply("rlul").ends_with("""
    Beat 6: your shadow MISSED mark B.
    Beat 6: you hit mark C.
    Hold! The shadow was copying beat 4, so rewind 3 or more, or type hint.
    """)
  _ = game.reply("rewind 3")
  expect game.reply("ull").ends_with("Curtain! Every cue was met. Type next for the next scene.")
  expect game.reply("next").starts_with("\n== Scene 2: Mind the Furniture ==")
}

test "a rewind stops at the top of the scene" {
  var game = Game(1)
  expect game.reply("rewind") == "You're already at the top of the scene."
  _ = game.reply("rr")
  expect game.reply(each("restart", "rewind 9223372036854775807")).contains("Rewound 2 beats.")
  expect game == Game(1)
}

type Few = Int where 1 <= it <= 9

// Random moves soon miss a cue, so a turn may also follow the answer, to reach the late beats.
type Turn = follow(Few) | stray(Move, List<Move>) | take_back(Few)

test "a reply draws the game as it now stands, and counts what it dropped or rewound" (
  act: Act,
  number: Written,
  turns: List<Turn>,
) {
  var game = Game(number, act)
  answer = copy game.scene.script.performance
  for turn in turns {
    beat = game.rehearsal.beat()
    match turn {
      :follow(count) => if beat < answer.size {
        game.expect_moves(answer[beat..].first_items(count))
      }
      :stray(first, rest) => game.expect_moves([first].list() + rest)
      :take_back(count) => game.expect_rewind(count)
    }
  }

  game.expect_picture(game.reply("look"))
}

fn Game.expect_picture(self, reply: Str) {
  expect reply.contains("\n{view.draw(@rehearsal).join("\n")}\n")
  expect reply.ends_with(narrator.standing(@rehearsal))
}

fn Game.expect_news(self, reply: Str, news: [Text]) {
  @expect_picture(reply)
  lines = reply.lines()
  expect lines[view.draw(@rehearsal).size + 2..lines.size - 1].join("\n") == news.join("\n")
}

fn Game.expect_moves(edit self, moves: [Move]) {
  var rehearsal = copy @rehearsal, news = List<Text>(), unplayed = 0
  for move in moves {
    if rehearsal.play(move) { news.append(narrator.events(rehearsal)) } else { unplayed += 1 }
  }

  if unplayed > 0 {
    news.push("Left unplayed: {unplayed.with_noun("move", "moves")}.")
  }

  if rehearsal.status() is :won and @number == @act.scenes().size {
    news.append(@act.epilogue().lines().map(line => "{line}"))
  }

  reply = @reply(letters_of(moves))
  expect @rehearsal == rehearsal
  if unplayed == moves.size {
    expect reply == "{news[0]}\n{narrator.standing(rehearsal)}"
  } else {
    @expect_news(reply, news)
  }
}

fn Game.expect_rewind(edit self, count: Int) {
  before = copy @rehearsal.moves
  taken = min(count, before.size)
  reply = @reply("rewind {count}")
  expect @rehearsal.moves == before[..before.size - taken]
  if taken == 0 {
    expect reply == "You're already at the top of the scene."
  } else {
    @expect_news(reply, ["Rewound {taken.with_noun("beat", "beats")}."])
  }
}

// Scenes and acts

test "a scene can be chosen by its number" {
  var game = Game(1)
  expect game.reply("scenes").contains("6  The Banquet")
  expect game.reply("scene 6").starts_with("\n== Scene 6: The Banquet ==")
  expect game.reply("scene 9").contains("Improvised.")
}

test "a high number opens its own scene" {
  var game = Game(1)
  expect game.reply("scene 4294967305").contains("4294967305: The Burglar's Second Thoughts ==")
  expect game.reply("answer").ends_with("played: drrddddllllu")
}

test "nothing follows the highest number" {
  var game = Game(Int.max_value(), each(Act.all))
  expect game.reply("next") == "That was the very last scene."
}

test "scene, next and scenes keep to the act" {
  var game = Game(1, :second)
  expect game.reply("scenes").starts_with("  1  Wait for the Blackout\n")
  expect game.reply("next").starts_with("\n== Act 2, Scene 2: Caught in the Spotlight ==")
  expect game.reply("scene 7").starts_with("\n== Act 2, Scene 7: The Widow's Long Goodbye ==")
}

test "choosing an act goes to the top of its first scene, even from within it" {
  var game = Game(each(1, 2), each(Act.all))
  _ = game.reply("r")
  (line, act) = each(("act 1", Act.first), ("act 2", Act.second))
  _ = game.reply(line)
  expect game == Game(1, act)
}

test "the player is told how to reach the other act" {
  var game = Game(8)
  expect game.reply(each("help", "scenes", "rrruddllllullurrrl")).contains("act 2")
  _ = game.reply("act 2")
  expect game.reply("scenes").contains("act 1")
}

// Hints and answers

fn hint_after(number: Positive, letters: Str) -> Text {
  var game = Game(number)
  _ = game.reply(letters)
  game.reply("hint").trim_prefix("The prompter whispers: ")
}

test hint_after {
  1, ""                   => "this can still be won. Try right."
  1, "rrr"                => "this can still be won. Try up."
  1, "."                  => "it went wrong on beat 1, so rewind 1."
  1, "lrr"                => "it went wrong on beat 1, so rewind 3."
  1, "rrrlul"             => "it went wrong on beat 4, so rewind 3."
  8, "rrruddllllullurrr"  => "this can still be won. Try left."
  8, "rrruddllllullurrr." => "it went wrong on beat 18, so rewind 1."
  8, "rrruddlllluld....." => "it went wrong on beat 13, so rewind 6."
}

test "doing as the prompter says wins any scene, even after a bad start" {
  var game = Game(each(1..=10), each(Act.all))
  _ = game.reply("dldldldldl")
  for _ in 0..=game.rehearsal.script.length() {
    hint = game.reply("hint")
    if hint.contains("rewind") { _ = game.reply("rewind {hinted(hint)}") }
    if hint.contains("Try") { _ = game.reply(hinted(hint)) }
  }

  expect game.reply("hint").starts_with("Curtain!")
}

test "typing the answer wins any scene, at once or after other lines and a restart" {
  var game = Game(each(1..=12), each(Act.all))
  if each(false, true) {
    for line in ["help", "scenes", "look", "x", "dldldldldl", "hint", "restart"] {
      _ = game.reply(line)
    }
  }

  expect game.type_answer().contains("Curtain!")
}

// Closing words

test "only an act's last written scene has its closing words" {
  act = each(Act.all)
  var game = Game(each(1..=9), act)
  reply = game.type_answer()
  for other in Act.all {
    expect reply.contains(other.epilogue()) == (other == act and game.number == act.scenes().size)
  }
}

test "closing words come only with the line that wins, and only with the scene's own delay" {
  (number, act, own_delay, words) =
    each((8, Act.first, 5, "end of the play"), (6, Act.second, 4, "end of the second act"))
  first_line_size = each(0, 5, 8)
  var game = Game(number, act)
  for delay in 1..=6 {
    _ = game.reply("delay {delay}")
    answer = game.ask_for_answer()
    expect not game.reply(answer[..first_line_size]).contains(words)

    reply = game.reply(answer[first_line_size..])
    expect reply.contains("Curtain!")
    expect reply.contains(words) == (delay == own_delay)
    expect reply.contains(act.epilogue()) == (delay == own_delay)
  }
}

// Delays

test "a delay goes to the top of the scene, even if it's the current one, and shows it as look does" {
  var game = Game(1, each(Act.all))
  line = "delay {each(1..=6)}"
  shown = game.reply(line)
  _ = game.reply("r")
  expect game.reply(line) == shown and game.rehearsal.moves.is_empty()
  expect game.reply("look") == shown
}

test "a mistyped delay gets one line, and keeps the moves and the delay that was chosen" {
  var game = Game(1, each(Act.all))
  _ = game.reply(each("look", "delay 3"))
  _ = game.reply("rr")
  before = copy game
  expect game.reply("delay 7") == "Say how late, from 1 to 6, as in: delay 3"
  expect game == before
}

test "choosing a scene or an act goes back to the scene's own delay" {
  var game = Game(1)
  _ = game.reply("delay 4")
  (line, number, act) = each(
    ("scene 1", 1, Act.first),
    ("next", 2, Act.first),
    ("act 1", 1, Act.first),
    ("act 2", 1, Act.second),
  )
  _ = game.reply(line)
  expect game == Game(number, act)
}

type Delays = List<Delay> where it.size <= 6

test "after any delays, the scene's own gives just the scene that it began as" (
  act: Act,
  number: Written,
  delays: Delays,
) {
  var game = Game(number, act)
  fresh = copy game
  for delay in delays {
    _ = game.reply("delay {delay}")
    _ = game.reply("r")
  }

  _ = game.reply("delay {fresh.rehearsal.script.staging.delay}")
  expect game == fresh
}

test "the written scenes take every delay, and hints then win them" {
  act = each(Act.all)
  var game = Game(each(1..=act.scenes().size), act)
  delay = each(1..=6)
  _ = game.reply("delay {delay}")
  expect game.rehearsal.script.cues == cues_with_delay(game.scene.script, delay)
  expect game.rehearsal.script.staging.lamps == lamps_with_delay(game.scene.script, delay)
  for _ in 0..game.rehearsal.script.length() { _ = game.reply(hinted(game.reply("hint"))) }
  expect game.rehearsal.status() == :won
}

test "any scene fits in 80 columns, with any delay" (
  act: Act,
  number: Positive,
  moves: List<Move>,
) {
  set_time_limit(120s)
  var game = Game(number, act)
  for delay in 1..=6 {
    for line in ["delay {delay}", "rrrrrr", "restart", letters_of(moves), "hint", "restart"] {
      _ = game.reply(line)
    }

    expect game.type_answer().contains("Curtain!")
  }
}

test "by the plain model, act 2 needs its lamps with any delay, and has few wins with its own" {
  set_time_limit(120s)
  var game = Game(each(3, 4, 7, 8), :second)
  delay = each(1..=6)
  _ = game.reply("delay {delay}")
  expect game.rehearsal.script.staging.delay == delay
  expect_needs_changing_lamps(
    game.rehearsal.script,
    with_few_wins: delay == game.scene.script.staging.delay,
  )
}

// Help, mistakes, and anything else that may be typed

test "help lists the delay command" {
  var game = Game(1)
  expect game.reply("help").contains("\n  delay N ")
}

test "mistakes and questions cost no beats" {
  var game = Game(1, each(Act.all))
  _ = game.reply("r")
  before = copy game
  _ = game.reply(
    each("rrx", "rewind 0", "scene", "act", "act 3", "help", "scenes", "hint", "answer", "look", "")
  )
  expect game == before
}

type Typed = step(Move) | back(Positive) | word(Word) | act(Act) | delay(Delay) | noise(Text)
type Word = restart | hint | answer | look | next

// Each `next` may improvise a scene, and hundreds of those would run out of time.
type Session = List<Typed> where it.size <= 40

test "whatever is typed, the scene can still be won from the top" (session: Session) {
  set_time_limit(120s)
  var game = Game(1)
  for typed in session {
    _ = game.respond(match typed {
      :step(move) => "{move.name}"
      :back(beats) => "rewind {beats}"
      :word(word) => "{word.name}"
      :act(act) => "act {Int(act) + 1}"
      :delay(delay) => "delay {delay}"
      :noise(text) => text
    })
  }

  _ = game.reply("restart")
  expect game.type_answer().contains("Curtain!")
}
