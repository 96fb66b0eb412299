// The written play. Each scene is a performance and the beats to watch, and its marks follow.
import ./prompter
import ./retiming { takes_every_delay }
import ./script { Call, Script, max_cues, max_length }
import ./stage { Move, Spot, Stage }
import ./staging { Lamp, Staging }

pub data Scene { title: Text, direction: Text, script: Script } where takes_every_delay(script)

pub table Act | heading: Str   | way_to_other: Str {
  first       | "Scene"        | "For the second act, in which the lights change, type act 2."
  second      | "Act 2, Scene" | "To go back to the first act, type act 1."
}

pub fn Act.scenes(self) -> [Scene] {
  match self {
    :first => first_act
    :second => second_act
  }
}

// The words that follow an act's last written scene.
pub fn Act.epilogue(self) -> Str {
  match self {
    :first => first_epilogue
    :second => second_epilogue
  }
}

// The first three scenes teach one rule each. In the rest, both performers have to be blocked.
const first_act: List<Scene> = [
  Scene {
    title: "Enter, Followed",
    direction: """
      Your shadow (&) has come loose, and copies you (@) two beats late.
      Stand on A on beat 3: type rrr. Then think about where the shadow will be.
      """,
    script: script_of([".....", ".@...", "....."], delay: 2, performance: "rrrull", calls: [
      actor(3),
      shadow(6),
      actor(6),
    ]),
  },
  Scene {
    title: "Mind the Furniture",
    direction: """
      A sofa (###) stops you, but your shadow slides right over it.
      It copies every step that you try, even one that gets you nowhere.
      """,
    script: script_of(["......", "@.#...", "......"], delay: 2, performance: "rrrrur", calls: [
      shadow(6),
      actor(6),
    ]),
  },
  Scene {
    title: "Into the Limelight",
    direction: """
      You can walk through a pool of light (:::), but your shadow can't.
      A step that the light stops is gone for good.
      """,
    script: script_of(["......", "@.:...", "......"], delay: 2, performance: "rrrrdll", calls: [
      actor(4),
      shadow(7),
      actor(7),
    ]),
  },
  Scene {
    title: "A Chair and a Lamp",
    direction: "The two of you have quarreled, and mean to end the scene far apart.",
    script: script_of(
      [".......", ".@.#...", "...:...", "......."],
      delay: 2,
      performance: "rrrdlluu",
      calls: [actor(5), shadow(8), actor(8)],
    ),
  },
  Scene {
    title: "Across the Moonlit Garden",
    direction: """
      Your shadow enters from the far wing, and is in no hurry.
      The edge of the stage stops you both, which has its uses.
      """,
    script: script_of(
      ["..:::..", "@.:.:.&", ".......", ".#...#."],
      delay: 3,
      performance: "rddrllulrd",
      calls: [actor(4), shadow(8), shadow(10), actor(10)],
    ),
  },
  Scene {
    title: "The Banquet",
    direction: "Four candles, one long table, and a guest who thinks nothing of crossing it.",
    script: script_of(
      [".......", ".:###:.", "@.###..", ".:...:.", "...&..."],
      delay: 3,
      performance: "dduurrluuddd",
      calls: [actor(5), shadow(8), shadow(12), actor(12)],
    ),
  },
  Scene {
    title: "The Masked Ball",
    direction: "You lead, and your partner follows a whole bar behind. Try to look graceful.",
    script: script_of(
      [".#.:.#.", ".......", ":.#@#.:", ".......", ".#.:.#."],
      delay: 4,
      performance: "dduudurrurruuu",
      calls: [actor(5), shadow(8), actor(10), shadow(14), actor(14)],
    ),
  },
  Scene {
    title: "Curtain Call",
    direction: "All is forgiven. Tour the house, and take the last bow together, center stage.",
    script: script_of(
      ["#..:.:..#", "..#...#..", ":...&...:", ".#.:.:.#.", "....@...."],
      delay: 5,
      performance: "rrruddllllullurrrl",
      calls: [actor(4), shadow(9), actor(10), shadow(14), shadow(18), actor(18)],
    ),
  },
]

const first_epilogue = """

  You bow. Five beats later, to the loudest applause of the night, so does it.
  That's the end of the play, but the company will improvise for as long as
  you care to stay.
  For an encore in which the lights change, type act 2.

  """

// Act 2's first two scenes teach one rule each. The build checks the rest.
const later_scenes_need_changing_lamps: Bool =
  second_act[2..].all(scene => prompter.finds_no_win_if_stuck(scene.script))

const later_scenes_have_few_wins: Bool =
  second_act[2..].all(scene => prompter.finds_few_wins(scene.script))

claim later_scenes_need_changing_lamps and later_scenes_have_few_wins

const second_act: List<Scene> = [
  Scene {
    title: "Wait for the Blackout",
    direction: """
      Lamp 1 lights the squares marked 1, on the beats shown in its row.
      What counts is whether it's lit when your shadow gets there.
      """,
    script: script_of(
      ["...1...", ".@.1...", "...1..."],
      delay: 2,
      performance: "r.rrrur",
      calls: [actor(5), shadow(7), actor(7)],
      lit: [[3, 4]],
    ),
  },
  Scene {
    title: "Caught in the Spotlight",
    direction: """
      A lamp that comes on over your shadow holds it until the lamp goes out.
      This is your chance to slip away.
      """,
    script: script_of(
      [".1...:.", "@..#...", ".2....."],
      delay: 3,
      performance: "urrrrdrrd",
      calls: [shadow(9), actor(9)],
      lit: [[6, 7, 8], [4, 5, 9]],
    ),
  },
  Scene {
    title: "The Stage Door",
    direction: """
      There's one door in this wall of light, and it's about to be slammed.
      A shadow that knocks too early gives you a head start.
      """,
    script: script_of(
      ["...:...", ".@.1...", "...:...", "...:..."],
      delay: 2,
      performance: "rrrrrudd",
      calls: [actor(4), shadow(8), actor(8)],
      lit: [[4, 5]],
    ),
  },
  Scene {
    title: "A Dramatic Pause",
    direction: """
      Two curtains of light take turns, and there's nothing here to lean on.
      Sometimes the finest acting is to do nothing at all.
      """,
    script: script_of(
      ["...1.2....", "...1.2....", ".@.1.2....", "...1.2....", "...1.2...."],
      delay: 2,
      performance: "r.rrdr.rruu",
      calls: [actor(5), shadow(6), shadow(11), actor(11)],
      lit: [[3, 4, 10, 11], [7, 8, 9]],
    ),
  },
  Scene {
    title: "Twice Arrested",
    direction: """
      Two constables are about with lanterns. Hand your shadow to each in turn,
      and spend its time in custody on the steps that it mustn't copy.
      """,
    script: script_of(
      ["....:...", "@.1.#...", "....2.:.", ".#......"],
      delay: 3,
      performance: "rrddrrdulllld",
      calls: [actor(5), shadow(9), shadow(13), actor(13)],
      lit: [[6, 7], [11, 12]],
    ),
  },
  Scene {
    title: "Your Name in Lights",
    direction: """
      Three lamps chase each other around the marquee. Thread your shadow through
      a gap, let the lights fence it in, and join it for the last bow.
      """,
    script: script_of(
      [".#.....#.", "..12312..", "&.3...3.@", "..21321..", ".:.....:."],
      delay: 4,
      performance: "rrdudldrrurullll",
      calls: [actor(6), shadow(10), actor(11), shadow(16), actor(16)],
      lit: [[5, 6, 11, 12], [1, 2, 7, 8, 13, 14], [3, 4, 9, 10, 15, 16]],
    ),
  },
]

const second_epilogue = """

  One by one the lamps go out, and in the dark your shadow takes your hand.
  That's the end of the second act. The company will improvise under the lamps
  for as long as you care to stay.

  """

fn actor(beat: Size) -> Call { Call { role: :actor, beat } }
fn shadow(beat: Size) -> Call { Call { role: :shadow, beat } }

// A digit in the plan is a square of that lamp, and `lit` has each lamp's lit beats.
//
// The scenes are worked out by the build, so a panic here stops the build and not a game.
fn script_of(
  plan: [Text],
  delay: Size,
  performance: Str,
  calls: [Call],
  lit: [List<Int>] = [],
) -> Script {
  var scenery = plan.join("\n"), lamps = List<Lamp>()
  for index, beats in lit {
    digit = "{index + 1}"
    lamps.push(Lamp { squares: squares_marked(plan, digit[0]), beats })
    scenery = scenery.replace(digit, ".")
  }

  stage = Stage.from_plan(scenery) else panic("a scene's plan is invalid")
  moves = Move.from_letters(performance) else panic("a scene's performance is invalid")
  if moves.size > max_length { panic("a scene's performance is too long") }
  if calls.size > max_cues { panic("a scene has too many cues") }
  Script.from_performance(Staging { stage, delay, lamps }, moves, calls)
}

fn squares_marked(plan: [Text], wanted: u8) -> List<Spot> {
  var squares = List<Spot>()
  for row, line in plan {
    for column, symbol in line.bytes {
      if symbol == wanted { squares.push(Spot { row, column }) }
    }
  }

  squares
}
