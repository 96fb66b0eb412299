// The words around the action: the welcome, the help page, the list of scenes, a scene's heading
// and an act's closing words.
import ./play { Act, Scene }

const help_page = """
  Put yourself (@) and your shadow (&) on the lettered marks on the right beats.
  The shadow tries each of your moves a few beats late, from wherever it is.
  Furniture (###) stops you, and light (:::) stops the shadow. The edge stops
  you both. A blocked move is used up. In the rows of beats under the stage,
  r! is a move that was blocked, and (r) is one still waiting for the shadow.

  Act 2 has numbered lamps, each lit on the beats that have ::: in its row.
  Lamps change before anyone moves. A lit lamp (:1:) keeps the shadow out, and
  holds it if it's already there. A dark one is bare floor. No lamp stops you.

    u d l r .      step up, down, left or right, or pause: a beat each, as in rr.u
    rewind [N], z  take back one beat, or N
    restart        go back to the top of the scene
    delay N        start the scene again with the shadow N beats late, 1 to 6
    hint, h        ask the prompter for a move, or how far to rewind
    answer         see the performance that the script came from
    look           show the stage again
    next, n        go on to the next scene
    scenes         list the scenes, and choose one with: scene N
    act 1, act 2   go to the first scene of that act
    help, quit
  """

pub fn welcome() -> List<Text> {
  ["THE SHADOW MISSES ITS CUE", "Move with u d l r, pause with . and type help for more."]
}

pub fn help() -> List<Text> { lines_of(help_page) }

pub fn scene_list(act: Act) -> List<Text> {
  scenes = act.scenes()
  List.filled_by(scenes.size, index => "  {index + 1}  {scenes[index].title}")
    + ["Any higher number is an improvised scene, which is the same each time.", act.way_to_other]
}

// A scene's direction may speak of its own delay, so another delay replaces it.
pub fn heading(act: Act, number: Int, scene: Scene, has_own_delay: Bool) -> List<Text> {
  own_delay = scene.script.staging.delay
  direction: Text = if has_own_delay {
    scene.direction
  } else {
    "Rehearsing with another delay. Type delay {own_delay} to go back to the scene's own."
  }

  lines_of("\n== {act.heading} {number}: {scene.title} ==\n{direction}")
}

pub fn closing_words(act: Act) -> List<Text> { lines_of(act.epilogue()) }

fn lines_of(text: Str) -> List<Text> { text.lines().map(line => "{line}") }
