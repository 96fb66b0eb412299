> r

+---------------------+  beat  3  you    on A  in 2
|  .   .   C   .   B  |  beat  6  shadow on B  in 5
|  .   &   @   .   A  |  beat  6  you    on C  in 5
|  .   .   .   .   .  |
+---------------------+
beat      1  2  3  4  5  6
you @     r  _  _  _  _  _
  mark          A        C
shadow &       (r) _  _  _
  mark                   B
Waiting for the shadow (2 beats late): right

Your move for beat 2? The shadow will copy it on beat 4.
> help
Put yourself (@) and your shadow (&) on the lettered marks on the right beats.
The shadow tries each of your moves a few beats late, from wherever it is.
Furniture (###) stops you, and light (:::) stops the shadow. The edge stops
you both. A blocked move is used up. In the rows of beats under the stage,
r! is a move that was blocked, and (r) is one still waiting for the shadow.

Act 2 has numbered lamps, each lit on the beats that have ::: in its row.
Lamps change before anyone moves. A lit lamp (:1:) keeps the shadow out, and
holds it if it's already there. A dark one is bare floor. No lamp stops you.

  u d l r .      step up, down, left or right, or pause: a beat each, as in rr.u
  rewind [N], z  take back one beat, or N
  restart        go back to the top of the scene
  delay N        start the scene again with the shadow N beats late, 1 to 6
  hint, h        ask the prompter for a move, or how far to rewind
  answer         see the performance that the script came from
  look           show the stage again
  next, n        go on to the next scene
  scenes         list the scenes, and choose one with: scene N
  act 1, act 2   go to the first scene of that act
  help, quit
> scenes
  1  Enter, Followed
  2  Mind the Furniture
  3  Into the Limelight
  4  A Chair and a Lamp
  5  Across the Moonlit Garden
  6  The Banquet
  7  The Masked Ball
  8  Curtain Call
Any higher number is an improvised scene, which is the same each time.
For the second act, in which the lights change, type act 2.
> act 2

== Act 2, Scene 1: Wait for the Blackout ==
Lamp 1 lights the squares marked 1, on the beats shown in its row.
What counts is whether it's lit when your shadow gets there.

+-----------------------------+  beat  5  you    on A  in 5
|  .   .   .   1   .   .   B  |  beat  7  shadow on A  in 7
|  .  @.&  .   1   .   A   .  |  beat  7  you    on B  in 7
|  .   .   .   1   .   .   .  |
+-----------------------------+
beat      1  2  3  4  5  6  7
you @     _  _  _  _  _  _  _
  mark                A     B
shadow &        _  _  _  _  _
  mark                      A
lamp 1         ::::::
Waiting for the shadow (2 beats late): nothing

Your move for beat 1? The shadow will copy it on beat 3.
> scenes
  1  Wait for the Blackout
  2  Caught in the Spotlight
  3  The Stage Door
  4  A Dramatic Pause
  5  Twice Arrested
  6  Your Name in Lights
Any higher number is an improvised scene, which is the same each time.
To go back to the first act, type act 1.
> ?
Put yourself (@) and your shadow (&) on the lettered marks on the right beats.
The shadow tries each of your moves a few beats late, from wherever it is.
Furniture (###) stops you, and light (:::) stops the shadow. The edge stops
you both. A blocked move is used up. In the rows of beats under the stage,
r! is a move that was blocked, and (r) is one still waiting for the shadow.

Act 2 has numbered lamps, each lit on the beats that have ::: in its row.
Lamps change before anyone moves. A lit lamp (:1:) keeps the shadow out, and
holds it if it's already there. A dark one is bare floor. No lamp stops you.

  u d l r .      step up, down, left or right, or pause: a beat each, as in rr.u
  rewind [N], z  take back one beat, or N
  restart        go back to the top of the scene
  delay N        start the scene again with the shadow N beats late, 1 to 6
  hint, h        ask the prompter for a move, or how far to rewind
  answer         see the performance that the script came from
  look           show the stage again
  next, n        go on to the next scene
  scenes         list the scenes, and choose one with: scene N
  act 1, act 2   go to the first scene of that act
  help, quit
