> act 2

== Act 2, Scene 1: Wait for the Blackout ==
Lamp 1 lights the squares marked 1, on the beats shown in its row.
What counts is whether it's lit when your shadow gets there.

+-----------------------------+  beat  5  you    on A  in 5
|  .   .   .   1   .   .   B  |  beat  7  shadow on A  in 7
|  .  @.&  .   1   .   A   .  |  beat  7  you    on B  in 7
|  .   .   .   1   .   .   .  |
+-----------------------------+
beat      1  2  3  4  5  6  7
you @     _  _  _  _  _  _  _
  mark                A     B
shadow &        _  _  _  _  _
  mark                      A
lamp 1         ::::::
Waiting for the shadow (2 beats late): nothing

Your move for beat 1? The shadow will copy it on beat 3.
> scene 2

== Act 2, Scene 2: Caught in the Spotlight ==
A lamp that comes on over your shadow holds it until the lamp goes out.
This is your chance to slip away.

+-----------------------------+  beat  9  shadow on A  in 9
|  .   1   .   .   .  :::  .  |  beat  9  you    on B  in 9
| @.&  A   .  ###  .   .   .  |
|  .   2   .   .   .   .   B  |
+-----------------------------+
beat      1  2  3  4  5  6  7  8  9
you @     _  _  _  _  _  _  _  _  _
  mark                            B
shadow &           _  _  _  _  _  _
  mark                            A
lamp 1                  :::::::::
lamp 2            ::::::         :::
Waiting for the shadow (3 beats late): nothing

Your move for beat 1? The shadow will copy it on beat 4.
> delay 4

== Act 2, Scene 2: Caught in the Spotlight ==
Rehearsing with another delay. Type delay 3 to go back to the scene's own.

+-----------------------------+  beat  9  you    on A  in 9
|  .   1   .   .   .  :::  .  |  beat 10  shadow on B  in 10
| @.&  B   .  ###  .   .   .  |
|  .   2   .   .   .   .   A  |
+-----------------------------+
beat      1  2  3  4  5  6  7  8  9 10
you @     _  _  _  _  _  _  _  _  _  _
  mark                            A
shadow &              _  _  _  _  _  _
  mark                               B
lamp 1                     :::::::::
lamp 2               ::::::         :::
Waiting for the shadow (4 beats late): nothing

Your move for beat 1? The shadow will copy it on beat 5.
> answer
From the top of the scene, the first cast played: urrrrdrrd.
> urrrrdrrd.

+-----------------------------+  beat  9  you    on A  met
|  .   1   .   .   .  :::  .  |  beat 10  shadow on B  met
|  .   B&  .  ###  .   .   .  |
|  .  :2:  .   .   .   .  @A  |
+-----------------------------+
beat      1  2  3  4  5  6  7  8  9 10
you @     u  r  r  r  r  d  r  r  d  .
  mark                            A
shadow &              u  r  r! r! r! d
  mark                               B
lamp 1                     :::::::::
lamp 2               ::::::         :::
Waiting for the shadow (4 beats late): right, right, down, pause

Beat 7: lamp 1 held your shadow.
Beat 8: lamp 1 held your shadow.
Beat 9: lamp 1 held your shadow.
Beat 9: you hit mark A.
Beat 10: your shadow hit mark B.
Curtain! Every cue was met. Type next for the next scene.
> delay 3

== Act 2, Scene 2: Caught in the Spotlight ==
A lamp that comes on over your shadow holds it until the lamp goes out.
This is your chance to slip away.

+-----------------------------+  beat  9  shadow on A  in 9
|  .   1   .   .   .  :::  .  |  beat  9  you    on B  in 9
| @.&  A   .  ###  .   .   .  |
|  .   2   .   .   .   .   B  |
+-----------------------------+
beat      1  2  3  4  5  6  7  8  9
you @     _  _  _  _  _  _  _  _  _
  mark                            B
shadow &           _  _  _  _  _  _
  mark                            A
lamp 1                  :::::::::
lamp 2            ::::::         :::
Waiting for the shadow (3 beats late): nothing

Your move for beat 1? The shadow will copy it on beat 4.
