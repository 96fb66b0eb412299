> act 2

== Act 2, Scene 1: Wait for the Blackout ==
Lamp 1 lights the squares marked 1, on the beats shown in its row.
What counts is whether it's lit when your shadow gets there.

+-----------------------------+  beat  5  you    on A  in 5
|  .   .   .   1   .   .   B  |  beat  7  shadow on A  in 7
|  .  @.&  .   1   .   A   .  |  beat  7  you    on B  in 7
|  .   .   .   1   .   .   .  |
+-----------------------------+
beat      1  2  3  4  5  6  7
you @     _  _  _  _  _  _  _
  mark                A     B
shadow &        _  _  _  _  _
  mark                      A
lamp 1         ::::::
Waiting for the shadow (2 beats late): nothing

Your move for beat 1? The shadow will copy it on beat 3.
> next

== Act 2, Scene 2: Caught in the Spotlight ==
A lamp that comes on over your shadow holds it until the lamp goes out.
This is your chance to slip away.

+-----------------------------+  beat  9  shadow on A  in 9
|  .   1   .   .   .  :::  .  |  beat  9  you    on B  in 9
| @.&  A   .  ###  .   .   .  |
|  .   2   .   .   .   .   B  |
+-----------------------------+
beat      1  2  3  4  5  6  7  8  9
you @     _  _  _  _  _  _  _  _  _
  mark                            B
shadow &           _  _  _  _  _  _
  mark                            A
lamp 1                  :::::::::
lamp 2            ::::::         :::
Waiting for the shadow (3 beats late): nothing

Your move for beat 1? The shadow will copy it on beat 4.
> answer
From the top of the scene, the first cast played: urrrrdrrd
> urrrrdrr

+-----------------------------+  beat  9  shadow on A  in 1
|  .  :1&  .   .   .  :::  .  |  beat  9  you    on B  in 1
|  .   A   .  ###  .   .   @  |
|  .   2   .   .   .   .   B  |
+-----------------------------+
beat      1  2  3  4  5  6  7  8  9
you @     u  r  r  r  r  d  r  r  _
  mark                            B
shadow &           u  r  r! r! r!(d)
  mark                            A
lamp 1                  :::::::::
lamp 2            ::::::         :::
Waiting for the shadow (3 beats late): down, right, right

Beat 6: lamp 1 held your shadow.
Beat 7: lamp 1 held your shadow.
Beat 8: lamp 1 held your shadow.
Your move for beat 9? The curtain will fall before the shadow copies it.
> d

+-----------------------------+  beat  9  shadow on A  met
|  .   1   .   .   .  :::  .  |  beat  9  you    on B  met
|  .   A&  .  ###  .   .   .  |
|  .  :2:  .   .   .   .  @B  |
+-----------------------------+
beat      1  2  3  4  5  6  7  8  9
you @     u  r  r  r  r  d  r  r  d
  mark                            B
shadow &           u  r  r! r! r! d
  mark                            A
lamp 1                  :::::::::
lamp 2            ::::::         :::
Waiting for the shadow (3 beats late): right, right, down

Beat 9: your shadow hit mark A.
Beat 9: you hit mark B.
Curtain! Every cue was met. Type next for the next scene.
