> act 2

== Act 2, Scene 1: Wait for the Blackout ==
Lamp 1 lights the squares marked 1, on the beats shown in its row.
What counts is whether it's lit when your shadow gets there.

+-----------------------------+  beat  5  you    on A  in 5
|  .   .   .   1   .   .   B  |  beat  7  shadow on A  in 7
|  .  @.&  .   1   .   A   .  |  beat  7  you    on B  in 7
|  .   .   .   1   .   .   .  |
+-----------------------------+
beat      1  2  3  4  5  6  7
you @     _  _  _  _  _  _  _
  mark                A     B
shadow &        _  _  _  _  _
  mark                      A
lamp 1         ::::::
Waiting for the shadow (2 beats late): nothing

Your move for beat 1? The shadow will copy it on beat 3.
> scene 2

== Act 2, Scene 2: Caught in the Spotlight ==
A lamp that comes on over your shadow holds it until the lamp goes out.
This is your chance to slip away.

+-----------------------------+  beat  9  shadow on A  in 9
|  .   1   .   .   .  :::  .  |  beat  9  you    on B  in 9
| @.&  A   .  ###  .   .   .  |
|  .   2   .   .   .   .   B  |
+-----------------------------+
beat      1  2  3  4  5  6  7  8  9
you @     _  _  _  _  _  _  _  _  _
  mark                            B
shadow &           _  _  _  _  _  _
  mark                            A
lamp 1                  :::::::::
lamp 2            ::::::         :::
Waiting for the shadow (3 beats late): nothing

Your move for beat 1? The shadow will copy it on beat 4.
> drr..uuuu

+-----------------------------+  beat  9  shadow on A  MISSED
|  .   1   @   .   .  :::  .  |  beat  9  you    on B  MISSED
|  .   A   .  ###  .   .   .  |
|  .  :2&  .   .   .   .   B  |
+-----------------------------+
beat      1  2  3  4  5  6  7  8  9
you @     d  r  r  .  .  u  u  u! u!
  mark                            B
shadow &           d  r! r  .  .  u!
  mark                            A
lamp 1                  :::::::::
lamp 2            ::::::         :::
Waiting for the shadow (3 beats late): up, up, up

Beat 5: lamp 2 stopped your shadow going right.
Beat 8: the edge stopped you going up.
Beat 9: the edge stopped you going up.
Beat 9: lamp 2 held your shadow.
Beat 9: your shadow MISSED mark A.
Beat 9: you MISSED mark B.
Hold! The shadow was copying beat 6, so rewind 4 or more, or type hint.
> hint
The prompter whispers: it went wrong on beat 1, so rewind 9.
