> act 2

== Act 2, Scene 1: Wait for the Blackout ==
Lamp 1 lights the squares marked 1, on the beats shown in its row.
What counts is whether it's lit when your shadow gets there.

+-----------------------------+  beat  5  you    on A  in 5
|  .   .   .   1   .   .   B  |  beat  7  shadow on A  in 7
|  .  @.&  .   1   .   A   .  |  beat  7  you    on B  in 7
|  .   .   .   1   .   .   .  |
+-----------------------------+
beat      1  2  3  4  5  6  7
you @     _  _  _  _  _  _  _
  mark                A     B
shadow &        _  _  _  _  _
  mark                      A
lamp 1         ::::::
Waiting for the shadow (2 beats late): nothing

Your move for beat 1? The shadow will copy it on beat 3.
> scene 2

== Act 2, Scene 2: Caught in the Spotlight ==
A lamp that comes on over your shadow holds it until the lamp goes out.
This is your chance to slip away.

+-----------------------------+  beat  9  shadow on A  in 9
|  .   1   .   .   .  :::  .  |  beat  9  you    on B  in 9
| @.&  A   .  ###  .   .   .  |
|  .   2   .   .   .   .   B  |
+-----------------------------+
beat      1  2  3  4  5  6  7  8  9
you @     _  _  _  _  _  _  _  _  _
  mark                            B
shadow &           _  _  _  _  _  _
  mark                            A
lamp 1                  :::::::::
lamp 2            ::::::         :::
Waiting for the shadow (3 beats late): nothing

Your move for beat 1? The shadow will copy it on beat 4.
> ur.u..

+-----------------------------+  beat  9  shadow on A  in 3
|  .  @1&  .   .   .  :::  .  |  beat  9  you    on B  in 3
|  .   A   .  ###  .   .   .  |
|  .   2   .   .   .   .   B  |
+-----------------------------+
beat      1  2  3  4  5  6  7  8  9
you @     u  r  .  u! .  .  _  _  _
  mark                            B
shadow &           u  r  . (u)(.)(.)
  mark                            A
lamp 1                  :::::::::
lamp 2            ::::::         :::
Waiting for the shadow (3 beats late): up, pause, pause

Beat 4: the edge stopped you going up.
Your move for beat 7? The curtain will fall before the shadow copies it.
> d

+-----------------------------+  beat  9  shadow on A  in 2
|  .  :1&  .   .   .  :::  .  |  beat  9  you    on B  in 2
|  .  @A   .  ###  .   .   .  |
|  .   2   .   .   .   .   B  |
+-----------------------------+
beat      1  2  3  4  5  6  7  8  9
you @     u  r  .  u! .  .  d  _  _
  mark                            B
shadow &           u  r  .  u!(.)(.)
  mark                            A
lamp 1                  :::::::::
lamp 2            ::::::         :::
Waiting for the shadow (3 beats late): pause, pause, down

Beat 7: lamp 1 held your shadow.
Your move for beat 8? The curtain will fall before the shadow copies it.
> rewind 2

+-----------------------------+  beat  9  shadow on A  in 4
|  .  @1&  .   .   .  :::  .  |  beat  9  you    on B  in 4
|  .   A   .  ###  .   .   .  |
|  .  :2:  .   .   .   .   B  |
+-----------------------------+
beat      1  2  3  4  5  6  7  8  9
you @     u  r  .  u! .  _  _  _  _
  mark                            B
shadow &           u  r (.)(u)(.) _
  mark                            A
lamp 1                  :::::::::
lamp 2            ::::::         :::
Waiting for the shadow (3 beats late): pause, up, pause

Rewound 2 beats.
Your move for beat 6? The shadow will copy it on beat 9.
> restart

+-----------------------------+  beat  9  shadow on A  in 9
|  .   1   .   .   .  :::  .  |  beat  9  you    on B  in 9
| @.&  A   .  ###  .   .   .  |
|  .   2   .   .   .   .   B  |
+-----------------------------+
beat      1  2  3  4  5  6  7  8  9
you @     _  _  _  _  _  _  _  _  _
  mark                            B
shadow &           _  _  _  _  _  _
  mark                            A
lamp 1                  :::::::::
lamp 2            ::::::         :::
Waiting for the shadow (3 beats late): nothing

Rewound 5 beats.
Your move for beat 1? The shadow will copy it on beat 4.
