> act 2

== Act 2, Scene 1: Wait for the Blackout ==
Lamp 1 lights the squares marked 1, on the beats shown in its row.
What counts is whether it's lit when your shadow gets there.

+-----------------------------+  beat  5  you    on A  in 5
|  .   .   .   1   .   .   B  |  beat  7  shadow on A  in 7
|  .  @.&  .   1   .   A   .  |  beat  7  you    on B  in 7
|  .   .   .   1   .   .   .  |
+-----------------------------+
beat      1  2  3  4  5  6  7
you @     _  _  _  _  _  _  _
  mark                A     B
shadow &        _  _  _  _  _
  mark                      A
lamp 1         ::::::
Waiting for the shadow (2 beats late): nothing

Your move for beat 1? The shadow will copy it on beat 3.
> delay 4

== Act 2, Scene 1: Wait for the Blackout ==
Rehearsing with another delay. Type delay 2 to go back to the scene's own.

+-----------------------------+  beat  5  you    on A  in 5
|  .   .   .   1   .   .   B  |  beat  7  you    on B  in 7
|  .  @.&  .   1   .   A   .  |  beat  9  shadow on A  in 9
|  .   .   .   1   .   .   .  |
+-----------------------------+
beat      1  2  3  4  5  6  7  8  9
you @     _  _  _  _  _  _  _  _  _
  mark                A     B
shadow &              _  _  _  _  _
  mark                            A
lamp 1               ::::::
Waiting for the shadow (4 beats late): nothing

Your move for beat 1? The shadow will copy it on beat 5.
> rrrr.ur..

+-----------------------------+  beat  5  you    on A  met
|  .   .   .   1   .   .  @B  |  beat  7  you    on B  met
|  .   .   .   1   &   A   .  |  beat  9  shadow on A  MISSED
|  .   .   .   1   .   .   .  |
+-----------------------------+
beat      1  2  3  4  5  6  7  8  9
you @     r  r  r  r  .  u  r  .  .
  mark                A     B
shadow &              r  r! r  r  .
  mark                            A
lamp 1               ::::::
Waiting for the shadow (4 beats late): up, right, pause, pause

Beat 5: you hit mark A.
Beat 6: lamp 1 stopped your shadow going right.
Beat 7: you hit mark B.
Beat 9: your shadow MISSED mark A.
Hold! The shadow was copying beat 5, so rewind 5 or more, or type hint.
> hint
The prompter whispers: it went wrong on beat 2, so rewind 8.
> restart

+-----------------------------+  beat  5  you    on A  in 5
|  .   .   .   1   .   .   B  |  beat  7  you    on B  in 7
|  .  @.&  .   1   .   A   .  |  beat  9  shadow on A  in 9
|  .   .   .   1   .   .   .  |
+-----------------------------+
beat      1  2  3  4  5  6  7  8  9
you @     _  _  _  _  _  _  _  _  _
  mark                A     B
shadow &              _  _  _  _  _
  mark                            A
lamp 1               ::::::
Waiting for the shadow (4 beats late): nothing

Rewound 9 beats.
Your move for beat 1? The shadow will copy it on beat 5.
> r.rrrur..

+-----------------------------+  beat  5  you    on A  met
|  .   .   .   1   .   .  @B  |  beat  7  you    on B  met
|  .   .   .   1   .   A&  .  |  beat  9  shadow on A  met
|  .   .   .   1   .   .   .  |
+-----------------------------+
beat      1  2  3  4  5  6  7  8  9
you @     r  .  r  r  r  u  r  .  .
  mark                A     B
shadow &              r  .  r  r  r
  mark                            A
lamp 1               ::::::
Waiting for the shadow (4 beats late): up, right, pause, pause

Beat 5: you hit mark A.
Beat 7: you hit mark B.
Beat 9: your shadow hit mark A.
Curtain! Every cue was met. Type next for the next scene.
> delay 1

== Act 2, Scene 1: Wait for the Blackout ==
Rehearsing with another delay. Type delay 2 to go back to the scene's own.

+-----------------------------+  beat  5  you    on A  in 5
|  .   .   .   1   .   .   B  |  beat  6  shadow on A  in 6
|  .  @.&  .   1   .   A   .  |  beat  7  you    on B  in 7
|  .   .   .   1   .   .   .  |
+-----------------------------+
beat      1  2  3  4  5  6  7
you @     _  _  _  _  _  _  _
  mark                A     B
shadow &     _  _  _  _  _  _
  mark                   A
lamp 1      ::::::
Waiting for the shadow (1 beat late): nothing

Your move for beat 1? The shadow will copy it on beat 2.
