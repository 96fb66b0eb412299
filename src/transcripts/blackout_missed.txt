> act 2

== Act 2, Scene 1: Wait for the Blackout ==
Lamp 1 lights the squares marked 1, on the beats shown in its row.
What counts is whether it's lit when your shadow gets there.

+-----------------------------+  beat  5  you    on A  in 5
|  .   .   .   1   .   .   B  |  beat  7  shadow on A  in 7
|  .  @.&  .   1   .   A   .  |  beat  7  you    on B  in 7
|  .   .   .   1   .   .   .  |
+-----------------------------+
beat      1  2  3  4  5  6  7
you @     _  _  _  _  _  _  _
  mark                A     B
shadow &        _  _  _  _  _
  mark                      A
lamp 1         ::::::
Waiting for the shadow (2 beats late): nothing

Your move for beat 1? The shadow will copy it on beat 3.
> rrrr

+-----------------------------+  beat  5  you    on A  in 1
|  .   .   .  :1:  .   .   B  |  beat  7  shadow on A  in 3
|  .   .   &  :1:  .  @A   .  |  beat  7  you    on B  in 3
|  .   .   .  :1:  .   .   .  |
+-----------------------------+
beat      1  2  3  4  5  6  7
you @     r  r  r  r  _  _  _
  mark                A     B
shadow &        r  r!(r)(r) _
  mark                      A
lamp 1         ::::::
Waiting for the shadow (2 beats late): right, right

Beat 4: lamp 1 stopped your shadow going right.
Your move for beat 5? The shadow will copy it on beat 7.
> .ur

+-----------------------------+  beat  5  you    on A  met
|  .   .   .   1   .   .  @B  |  beat  7  shadow on A  MISSED
|  .   .   .   1   &   A   .  |  beat  7  you    on B  met
|  .   .   .   1   .   .   .  |
+-----------------------------+
beat      1  2  3  4  5  6  7
you @     r  r  r  r  .  u  r
  mark                A     B
shadow &        r  r! r  r  .
  mark                      A
lamp 1         ::::::
Waiting for the shadow (2 beats late): up, right

Beat 5: you hit mark A.
Beat 7: your shadow MISSED mark A.
Beat 7: you hit mark B.
Hold! The shadow was copying beat 5, so rewind 3 or more, or type hint.
> hint
The prompter whispers: it went wrong on beat 2, so rewind 6.
> rewind 6

+-----------------------------+  beat  5  you    on A  in 4
|  .   .   .   1   .   .   B  |  beat  7  shadow on A  in 6
|  .   &   @   1   .   A   .  |  beat  7  you    on B  in 6
|  .   .   .   1   .   .   .  |
+-----------------------------+
beat      1  2  3  4  5  6  7
you @     r  _  _  _  _  _  _
  mark                A     B
shadow &       (r) _  _  _  _
  mark                      A
lamp 1         ::::::
Waiting for the shadow (2 beats late): right

Rewound 6 beats.
Your move for beat 2? The shadow will copy it on beat 4.
> hint
The prompter whispers: this can still be won. Try pause.
