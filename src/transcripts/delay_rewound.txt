> scene 2

== Scene 2: Mind the Furniture ==
A sofa (###) stops you, but your shadow slides right over it.
It copies every step that you try, even one that gets you nowhere.

+-------------------------+  beat  6  shadow on A  in 6
|  .   .   B   .   .   .  |  beat  6  you    on B  in 6
| @.&  .  ###  .   A   .  |
|  .   .   .   .   .   .  |
+-------------------------+
beat      1  2  3  4  5  6
you @     _  _  _  _  _  _
  mark                   B
shadow &        _  _  _  _
  mark                   A
Waiting for the shadow (2 beats late): nothing

Your move for beat 1? The shadow will copy it on beat 3.
> delay 3

== Scene 2: Mind the Furniture ==
Rehearsing with another delay. Type delay 2 to go back to the scene's own.

+-------------------------+  beat  6  you    on A  in 6
|  .   .   A   .   .   .  |  beat  7  shadow on B  in 7
| @.&  .  ###  .   B   .  |
|  .   .   .   .   .   .  |
+-------------------------+
beat      1  2  3  4  5  6  7
you @     _  _  _  _  _  _  _
  mark                   A
shadow &           _  _  _  _
  mark                      B
Waiting for the shadow (3 beats late): nothing

Your move for beat 1? The shadow will copy it on beat 4.
> rrurr.

+-------------------------+  beat  6  you    on A  MISSED
|  .   .   A&  @   .   .  |  beat  7  shadow on B  in 1
|  .   .  ###  .   B   .  |
|  .   .   .   .   .   .  |
+-------------------------+
beat      1  2  3  4  5  6  7
you @     r  r! u  r  r  .  _
  mark                   A
shadow &           r  r  u (r)
  mark                      B
Waiting for the shadow (3 beats late): right, right, pause

Beat 2: furniture stopped you going right.
Beat 6: you MISSED mark A.
Hold! Type rewind, rewind N, restart or hint.
> hint
The prompter whispers: it went wrong on beat 3, so rewind 4.
> rewind 4

+-------------------------+  beat  6  you    on A  in 4
|  .   .   A   .   .   .  |  beat  7  shadow on B  in 5
|  &   @  ###  .   B   .  |
|  .   .   .   .   .   .  |
+-------------------------+
beat      1  2  3  4  5  6  7
you @     r  r! _  _  _  _  _
  mark                   A
shadow &          (r)(r) _  _
  mark                      B
Waiting for the shadow (3 beats late): right, right

Rewound 4 beats.
Your move for beat 3? The shadow will copy it on beat 6.
> hint
The prompter whispers: this can still be won. Try right.
> restart

+-------------------------+  beat  6  you    on A  in 6
|  .   .   A   .   .   .  |  beat  7  shadow on B  in 7
| @.&  .  ###  .   B   .  |
|  .   .   .   .   .   .  |
+-------------------------+
beat      1  2  3  4  5  6  7
you @     _  _  _  _  _  _  _
  mark                   A
shadow &           _  _  _  _
  mark                      B
Waiting for the shadow (3 beats late): nothing

Rewound 2 beats.
Your move for beat 1? The shadow will copy it on beat 4.
> look

== Scene 2: Mind the Furniture ==
Rehearsing with another delay. Type delay 2 to go back to the scene's own.

+-------------------------+  beat  6  you    on A  in 6
|  .   .   A   .   .   .  |  beat  7  shadow on B  in 7
| @.&  .  ###  .   B   .  |
|  .   .   .   .   .   .  |
+-------------------------+
beat      1  2  3  4  5  6  7
you @     _  _  _  _  _  _  _
  mark                   A
shadow &           _  _  _  _
  mark                      B
Waiting for the shadow (3 beats late): nothing

Your move for beat 1? The shadow will copy it on beat 4.
> scene 2

== Scene 2: Mind the Furniture ==
A sofa (###) stops you, but your shadow slides right over it.
It copies every step that you try, even one that gets you nowhere.

+-------------------------+  beat  6  shadow on A  in 6
|  .   .   B   .   .   .  |  beat  6  you    on B  in 6
| @.&  .  ###  .   A   .  |
|  .   .   .   .   .   .  |
+-------------------------+
beat      1  2  3  4  5  6
you @     _  _  _  _  _  _
  mark                   B
shadow &        _  _  _  _
  mark                   A
Waiting for the shadow (2 beats late): nothing

Your move for beat 1? The shadow will copy it on beat 3.
