> z
You're already at the top of the scene.
> h
The prompter whispers: this can still be won. Try right.
> rrr

+---------------------+  beat  3  you    on A  met
|  .   .   C   .   B  |  beat  6  shadow on B  in 3
|  .   .   &   .  @A  |  beat  6  you    on C  in 3
|  .   .   .   .   .  |
+---------------------+
beat      1  2  3  4  5  6
you @     r  r  r  _  _  _
  mark          A        C
shadow &        r (r)(r) _
  mark                   B
Waiting for the shadow (2 beats late): right, right

Beat 3: you hit mark A.
Your move for beat 4? The shadow will copy it on beat 6.
> z

+---------------------+  beat  3  you    on A  in 1
|  .   .   C   .   B  |  beat  6  shadow on B  in 4
|  .   &   .   @   A  |  beat  6  you    on C  in 4
|  .   .   .   .   .  |
+---------------------+
beat      1  2  3  4  5  6
you @     r  r  _  _  _  _
  mark          A        C
shadow &       (r)(r) _  _
  mark                   B
Waiting for the shadow (2 beats late): right, right

Rewound 1 beat.
Your move for beat 3? The shadow will copy it on beat 5.
> rewind

+---------------------+  beat  3  you    on A  in 2
|  .   .   C   .   B  |  beat  6  shadow on B  in 5
|  .   &   @   .   A  |  beat  6  you    on C  in 5
|  .   .   .   .   .  |
+---------------------+
beat      1  2  3  4  5  6
you @     r  _  _  _  _  _
  mark          A        C
shadow &       (r) _  _  _
  mark                   B
Waiting for the shadow (2 beats late): right

Rewound 1 beat.
Your move for beat 2? The shadow will copy it on beat 4.
> Z 9

+---------------------+  beat  3  you    on A  in 3
|  .   .   C   .   B  |  beat  6  shadow on B  in 6
|  .  @.&  .   .   A  |  beat  6  you    on C  in 6
|  .   .   .   .   .  |
+---------------------+
beat      1  2  3  4  5  6
you @     _  _  _  _  _  _
  mark          A        C
shadow &        _  _  _  _
  mark                   B
Waiting for the shadow (2 beats late): nothing

Rewound 1 beat.
Your move for beat 1? The shadow will copy it on beat 3.
> restart
You're already at the top of the scene.
> n

== Scene 2: Mind the Furniture ==
A sofa (###) stops you, but your shadow slides right over it.
It copies every step that you try, even one that gets you nowhere.

+-------------------------+  beat  6  shadow on A  in 6
|  .   .   B   .   .   .  |  beat  6  you    on B  in 6
| @.&  .  ###  .   A   .  |
|  .   .   .   .   .   .  |
+-------------------------+
beat      1  2  3  4  5  6
you @     _  _  _  _  _  _
  mark                   B
shadow &        _  _  _  _
  mark                   A
Waiting for the shadow (2 beats late): nothing

Your move for beat 1? The shadow will copy it on beat 3.
> q
> rr
