> lll

+---------------------+  beat  3  you    on A  MISSED
|  .   .   C   .   B  |  beat  6  shadow on B  in 3
| @.&  .   .   .   A  |  beat  6  you    on C  in 3
|  .   .   .   .   .  |
+---------------------+
beat      1  2  3  4  5  6
you @     l  l! l! _  _  _
  mark          A        C
shadow &        l (l)(l) _
  mark                   B
Waiting for the shadow (2 beats late): left, left

Beat 2: the edge stopped you going left.
Beat 3: the edge stopped you going left.
Beat 3: you MISSED mark A.
Hold! Type rewind, rewind N, restart or hint.
> rr
Left unplayed: 2 moves.
Hold! Type rewind, rewind N, restart or hint.
> up
Left unplayed: 1 move.
Hold! Type rewind, rewind N, restart or hint.
> restart

+---------------------+  beat  3  you    on A  in 3
|  .   .   C   .   B  |  beat  6  shadow on B  in 6
|  .  @.&  .   .   A  |  beat  6  you    on C  in 6
|  .   .   .   .   .  |
+---------------------+
beat      1  2  3  4  5  6
you @     _  _  _  _  _  _
  mark          A        C
shadow &        _  _  _  _
  mark                   B
Waiting for the shadow (2 beats late): nothing

Rewound 3 beats.
Your move for beat 1? The shadow will copy it on beat 3.
> rrrull

+---------------------+  beat  3  you    on A  met
|  .   .  @C   .   B& |  beat  6  shadow on B  met
|  .   .   .   .   A  |  beat  6  you    on C  met
|  .   .   .   .   .  |
+---------------------+
beat      1  2  3  4  5  6
you @     r  r  r  u  l  l
  mark          A        C
shadow &        r  r  r  u
  mark                   B
Waiting for the shadow (2 beats late): left, left

Beat 3: you hit mark A.
Beat 6: your shadow hit mark B.
Beat 6: you hit mark C.
Curtain! Every cue was met. Type next for the next scene.
> left, r.
Left unplayed: 3 moves.
Curtain! Every cue was met. Type next for the next scene.
> hint
Curtain! Every cue was met. Type next for the next scene.
> restart

+---------------------+  beat  3  you    on A  in 3
|  .   .   C   .   B  |  beat  6  shadow on B  in 6
|  .  @.&  .   .   A  |  beat  6  you    on C  in 6
|  .   .   .   .   .  |
+---------------------+
beat      1  2  3  4  5  6
you @     _  _  _  _  _  _
  mark          A        C
shadow &        _  _  _  _
  mark                   B
Waiting for the shadow (2 beats late): nothing

Rewound 6 beats.
Your move for beat 1? The shadow will copy it on beat 3.
> rrrlll

+---------------------+  beat  3  you    on A  met
|  .   .   C   .   B  |  beat  6  shadow on B  MISSED
|  .   @   .   &   A  |  beat  6  you    on C  MISSED
|  .   .   .   .   .  |
+---------------------+
beat      1  2  3  4  5  6
you @     r  r  r  l  l  l
  mark          A        C
shadow &        r  r  r  l
  mark                   B
Waiting for the shadow (2 beats late): left, left

Beat 3: you hit mark A.
Beat 6: your shadow MISSED mark B.
Beat 6: you MISSED mark C.
Hold! The shadow was copying beat 4, so rewind 3 or more, or type hint.
> d
Left unplayed: 1 move.
Hold! The shadow was copying beat 4, so rewind 3 or more, or type hint.
