> scene 8

== Scene 8: Curtain Call ==
All is forgiven. Tour the house, and take the last bow together, center stage.

+-------------------------------------+  beat  4  you    on A  in 4
| ###  .   .  :::  .  :::  .   .  ### |  beat  9  shadow on B  in 9
|  .   .  ###  .   .   .  ###  B   .  |  beat 10  you    on C  in 10
| :::  .   .   .   E&  .   .   .  ::: |  beat 14  shadow on D  in 14
|  .  ###  .  :::  .  :::  D  ###  .  |  beat 18  shadow on E  in 18
|  .   .   .   C   @   .   .   A   .  |  beat 18  you    on E  in 18
+-------------------------------------+
beat      1  2  3  4  5  6  7  8  9 10 11 12 13 14 15 16 17 18
you @     _  _  _  _  _  _  _  _  _  _  _  _  _  _  _  _  _  _
  mark             A                 C                       E
shadow &                 _  _  _  _  _  _  _  _  _  _  _  _  _
  mark                            B              D           E
Waiting for the shadow (5 beats late): nothing

Your move for beat 1? The shadow will copy it on beat 6.
> rrruddllllullurrrldd

+-------------------------------------+  beat  4  you    on A  met
| ###  .   .  :::  .  :::  .   .  ### |  beat  9  shadow on B  met
|  .   .  ###  .   .   .  ###  B   .  |  beat 10  you    on C  met
| :::  .   .   .  @E&  .   .   .  ::: |  beat 14  shadow on D  met
|  .  ###  .  :::  .  :::  D  ###  .  |  beat 18  shadow on E  met
|  .   .   .   C   .   .   .   A   .  |  beat 18  you    on E  met
+-------------------------------------+
beat      1  2  3  4  5  6  7  8  9 10 11 12 13 14 15 16 17 18
you @     r  r  r  u! d! d! l  l  l  l  u  l  l! u  r  r  r  l
  mark             A                 C                       E
shadow &                 r  r  r  u  d  d  l  l! l! l! u  l  l
  mark                            B              D           E
Waiting for the shadow (5 beats late): up, right, right, right, left

Beat 4: furniture stopped you going up.
Beat 4: you hit mark A.
Beat 5: the edge stopped you going down.
Beat 6: the edge stopped you going down.
Beat 9: your shadow hit mark B.
Beat 10: you hit mark C.
Beat 13: furniture stopped you going left.
Beat 13: light stopped your shadow going left.
Beat 14: light stopped your shadow going left.
Beat 14: your shadow hit mark D.
Beat 15: light stopped your shadow going left.
Beat 18: your shadow hit mark E.
Beat 18: you hit mark E.
Left unplayed: 2 moves.

You bow. Five beats later, to the loudest applause of the night, so does it.
That's the end of the play, but the company will improvise for as long as
you care to stay.
For an encore in which the lights change, type act 2.
Curtain! Every cue was met. Type next for the next scene.
> u
Left unplayed: 1 move.
Curtain! Every cue was met. Type next for the next scene.
> z

+-------------------------------------+  beat  4  you    on A  met
| ###  .   .  :::  .  :::  .   .  ### |  beat  9  shadow on B  met
|  .   .  ###  .   .   .  ###  B   .  |  beat 10  you    on C  met
| :::  .   .   .   E  @.&  .   .  ::: |  beat 14  shadow on D  met
|  .  ###  .  :::  .  :::  D  ###  .  |  beat 18  shadow on E  in 1
|  .   .   .   C   .   .   .   A   .  |  beat 18  you    on E  in 1
+-------------------------------------+
beat      1  2  3  4  5  6  7  8  9 10 11 12 13 14 15 16 17 18
you @     r  r  r  u! d! d! l  l  l  l  u  l  l! u  r  r  r  _
  mark             A                 C                       E
shadow &                 r  r  r  u  d  d  l  l! l! l! u  l (l)
  mark                            B              D           E
Waiting for the shadow (5 beats late): left, up, right, right, right

Rewound 1 beat.
Your move for beat 18? The curtain will fall before the shadow copies it.
> l

+-------------------------------------+  beat  4  you    on A  met
| ###  .   .  :::  .  :::  .   .  ### |  beat  9  shadow on B  met
|  .   .  ###  .   .   .  ###  B   .  |  beat 10  you    on C  met
| :::  .   .   .  @E&  .   .   .  ::: |  beat 14  shadow on D  met
|  .  ###  .  :::  .  :::  D  ###  .  |  beat 18  shadow on E  met
|  .   .   .   C   .   .   .   A   .  |  beat 18  you    on E  met
+-------------------------------------+
beat      1  2  3  4  5  6  7  8  9 10 11 12 13 14 15 16 17 18
you @     r  r  r  u! d! d! l  l  l  l  u  l  l! u  r  r  r  l
  mark             A                 C                       E
shadow &                 r  r  r  u  d  d  l  l! l! l! u  l  l
  mark                            B              D           E
Waiting for the shadow (5 beats late): up, right, right, right, left

Beat 18: your shadow hit mark E.
Beat 18: you hit mark E.

You bow. Five beats later, to the loudest applause of the night, so does it.
That's the end of the play, but the company will improvise for as long as
you care to stay.
For an encore in which the lights change, type act 2.
Curtain! Every cue was met. Type next for the next scene.
> next

== Scene 9: The Duchess's Long Goodbye ==
Improvised. Another cast has just met every one of these cues, so you can too.

+-----------------------------+  beat  3  you    on A  in 3
| :::  .   .   .   .   .   .  |  beat  6  shadow on B  in 6
|  .   .   .   .  ::: ###  .  |  beat 11  shadow on C  in 11
| ###  &  ### ###  .   .  ::: |  beat 11  you    on D  in 11
|  .   C   .   D   .  :::  .  |
|  @  :::  A  #B#  .   .   .  |
+-----------------------------+
beat      1  2  3  4  5  6  7  8  9 10 11
you @     _  _  _  _  _  _  _  _  _  _  _
  mark          A                       D
shadow &        _  _  _  _  _  _  _  _  _
  mark                   B              C
Waiting for the shadow (2 beats late): nothing

Your move for beat 1? The shadow will copy it on beat 3.
> answer
From the top of the scene, the first cast played: rrddluuldrr
