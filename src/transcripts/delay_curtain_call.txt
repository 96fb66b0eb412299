> scene 8

== Scene 8: Curtain Call ==
All is forgiven. Tour the house, and take the last bow together, center stage.

+-------------------------------------+  beat  4  you    on A  in 4
| ###  .   .  :::  .  :::  .   .  ### |  beat  9  shadow on B  in 9
|  .   .  ###  .   .   .  ###  B   .  |  beat 10  you    on C  in 10
| :::  .   .   .   E&  .   .   .  ::: |  beat 14  shadow on D  in 14
|  .  ###  .  :::  .  :::  D  ###  .  |  beat 18  shadow on E  in 18
|  .   .   .   C   @   .   .   A   .  |  beat 18  you    on E  in 18
+-------------------------------------+
beat      1  2  3  4  5  6  7  8  9 10 11 12 13 14 15 16 17 18
you @     _  _  _  _  _  _  _  _  _  _  _  _  _  _  _  _  _  _
  mark             A                 C                       E
shadow &                 _  _  _  _  _  _  _  _  _  _  _  _  _
  mark                            B              D           E
Waiting for the shadow (5 beats late): nothing

Your move for beat 1? The shadow will copy it on beat 6.
> delay 1

== Scene 8: Curtain Call ==
Rehearsing with another delay. Type delay 5 to go back to the scene's own.

+-------------------------------------+  beat  4  you    on A  in 4
| ###  .   .  :::  .  :::  .   .  ### |  beat  5  shadow on B  in 5
|  .   .  ###  .   .   .  ###  B   .  |  beat 10  you    on C  in 10
| :::  .   .   .   E&  .   .   .  ::: |  beat 10  shadow on D  in 10
|  .  ###  .  :::  .  :::  D  ###  .  |  beat 14  shadow on E  in 14
|  .   .   .   C   @   .   .   A   .  |  beat 18  you    on E  in 18
+-------------------------------------+
beat      1  2  3  4  5  6  7  8  9 10 11 12 13 14 15 16 17 18
you @     _  _  _  _  _  _  _  _  _  _  _  _  _  _  _  _  _  _
  mark             A                 C                       E
shadow &     _  _  _  _  _  _  _  _  _  _  _  _  _  _  _  _  _
  mark                B              D           E
Waiting for the shadow (1 beat late): nothing

Your move for beat 1? The shadow will copy it on beat 2.
> rrruddllllullurrrl

+-------------------------------------+  beat  4  you    on A  met
| ###  .   .  :::  .  :::  .   .  ### |  beat  5  shadow on B  met
|  .   .  ###  .   .   .  ###  B&  .  |  beat 10  you    on C  met
| :::  .   .   .  @E   .   .   .  ::: |  beat 10  shadow on D  met
|  .  ###  .  :::  .  :::  D  ###  .  |  beat 14  shadow on E  met
|  .   .   .   C   .   .   .   A   .  |  beat 18  you    on E  met
+-------------------------------------+
beat      1  2  3  4  5  6  7  8  9 10 11 12 13 14 15 16 17 18
you @     r  r  r  u! d! d! l  l  l  l  u  l  l! u  r  r  r  l
  mark             A                 C                       E
shadow &     r  r  r  u  d  d  l  l! l! l! u  l  l  u  r  r  r
  mark                B              D           E
Waiting for the shadow (1 beat late): left

Beat 4: furniture stopped you going up.
Beat 4: you hit mark A.
Beat 5: the edge stopped you going down.
Beat 5: your shadow hit mark B.
Beat 6: the edge stopped you going down.
Beat 9: light stopped your shadow going left.
Beat 10: light stopped your shadow going left.
Beat 10: you hit mark C.
Beat 10: your shadow hit mark D.
Beat 11: light stopped your shadow going left.
Beat 13: furniture stopped you going left.
Beat 14: your shadow hit mark E.
Beat 18: you hit mark E.
Curtain! Every cue was met. Type next for the next scene.
