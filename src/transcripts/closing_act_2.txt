> act 2

== Act 2, Scene 1: Wait for the Blackout ==
Lamp 1 lights the squares marked 1, on the beats shown in its row.
What counts is whether it's lit when your shadow gets there.

+-----------------------------+  beat  5  you    on A  in 5
|  .   .   .   1   .   .   B  |  beat  7  shadow on A  in 7
|  .  @.&  .   1   .   A   .  |  beat  7  you    on B  in 7
|  .   .   .   1   .   .   .  |
+-----------------------------+
beat      1  2  3  4  5  6  7
you @     _  _  _  _  _  _  _
  mark                A     B
shadow &        _  _  _  _  _
  mark                      A
lamp 1         ::::::
Waiting for the shadow (2 beats late): nothing

Your move for beat 1? The shadow will copy it on beat 3.
> scene 6

== Act 2, Scene 6: Your Name in Lights ==
Three lamps chase each other around the marquee. Thread your shadow through
a gap, let the lights fence it in, and join it for the last bow.

+-------------------------------------+  beat  6  you    on A  in 6
|  .  ###  .   .   .   .   .  ###  .  |  beat 10  shadow on B  in 10
|  .   B   1   2   3   1   2   .   .  |  beat 11  you    on C  in 11
|  &   .   3   .   D   .   3   .   @  |  beat 16  shadow on D  in 16
|  .   .   2   1   3   2   1   A   C  |  beat 16  you    on D  in 16
|  .  :::  .   .   .   .   .  :::  .  |
+-------------------------------------+
beat      1  2  3  4  5  6  7  8  9 10 11 12 13 14 15 16
you @     _  _  _  _  _  _  _  _  _  _  _  _  _  _  _  _
  mark                   A              C              D
shadow &              _  _  _  _  _  _  _  _  _  _  _  _
  mark                               B                 D
lamp 1               ::::::            ::::::
lamp 2   ::::::            ::::::            ::::::
lamp 3         ::::::            ::::::            ::::::
Waiting for the shadow (4 beats late): nothing

Your move for beat 1? The shadow will copy it on beat 5.
> delay 1

== Act 2, Scene 6: Your Name in Lights ==
Rehearsing with another delay. Type delay 4 to go back to the scene's own.

+-------------------------------------+  beat  6  you    on A  in 6
|  .  ###  .   .   .   .   .  ###  .  |  beat  7  shadow on B  in 7
|  .   B   1   2   3   1   2   .   .  |  beat 11  you    on C  in 11
|  &   .   3   .   D   .   3   .   @  |  beat 13  shadow on D  in 13
|  .   .   2   1   3   2   1   A   C  |  beat 16  you    on D  in 16
|  .  :::  .   .   .   .   .  :::  .  |
+-------------------------------------+
beat      1  2  3  4  5  6  7  8  9 10 11 12 13 14 15 16
you @     _  _  _  _  _  _  _  _  _  _  _  _  _  _  _  _
  mark                   A              C              D
shadow &     _  _  _  _  _  _  _  _  _  _  _  _  _  _  _
  mark                      B                 D
lamp 1      ::::::            ::::::
lamp 2            ::::::            ::::::
lamp 3   :::            ::::::            ::::::
Waiting for the shadow (1 beat late): nothing

Your move for beat 1? The shadow will copy it on beat 2.
> rrdudldrrurullll

+-------------------------------------+  beat  6  you    on A  met
|  .  ###  .   .   .   .   .  ###  .  |  beat  7  shadow on B  met
|  .   B   1   2   3   1   2   .   .  |  beat 11  you    on C  met
|  .   &   3   .  @D   .   3   .   .  |  beat 13  shadow on D  met
|  .   .   2   1   3   2   1   A   C  |  beat 16  you    on D  met
|  .  :::  .   .   .   .   .  :::  .  |
+-------------------------------------+
beat      1  2  3  4  5  6  7  8  9 10 11 12 13 14 15 16
you @     r! r! d  u  d  l  d  r  r! u  r! u  l  l  l  l
  mark                   A              C              D
shadow &     r  r  d! u  d! l  d  r  r  u! r  u! l  l  l
  mark                      B                 D
lamp 1      ::::::            ::::::
lamp 2            ::::::            ::::::
lamp 3   :::            ::::::            ::::::
Waiting for the shadow (1 beat late): left

Beat 1: the edge stopped you going right.
Beat 2: the edge stopped you going right.
Beat 4: lamp 2 stopped your shadow going down.
Beat 6: lamp 3 stopped your shadow going down.
Beat 6: you hit mark A.
Beat 7: your shadow hit mark B.
Beat 9: the edge stopped you going right.
Beat 11: the edge stopped you going right.
Beat 11: lamp 2 stopped your shadow going up.
Beat 11: you hit mark C.
Beat 13: lamp 3 stopped your shadow going up.
Beat 13: your shadow hit mark D.
Beat 16: you hit mark D.
Curtain! Every cue was met. Type next for the next scene.
> delay 4

== Act 2, Scene 6: Your Name in Lights ==
Three lamps chase each other around the marquee. Thread your shadow through
a gap, let the lights fence it in, and join it for the last bow.

+-------------------------------------+  beat  6  you    on A  in 6
|  .  ###  .   .   .   .   .  ###  .  |  beat 10  shadow on B  in 10
|  .   B   1   2   3   1   2   .   .  |  beat 11  you    on C  in 11
|  &   .   3   .   D   .   3   .   @  |  beat 16  shadow on D  in 16
|  .   .   2   1   3   2   1   A   C  |  beat 16  you    on D  in 16
|  .  :::  .   .   .   .   .  :::  .  |
+-------------------------------------+
beat      1  2  3  4  5  6  7  8  9 10 11 12 13 14 15 16
you @     _  _  _  _  _  _  _  _  _  _  _  _  _  _  _  _
  mark                   A              C              D
shadow &              _  _  _  _  _  _  _  _  _  _  _  _
  mark                               B                 D
lamp 1               ::::::            ::::::
lamp 2   ::::::            ::::::            ::::::
lamp 3         ::::::            ::::::            ::::::
Waiting for the shadow (4 beats late): nothing

Your move for beat 1? The shadow will copy it on beat 5.
> rrdudldrrurullll

+-------------------------------------+  beat  6  you    on A  met
|  .  ###  .   .   .   .   .  ###  .  |  beat 10  shadow on B  met
|  .   B   1   2  :3:  1   2   .   .  |  beat 11  you    on C  met
|  .   .  :3:  .  @D&  .  :3:  .   .  |  beat 16  shadow on D  met
|  .   .   2   1  :3:  2   1   A   C  |  beat 16  you    on D  met
|  .  :::  .   .   .   .   .  :::  .  |
+-------------------------------------+
beat      1  2  3  4  5  6  7  8  9 10 11 12 13 14 15 16
you @     r! r! d  u  d  l  d  r  r! u  r! u  l  l  l  l
  mark                   A              C              D
shadow &              r  r  d! u  d! l  d  r  r  u! r  u!
  mark                               B                 D
lamp 1               ::::::            ::::::
lamp 2   ::::::            ::::::            ::::::
lamp 3         ::::::            ::::::            ::::::
Waiting for the shadow (4 beats late): left, left, left, left

Beat 1: the edge stopped you going right.
Beat 2: the edge stopped you going right.
Beat 6: you hit mark A.
Beat 7: lamp 2 stopped your shadow going down.
Beat 9: the edge stopped you going right.
Beat 9: lamp 3 stopped your shadow going down.
Beat 10: your shadow hit mark B.
Beat 11: the edge stopped you going right.
Beat 11: you hit mark C.
Beat 14: lamp 2 stopped your shadow going up.
Beat 16: lamp 3 stopped your shadow going up.
Beat 16: your shadow hit mark D.
Beat 16: you hit mark D.

One by one the lamps go out, and in the dark your shadow takes your hand.
That's the end of the second act. The company will improvise under the lamps
for as long as you care to stay.
Curtain! Every cue was met. Type next for the next scene.
> next

== Act 2, Scene 7: The Widow's Long Goodbye ==
Improvised. Another cast has just met every one of these cues, so you can too.

+-----------------------------+  beat  5  you    on A  in 5
| ::: ###  .   .   .   .  ::: |  beat  8  shadow on B  in 8
| :::  .  ###  .   .  ###  .  |  beat 10  shadow on C  in 10
| ### ###  .   .   .   .  :D: |  beat 10  you    on D  in 10
|  .   .   &   .   .   1  :A: |
|  .   .   2   2   B   @   C  |
+-----------------------------+
beat      1  2  3  4  5  6  7  8  9 10
you @     _  _  _  _  _  _  _  _  _  _
  mark                A              D
shadow &           _  _  _  _  _  _  _
  mark                         B     C
lamp 1                           ::::::
lamp 2               ::::::
Waiting for the shadow (3 beats late): nothing

Your move for beat 1? The shadow will copy it on beat 4.
> answer
From the top of the scene, the first cast played: ddurrrrudu
