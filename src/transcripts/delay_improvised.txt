> act 2

== Act 2, Scene 1: Wait for the Blackout ==
Lamp 1 lights the squares marked 1, on the beats shown in its row.
What counts is whether it's lit when your shadow gets there.

+-----------------------------+  beat  5  you    on A  in 5
|  .   .   .   1   .   .   B  |  beat  7  shadow on A  in 7
|  .  @.&  .   1   .   A   .  |  beat  7  you    on B  in 7
|  .   .   .   1   .   .   .  |
+-----------------------------+
beat      1  2  3  4  5  6  7
you @     _  _  _  _  _  _  _
  mark                A     B
shadow &        _  _  _  _  _
  mark                      A
lamp 1         ::::::
Waiting for the shadow (2 beats late): nothing

Your move for beat 1? The shadow will copy it on beat 3.
> scene 15

== Act 2, Scene 15: The Duchess's Cold Feet ==
Improvised. Another cast has just met every one of these cues, so you can too.

+-----------------------------+  beat  4  you    on A  in 4
|  .   .   .  :::  .   .  ### |  beat  6  shadow on B  in 6
| ###  D  :::  .   .   C  ### |  beat 10  shadow on C  in 10
|  @   .  ::: :::  .   .  ### |  beat 10  you    on D  in 10
|  .   A   .   .  ###  B   2  |
|  .   .  :::  .   1   1   &  |
+-----------------------------+
beat      1  2  3  4  5  6  7  8  9 10
you @     _  _  _  _  _  _  _  _  _  _
  mark             A                 D
shadow &        _  _  _  _  _  _  _  _
  mark                   B           C
lamp 1               ::::::::::::
lamp 2               ::::::::::::
Waiting for the shadow (2 beats late): nothing

Your move for beat 1? The shadow will copy it on beat 3.
> delay 3

== Act 2, Scene 15: The Duchess's Cold Feet ==
Rehearsing with another delay. Type delay 2 to go back to the scene's own.

+-----------------------------+  beat  4  you    on A  in 4
|  .   .   .  :::  .   .  ### |  beat  7  shadow on B  in 7
| ###  C  :::  .   .   D  ### |  beat 10  you    on C  in 10
|  @   .  ::: :::  .   .  ### |  beat 11  shadow on D  in 11
|  .   A   .   .  ###  B   2  |
|  .   .  :::  .   1   1   &  |
+-----------------------------+
beat      1  2  3  4  5  6  7  8  9 10 11
you @     _  _  _  _  _  _  _  _  _  _  _
  mark             A                 C
shadow &           _  _  _  _  _  _  _  _
  mark                      B           D
lamp 1                  ::::::::::::
lamp 2                  ::::::::::::
Waiting for the shadow (3 beats late): nothing

Your move for beat 1? The shadow will copy it on beat 4.
> delay 6

== Act 2, Scene 15: The Duchess's Cold Feet ==
Rehearsing with another delay. Type delay 2 to go back to the scene's own.

+-----------------------------+  beat  4  you    on A  in 4
|  .   .   .  :::  .   .  ### |  beat 10  shadow on B  in 10
| ###  C  :::  .   .   D  ### |  beat 10  you    on C  in 10
|  @   .  ::: :::  .   .  ### |  beat 14  shadow on D  in 14
|  .   A   .   .  ###  B   2  |
|  .   .  :::  .   1   1   &  |
+-----------------------------+
beat      1  2  3  4  5  6  7  8  9 10 11 12 13 14
you @     _  _  _  _  _  _  _  _  _  _  _  _  _  _
  mark             A                 C
shadow &                    _  _  _  _  _  _  _  _
  mark                               B           D
lamp 1                           ::::::::::::
lamp 2                           ::::::::::::
Waiting for the shadow (6 beats late): nothing

Your move for beat 1? The shadow will copy it on beat 7.
> answer
From the top of the scene, the first cast played: ludruurlll....
> ludruurlll....

+-----------------------------+  beat  4  you    on A  met
|  .   .   .  :::  .   .  ### |  beat 10  shadow on B  met
| ### @C  :::  .   .   D& ### |  beat 10  you    on C  met
|  .   .  ::: :::  .   .  ### |  beat 14  shadow on D  met
|  .   A   .   .  ###  B   2  |
|  .   .  :::  .   1   1   .  |
+-----------------------------+
beat      1  2  3  4  5  6  7  8  9 10 11 12 13 14
you @     l! u! d  r  u  u  r  l  l! l! .  .  .  .
  mark             A                 C
shadow &                    l  u  d! r! u  u  r  l
  mark                               B           D
lamp 1                           ::::::::::::
lamp 2                           ::::::::::::
Waiting for the shadow (6 beats late): left, left, pause, pause, pause, pause

Beat 1: the edge stopped you going left.
Beat 2: furniture stopped you going up.
Beat 4: you hit mark A.
Beat 9: furniture stopped you going left.
Beat 9: lamp 1 stopped your shadow going down.
Beat 10: furniture stopped you going left.
Beat 10: lamp 2 stopped your shadow going right.
Beat 10: your shadow hit mark B.
Beat 10: you hit mark C.
Beat 14: your shadow hit mark D.
Curtain! Every cue was met. Type next for the next scene.
> delay 2

== Act 2, Scene 15: The Duchess's Cold Feet ==
Improvised. Another cast has just met every one of these cues, so you can too.

+-----------------------------+  beat  4  you    on A  in 4
|  .   .   .  :::  .   .  ### |  beat  6  shadow on B  in 6
| ###  D  :::  .   .   C  ### |  beat 10  shadow on C  in 10
|  @   .  ::: :::  .   .  ### |  beat 10  you    on D  in 10
|  .   A   .   .  ###  B   2  |
|  .   .  :::  .   1   1   &  |
+-----------------------------+
beat      1  2  3  4  5  6  7  8  9 10
you @     _  _  _  _  _  _  _  _  _  _
  mark             A                 D
shadow &        _  _  _  _  _  _  _  _
  mark                   B           C
lamp 1               ::::::::::::
lamp 2               ::::::::::::
Waiting for the shadow (2 beats late): nothing

Your move for beat 1? The shadow will copy it on beat 3.
