> act 2

== Act 2, Scene 1: Wait for the Blackout ==
Lamp 1 lights the squares marked 1, on the beats shown in its row.
What counts is whether it's lit when your shadow gets there.

+-----------------------------+  beat  5  you    on A  in 5
|  .   .   .   1   .   .   B  |  beat  7  shadow on A  in 7
|  .  @.&  .   1   .   A   .  |  beat  7  you    on B  in 7
|  .   .   .   1   .   .   .  |
+-----------------------------+
beat      1  2  3  4  5  6  7
you @     _  _  _  _  _  _  _
  mark                A     B
shadow &        _  _  _  _  _
  mark                      A
lamp 1         ::::::
Waiting for the shadow (2 beats late): nothing

Your move for beat 1? The shadow will copy it on beat 3.
> scene 4

== Act 2, Scene 4: A Dramatic Pause ==
Two curtains of light take turns, and there's nothing here to lean on.
Sometimes the finest acting is to do nothing at all.

+-----------------------------------------+  beat  5  you    on A  in 5
|  .   .   .   1   .   2   .   .   .   .  |  beat  6  shadow on B  in 6
|  .   .   .   1   .   2   .   D   .   .  |  beat 11  shadow on C  in 11
|  .  @.&  .   1   B   2   .   .   .   .  |  beat 11  you    on D  in 11
|  .   .   .   1   A   2   C   .   .   .  |
|  .   .   .   1   .   2   .   .   .   .  |
+-----------------------------------------+
beat      1  2  3  4  5  6  7  8  9 10 11
you @     _  _  _  _  _  _  _  _  _  _  _
  mark                A                 D
shadow &        _  _  _  _  _  _  _  _  _
  mark                   B              C
lamp 1         ::::::               ::::::
lamp 2                     :::::::::
Waiting for the shadow (2 beats late): nothing

Your move for beat 1? The shadow will copy it on beat 3.
> delay 6

== Act 2, Scene 4: A Dramatic Pause ==
Rehearsing with another delay. Type delay 2 to go back to the scene's own.

+-----------------------------------------+  beat  5  you    on A  in 5
|  .   .   .   1   .   2   .   .   .   .  |  beat 10  shadow on B  in 10
|  .   .   .   1   .   2   .   C   .   .  |  beat 11  you    on C  in 11
|  .  @.&  .   1   B   2   .   .   .   .  |  beat 15  shadow on D  in 15
|  .   .   .   1   A   2   D   .   .   .  |
|  .   .   .   1   .   2   .   .   .   .  |
+-----------------------------------------+
beat      1  2  3  4  5  6  7  8  9 10 11 12 13 14 15
you @     _  _  _  _  _  _  _  _  _  _  _  _  _  _  _
  mark                A                 C
shadow &                    _  _  _  _  _  _  _  _  _
  mark                               B              D
lamp 1                     ::::::               ::::::
lamp 2                                 :::::::::
Waiting for the shadow (6 beats late): nothing

Your move for beat 1? The shadow will copy it on beat 7.
> answer
From the top of the scene, the first cast played: r.rrdr.rruu....
> scene 13

== Act 2, Scene 13: The Burglar's Long Goodbye ==
Improvised. Another cast has just met every one of these cues, so you can too.

+-----------------------------+  beat  4  you    on A  in 4
|  .   C  ###  .   A   D   .  |  beat  6  shadow on B  in 6
|  .   2   .   .   .  ###  @  |  beat 10  shadow on C  in 10
|  1   2   .   .  :::  .   .  |  beat 10  you    on D  in 10
| :::  B&  .   .   .   .  ### |
| ::: ###  .   .  ::: ::: ### |
+-----------------------------+
beat      1  2  3  4  5  6  7  8  9 10
you @     _  _  _  _  _  _  _  _  _  _
  mark             A                 D
shadow &           _  _  _  _  _  _  _
  mark                   B           C
lamp 1                  ::::::::::::
lamp 2         ::::::
Waiting for the shadow (3 beats late): nothing

Your move for beat 1? The shadow will copy it on beat 4.
> delay 5

== Act 2, Scene 13: The Burglar's Long Goodbye ==
Rehearsing with another delay. Type delay 3 to go back to the scene's own.

+-----------------------------+  beat  4  you    on A  in 4
|  .   D  ###  .   A   C   .  |  beat  8  shadow on B  in 8
|  .   2   .   .   .  ###  @  |  beat 10  you    on C  in 10
|  1   2   .   .  :::  .   .  |  beat 12  shadow on D  in 12
| :::  B&  .   .   .   .  ### |
| ::: ###  .   .  ::: ::: ### |
+-----------------------------+
beat      1  2  3  4  5  6  7  8  9 10 11 12
you @     _  _  _  _  _  _  _  _  _  _  _  _
  mark             A                 C
shadow &                 _  _  _  _  _  _  _
  mark                         B           D
lamp 1                        ::::::::::::
lamp 2               ::::::
Waiting for the shadow (5 beats late): nothing

Your move for beat 1? The shadow will copy it on beat 6.
