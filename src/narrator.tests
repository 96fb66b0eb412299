import ./helpers { corridor, rehearsed }

test "a quiet beat has no events" { expect events(rehearsed(corridor(), "r")).is_empty() }

test "a block says what was in the way" {
  expect events(rehearsed(corridor(), "d")) == ["Beat 1: furniture stopped you going down."]
  expect events(rehearsed(corridor(), "rrr")) == [
    "Beat 3: the edge stopped you going right.",
    "Beat 3: light stopped your shadow going right.",
    "Beat 3: your shadow hit mark B.",
  ]
}

test "a missed cue holds the show" {
  rehearsal = rehearsed(corridor(), "r.")
  expect events(rehearsal) == ["Beat 2: you MISSED mark A."]
  expect standing(rehearsal) == "Hold! Type rewind, rewind N, restart or hint."
}

test "the player is told when the shadow will copy the next move" {
  expect standing(rehearsed(corridor(), "rr"))
    == "Your move for beat 3? The shadow will copy it on beat 4."
  expect standing(rehearsed(corridor(), "rrl"))
    == "Your move for beat 4? The curtain will fall before the shadow copies it."
}
