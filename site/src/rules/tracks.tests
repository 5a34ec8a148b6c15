import ./fixtures { track }

test "a collaboration counts toward every credited artist" {
  duet = track("Tide", "Ann+Bo+Cy", album: "Shore", is_explicit: true)
  expect duet.subjects() == [
    :song("tide", "ann"), :song("tide", "bo"), :song("tide", "cy"), :artist("ann"), :artist("bo"),
    :artist("cy"), :album("shore"), :explicit,
  ]
  expect duet.counts_toward(:artist("cy")) and not duet.counts_toward(:artist("di"))
  expect duet.credit() == "Ann, Bo & Cy"
}

test "a clean single counts toward no album, and isn't explicit" {
  expect track("Tide", "Ann").subjects() == [:song("tide", "ann"), :artist("ann")]
}

test "a remix is the same song, and someone else's song of that name isn't" {
  song = Subject.song("tide", "ann")
  expect track("TIDE", "Ann+Bo", seconds: 400).counts_toward(song)
  expect not track("Tide", "Bo").counts_toward(song)
}

test "a track is saved with its names as they were written" {
  duet = track("Tide", "Ánn+The Bo", album: "Shore")
  expect json.encode(duet).contains(`"artists":["Ánn","The Bo"]`)
  expect json.try_decode<Track>(json.encode(duet)) == duet
}
