import ./fixtures { at, listing, show_of, track }

test "a song may end on the very second that the news starts" {
  expect listing(show_of([("21:57", track("A", "Ann"))])) == ["21:57:00 A"]
}

test "a song that's a second too long waits for the news to end, and pushes the next" {
  show = show_of([("21:57", track("A", "Ann", seconds: 181)), ("22:03", track("B", "Bo"))])
  expect listing(show) == ["22:03:00 A", "22:06:01 B"]
  expect show.announcements[0].start == at("22:00")
}

test "open time takes up a push, so later songs stay where they are" {
  show = show_of([
    ("21:10", track("A", "Ann")),
    ("21:10", track("B", "Bo")),
    ("21:20", track("C", "Cy")),
  ])
  expect listing(show) == ["21:10:00 A", "21:13:00 B", "21:20:00 C"]
}

test "a song may end with the show, and not a second later" {
  show = show_of([("22:57", track("A", "Ann"))])
  late = Play { ..show.plays[0], start: at("22:57:01") }
  expect show.with_plays([late]) fails Overrun { .. }
}

test "the next free moment waits for whatever is on air" {
  show = show_of([("21:10", track("A", "Ann"))])
  expect show.next_free(at("20:30")) == at("21:00")
  expect show.next_free(at("21:09:59")) == at("21:09:59")
  expect show.next_free(at("21:10")) == at("21:13")
  expect show.next_free(at("22:01")) == at("22:03")
  expect show.queue(at("21:09:59")).size == 1 and show.queue(at("21:10")).is_empty()
}

test "a saved show whose song runs into the news isn't read" {
  saved = json.encode(show_of([("21:57", track("A", "Ann", seconds: 179))]))
  expect json.try_decode<Show>(saved.replace("179", "180")) is not none
  expect json.try_decode<Show>(saved.replace("179", "181")) is none
}

test "a saved show whose plays share an id, or have the next one, isn't read" {
  saved = json.encode(show_of([("21:10", track("A", "Ann")), ("21:20", track("B", "Bo"))]))
  expect json.try_decode<Show>(saved) is not none
  expect json.try_decode<Show>(saved.replace(`"id":1`, `"id":0`)) is none
  expect json.try_decode<Show>(saved.replace(`"next_id":2`, `"next_id":1`)) is none
}
