import ./fixtures { ask, listing, track }

fn offer_for(question: Question) -> List<Swap> {
  offer(question, question.earliest(question.now)?.start else question.show.end)
}

fn told(question: Question) -> List<Text> {
  offer_for(question)
    .map(it => "{it.dropped.track.title} {times.to_the_second(it.place.start)} {it.moved}")
}

test "a swap closes up the dropped song's time, and can be for a song that's far from it" {
  question = ask(track("R", "Ann"), "21:10", [
    ("21:10", track("A", "Al")),
    ("21:13", track("B", "Bo")),
    ("21:40", track("C", "Ann")),
    ("21:43", track("D", "Di")),
  ])
  expect told(question) == ["C 21:13:00 1"]
  expect listing(offer_for(question)[0].place.show)
    == ["21:10:00 A", "21:13:00 R", "21:16:00 B", "21:40:00 D"]
}

test "a song can be dropped until the second that it starts" {
  songs = [("21:10", track("A", "Ann"))]
  expect told(ask(track("R", "Ann"), "21:09:59", songs)) == ["A 21:09:59 0"]
  expect told(ask(track("R", "Ann"), "21:10", songs)).is_empty()
}

test "a kept song isn't dropped, and the show's first can be" {
  expect told(ask(track("R", "Ann"), "20:50", [("20:57", track("A", "Ann"))])).is_empty()
  expect told(ask(track("R", "Ann"), "20:50", [("21:00", track("A", "Ann"))])) == ["A 21:00:00 0"]
}

test "the request's own song isn't dropped, and another artist's of that title can be" {
  request = track("Tide", "Ann+Bo")
  expect told(ask(request, "21:05", [("21:10", track("Tide (Live)", "Cy+Bo"))])).is_empty()
  expect told(ask(request, "22:56", [("22:57", track("Tide", "Cy"))])) == ["Tide 22:56:00 0"]
}
