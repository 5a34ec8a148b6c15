import ./fixtures { ask, at, listing, one_an_hour, track }
import ./limits { CleanHours }

fn start_for(question: Question) -> Text {
  times.to_the_second((question.earliest(question.now) else return "nowhere").start)
}

test "a request goes on when the song on air ends, and the queue moves by its length" {
  question = ask(track("R", "Ray", seconds: 201), "21:10", [
    ("21:10", track("A", "Ann")), ("21:13", track("B", "Bo")),
  ])
  place = question.earliest(question.now) else panic("there's room")
  expect listing(place.show) == ["21:10:00 A", "21:13:00 R", "21:16:21 B"]
}

test "looking back, it waits to the second for a guest artist's play to leave the window" {
  question = ask(track("R", "Ray+Bo"), "21:30", [("21:10:07", track("A", "Ann+Bo"))])
  expect question.try_at(at("22:10:06")) fails Obstacle.breaks(:limit(:artist("bo")))
  expect start_for(question) == "22:10:07"
}

test "looking forward, it doesn't use up a queued song's allowance" {
  question = ask(track("R", "Ann"), "21:00", [("21:40", track("A", "Ann"))])
  expect question.try_at(at("21:00")) fails Obstacle.endangers(_, :limit(:artist("ann")))
  expect start_for(question) == "22:40:00"
}

test "it doesn't push an unrelated song over the news and into another's window" {
  question = ask(track("R", "Ray"), "21:50", [
    ("21:49", track("On air", "Bo", seconds: 480)),
    ("21:57", track("A", "Ann")),
    ("22:57", track("B", "Ann")),
  ])
  expect question.try_at(at("21:57")) fails Obstacle.endangers(_, :limit(:artist("ann")))
  expect start_for(question) == "22:03:00"
}

test "a song that's already in breach doesn't block a request, unless it would be worse off" {
  songs = [("21:10", track("A", "Ann")), ("21:20", track("B", "Ann"))]
  expect start_for(ask(track("R", "Ray"), "21:05", songs)) == "21:05:00"
  expect start_for(ask(track("R", "Ann"), "21:05", songs)) == "22:20:00"
}

test "it never runs into the news" {
  expect start_for(ask(track("R", "Ray"), "21:57:00", [])) == "21:57:00"
  expect start_for(ask(track("R", "Ray"), "21:57:01", [])) == "22:03:00"
}

test "a locked queue only offers open time that's long enough" {
  songs = [
    ("21:10", track("A", "Ann")), ("21:15:59", track("B", "Bo")), ("21:21:59", track("C", "Cy")),
  ]
  expect start_for(ask(track("R", "Ray"), "21:11", songs, can_move_queue: false)) == "21:18:59"
  expect start_for(ask(track("R", "Ray"), "21:11", songs)) == "21:13:00"
}

test "it doesn't push the last song off the end of the show" {
  question = ask(track("R", "Ray"), "22:52", [
    ("22:51", track("A", "Ann", seconds: 240)),
    ("22:55", track("B", "Bo")),
  ])
  expect question.try_at(at("22:55")) fails Obstacle.pushes_off(_)
  expect start_for(question) == "nowhere"
}

test "explicit lyrics wait for the clean hours to end" {
  expect start_for(ask(track("R", "Ray", is_explicit: true), "21:10", [])) == "22:03:00"
}

test "nothing goes in before the show starts or after it ends" {
  expect start_for(ask(track("R", "Ray"), "20:00", [])) == "21:00:00"
  expect start_for(ask(track("R", "Ray"), "23:30", [])) == "nowhere"
}

test "it doesn't push an explicit song that's in the clean hours further into them" {
  question = ask(track("R", "Ray"), "22:25", [
    ("22:24:40", track("On air", "Bo")),
    ("22:27:40", track("A", "Ann", is_explicit: true)),
  ])
  for (from, until, start) in [("22:30", "06:00", "22:30:40"), ("06:00", "22:40", "22:27:40")] {
    hours = CleanHours { from: at(from), until: at(until) }
    limits = Limits { ..one_an_hour, clean_hours: hours }
    expect start_for(Question { ..question, limits }) == start
  }
}
