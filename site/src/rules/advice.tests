import ./fixtures { at, show_of, track }
import ./limits { usual_limits }
import ./requests { Request }
import ./tracks { Track }

fn ask(song: Track, now: Str) -> Question {
  show = show_of([
    ("21:05", track("A", "Ann")),
    ("21:50", track("B", "Bo")),
    ("21:53", track("C", "Ann")),
    ("21:56", track("D", "Di")),
    ("22:03", track("E", "Ed")),
    ("22:20", track("F", "Flo")),
  ])
  Question { request: Request { track: song }, show, limits: usual_limits, now: at(now) }
}

fn place_for(question: Question) -> Place { verdict(question).place() else panic("it's passed on") }

test "now is when the song on air ends, or this second if nothing is on air" {
  expect verdict(ask(track("R", "Ray"), "21:51")) is :play_now(Place { start: 78_780, .. })
  expect verdict(ask(track("R", "Ray"), "21:20")) is :play_now(Place { start: 76_800, .. })
}

test "it isn't now if the news comes first, or if the show hasn't begun" {
  expect verdict(ask(track("R", "Ray"), "21:58")) is :play_later(_)
  expect verdict(ask(track("R", "Ray"), "22:01")) is :play_later(_)
  expect verdict(ask(track("R", "Ray"), "20:58")) is :play_later(_)
}

test "a song that has already aired is passed on" {
  expect verdict(ask(track("A", "Ann"), "21:51")) is :pass_on
}

test "each place that's ruled out is listed under its reason" {
  question = ask(track("R", "Ann"), "21:51")
  place = place_for(question)
  expect place.start == at("22:06")
  expect reasons(attempts(question, place.start)) == [
    Reason {
      obstacle: :endangers(question.show.plays[2], :limit(:artist("ann"))),
      starts: [at("21:53")],
    },
    Reason { obstacle: :breaks(:limit(:artist("ann"))), starts: [at("21:56"), at("22:03")] },
    Reason { obstacle: :runs_into(question.show.announcements[0]), starts: [at("21:59")] },
  ]
  expect cue(place, question.now) == Cue { after: :song(question.show.plays[4]), wait: 0 }
}

test "only the songs that move are listed as moving" {
  question = ask(track("R", "Ray"), "21:51")
  moved = shifts(question, place_for(question))
  expect moved.map(
    it => ("{it.play.track.title}", it.play.start - it.from, it.crosses_announcement)
  ) == [("C", 180, false), ("D", 420, true), ("E", 180, false)]
}

test "a song is coming up until it starts, under any note or any of its artists" {
  expect already_coming(ask(track("B (Live)", "Ray+Bo"), "21:49:59"))?.start == at("21:50")
  expect already_coming(ask(track("B", "Bo"), "21:50")) is none
  expect already_coming(ask(each(track("B", "Ann"), track("R", "Bo")), "21:40")) is none
}
