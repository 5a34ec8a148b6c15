import random
import ./fixtures { at, show_of, track }
import ./limits { CleanHours, Limit, Limits, usual_limits }
import ./requests { Request }
import ./tracks { Track }

fn ask(song: Track, now: Str) -> Question {
  show = show_of([
    ("21:05", track("A", "Ann")),
    ("21:50", track("B", "Bo")),
    ("21:53", track("C", "Ann")),
    ("21:56", track("D", "Di")),
    ("22:03", track("E", "Ed")),
    ("22:20", track("F", "Flo")),
  ])
  Question { request: Request { track: song }, show, limits: usual_limits, now: at(now) }
}

fn place_for(question: Question) -> Place { verdict(question).place() else panic("it's passed on") }

test "now is when the song on air ends, or this second if nothing is on air" {
  expect verdict(ask(track("R", "Ray"), "21:51")) is :play_now(Place { start: 78_780, .. })
  expect verdict(ask(track("R", "Ray"), "21:20")) is :play_now(Place { start: 76_800, .. })
}

test "it isn't now if the news comes first, or if the show hasn't begun" {
  expect verdict(ask(track("R", "Ray"), "21:58")) is :play_later(_)
  expect verdict(ask(track("R", "Ray"), "22:01")) is :play_later(_)
  expect verdict(ask(track("R", "Ray"), "20:58")) is :play_later(_)
}

test "a song that has already aired is passed on" {
  expect verdict(ask(track("A", "Ann"), "21:51")) is :pass_on
}

test "each place that's ruled out is listed under its reason" {
  question = ask(track("R", "Ann"), "21:51")
  place = place_for(question)
  expect place.start == at("22:06")
  expect reasons(attempts(question, place.start)) == [
    Reason {
      obstacle: :endangers(question.show.plays[2], :limit(:artist("ann"))),
      starts: [at("21:53")],
    },
    Reason { obstacle: :breaks(:limit(:artist("ann"))), starts: [at("21:56"), at("22:03")] },
    Reason { obstacle: :runs_into(question.show.announcements[0]), starts: [at("21:59")] },
  ]
  expect cue(place, question.now) == Cue { after: :song(question.show.plays[4]), wait: 0 }
}

test "only the songs that move are listed as moving" {
  question = ask(track("R", "Ray"), "21:51")
  moved = shifts(question, place_for(question))
  expect moved.map(
    it => ("{it.play.track.title}", it.play.start - it.from, it.crosses_announcement)
  ) == [("C", 180, false), ("D", 420, true), ("E", 180, false)]
}

test "a song is coming up until it starts, under any note or any of its artists" {
  expect already_coming(ask(track("B (Live)", "Ray+Bo"), "21:49:59"))?.start == at("21:50")
  expect already_coming(ask(track("B", "Bo"), "21:50")) is none
  expect already_coming(ask(each(track("B", "Ann"), track("R", "Bo")), "21:40")) is none
}

// The places that don't work, with a full try at each start.
fn plain_attempts(question: Question, until: Time) -> List<Attempt> {
  var found = List<Attempt>(), previous = Obstacle.occupied
  for line in running_order.lines(question.show) {
    var start: Int = max(question.now, line.start)
    while start < min(line.end, until) {
      obstacle = obstacle_at(question, start)
      if is_worth_telling(obstacle, previous) { found.push(Attempt { start, obstacle }) }
      previous = obstacle
      if line.content is not :open { break }
      start = question.next_chance(start, obstacle)
    }

    if line.content is not :open { previous = :occupied }
  }

  found
}

fn drawn_track(edit dice: random.Rng) -> Track {
  track(
    "Song {dice.below(12)}",
    "Artist {dice.below(8)}",
    seconds: 60 + dice.below(400),
    album: "Album {dice.below(8)}",
    is_explicit: dice.below(3) == 0,
  )
}

fn drawn_limit(edit dice: random.Rng) -> Limit {
  Limit { plays: 1 + dice.below(2), minutes: 1 + dice.below(40) }
}

test "passing over the seconds that look alike loses no reason" (seed: u64) {
  set_time_limit(120s)

  var dice = random.new(seed), show = show_of([])
  for id in 0..30 {
    start = (show.plays.last()?.end() else at("20:50")) + max(0, dice.below(300) - 100)
    play = Play { id, track: drawn_track(edit dice), start }
    show = show.with_plays(show.plays + [play]) catch _ { break }
  }

  question = Question {
    request: Request { track: drawn_track(edit dice), can_move_queue: dice.below(4) > 0 },
    show,
    limits: Limits {
      song: drawn_limit(edit dice),
      artist: drawn_limit(edit dice),
      album: drawn_limit(edit dice),
      explicit: drawn_limit(edit dice),
      clean_hours: CleanHours {
        from: at("21:00") + dice.below(7200),
        until: at("21:00") + dice.below(7200),
      },
    },
    now: at("21:00") + dice.below(7200),
  }

  until = verdict(question).place()?.start else show.end
  expect attempts(question, until) == plain_attempts(question, until)
}
