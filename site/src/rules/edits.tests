import random
import ./fixtures { at, listing, show_of, track }

// Each song's id is its position.
fn evening() -> Show {
  show_of([
    ("21:45", track("A", "Ann")),
    ("21:48", track("B", "Bo", seconds: 120)),
    ("21:50", track("C", "Cy", seconds: 240)),
    ("21:55", track("D", "Di")),
    ("22:03", Track { ..track("E", "Ed", seconds: 100), id: 7 }),
    ("22:56", track("F", "Flo")),
  ])
}

fn after(change: Edit, now: Str = "21:46") -> Text {
  listing(edited(evening(), at(now), change)).join(", ")
}

test "closing up moves only the songs that run back to back" {
  show = edited(evening(), at("21:40"), :remove(0))
  expect listing(edited(show, at("21:44"), :close_up(1)))[..3]
    == ["21:44:00 B", "21:46:00 C", "21:55:00 D"]
  expect after(:close_up(3)).contains("21:54:00 D, 22:03:00 E")
  expect after(:close_up(4)).contains("22:03:00 E")
}

test "one second of open time is enough to end a run" {
  show = show_of([("21:10", track("A", "Ann")), ("21:13:01", track("B", "Bo"))])
  expect listing(edited(show, at("21:05"), :close_up(0))) == ["21:05:00 A", "21:13:01 B"]
}

test "a hold is taken up by the next open time" {
  expect after(:hold(30)).starts_with("21:45:00 A, 21:48:30 B, 21:50:30 C, 21:55:00 D")
  expect after(:hold(61), now: "22:30") fails Refusal.overruns
}

test "a song that moves leaves no gap, and can cross the news if it fits" {
  expect after(:move(1, :after(2))).starts_with("21:45:00 A, 21:48:00 C, 21:52:00 B, 21:55:00 D")
  expect after(:move(4, :after(3))).contains("21:55:00 D, 21:58:00 E, 22:56:00 F")
  expect after(:move(5, :after(3))).ends_with("21:55:00 D, 22:03:00 F, 22:06:00 E")
  expect after(:move(1, :before(0))) fails Refusal.not_queued
  expect after(:move(0, :after(1))) fails Refusal.not_queued
}

test "a corrected length applies only to a song that's still queued" {
  longer = Track { ..track("E2", "Ed", seconds: 200), id: 7 }
  change = Edit.correct(Correction { was: evening().plays[4].track, track: longer })
  expect edited(evening(), at("22:02"), change).plays[4].track == longer
  expect edited(evening(), at("22:03"), change).plays[4].track == Track { ..longer, seconds: 100 }
}

test "a correction reaches the same version under another id, and no other version or artist" {
  played = track("Tide", "Ann")
  show = show_of([
    ("21:10", played),
    ("21:20", Track { ..played, id: 1, version: "Live" }),
    ("21:30", Track { ..track("Tide", "Bo"), id: 2 }),
  ])
  correction = Correction {
    was: Track { ..track("TIDE", "Ann"), id: 9 },
    track: Track { ..track("Tides", "Ann+Cy"), id: 9 },
  }

  expect edited(show, at("21:15"), :correct(correction)).plays.map(play => play.track.credit())
    == ["Ann & Cy", "Ann", "Bo"]
}

test "a logged song has to fit between what has aired, and may push the queue" {
  song = track("L", "Lu")
  expect after(:log(song, at("21:42"))).starts_with("21:42:00 L, 21:45:00 A")
  expect after(:log(song, at("21:42:01"))) fails Refusal.overlaps
  expect after(:log(song, at("21:47"))) fails Refusal.not_yet
  expect after(:log(song, at("21:58")), now: "22:30") fails Refusal.overlaps
  expect after(:log(song, at("21:43")), now: "21:44").starts_with("21:43:00 L, 21:46:00 A")
}

// The first three were kept from the last show.
fn set_up_early() -> Show {
  show_of([
    ("20:45", track("A", "Ann")),
    ("20:48", track("B", "Bo", seconds: 120)),
    ("20:56", track("C", "Cy", seconds: 240)),
    ("21:00", track("D", "Di")),
    ("21:03", track("E", "Ed", seconds: 100)),
    ("21:10", track("F", "Flo")),
  ])
}

fn early(change: Edit) -> Text {
  listing(edited(set_up_early(), at("20:44"), change)).join(", ")
}

test "a kept song can be removed, but isn't held, dragged or closed up" {
  expect early(:remove(0)).starts_with("20:48:00 B, 20:56:00 C")
  expect early(:hold(15)).starts_with("20:45:00 A, 20:48:00 B, 20:56:00 C, 21:00:15 D")
  expect early(
    each(Edit.move(0, :after(3)), Edit.move(3, :before(2)), Edit.close_up(2))
  ) fails Refusal.not_queued
}

test "a kept song can be pushed by a longer one, but not into the show" {
  plays = set_up_early().plays
  (first, last) = (plays[0].track, plays[2].track)
  expect early(:correct(Correction { was: first, track: Track { ..first, seconds: 540 } }))
    .starts_with("20:45:00 A, 20:54:00 B, 20:56:00 C")
  expect early(:correct(Correction {
    was: last,
    track: Track { ..last, seconds: 241 },
  })) fails Refusal.kept_overruns

  expect early(:log(track("L", "Lu", seconds: 421), at("20:44"))) fails Refusal.kept_overruns
}

type Id = Int where 0 <= it <= 6
type Minute = Int where 40 <= it <= 70
type Step = close_up(Id) | hold(times.Length) | before(Id, Id) | after(Id, Id)

test "no rearranging loses a song, or changes one that has started" (
  steps: [Step],
  minute: Minute,
) {
  now = at("21:00") + minute * 60
  var show = evening()
  for step in steps {
    change: Edit = match step {
      :close_up(id) => :close_up(id)
      :hold(seconds) => :hold(seconds)
      :before(id, other) => :move(id, :before(other))
      :after(id, other) => :move(id, :after(other))
    }

    changed = edited(show, now, change) catch _ { continue }
    started = show.started_between(0, now)
    expect changed.plays.starts_with(started)
    expect changed.plays[started.size..].all(play => play.start >= now)
    expect changed.plays.map(play => play.id).sorted() == [0, 1, 2, 3, 4, 5]
    show = changed
  }
}

// The claims say what an edit may do. This plain model says just where each song lands, and which
// edits are refused. It shares none of the code.
fn ending(play: Play) -> Int { play.start + play.track.seconds }

fn meets_news(play: Play) -> Bool { play.start < at("22:03") and ending(play) > at("22:00") }

fn waiting(plays: [Play], now: Time, id: Int) -> Int fails Refusal {
  for i, play in plays {
    if play.id == id and play.start > now and play.start >= at("21:00") { return i }
  }

  fail Refusal.not_queued
}

// Takes seconds off the song at `first`, and off each that follows it with no gap.
fn sooner(plays: [Play], first: Int, seconds: Int) -> List<Play> {
  List.filled_by(plays.size, i => {
    is_in_run = i >= first and every k in first..i { ending(plays[k]) == plays[k + 1].start }
    Play { ..plays[i], start: plays[i].start - if is_in_run { seconds } else { 0 } }
  })
}

fn plainly_wanted(show: Show, now: Time, change: Edit) -> List<Play> fails Refusal {
  var plays = copy show.plays
  match change {
    :remove(id) => plays.retain(play => play.id != id)
    :close_up(id) => {
      i = waiting(plays, now, id)
      ends = plays.map(play => ending(play)) + [now, at("21:00"), at("22:03")]
      free = ends.filter(end => end <= plays[i].start).max() else panic("now is sooner")
      plays = sooner(plays, i, plays[i].start - free)
    }
    :hold(seconds) => {
      i = plays.count(play => play.start <= now or play.start < at("21:00"))
      if i == plays.size { fail Refusal.not_queued }
      plays[i].start += seconds
    }
    :move(id, to) => {
      from = waiting(plays, now, id)
      play = plays.remove(from)
      if from < plays.size and plays[from].start == ending(play) {
        plays = sooner(plays, from, play.track.seconds)
      }

      match to {
        :before(other) => {
          i = waiting(plays, now, other)
          plays.insert(i, Play { ..play, start: plays[i].start })
        }
        :after(other) => {
          i = waiting(plays, now, other)
          plays.insert(i + 1, Play { ..play, start: ending(plays[i]) })
        }
      }
    }
    :protect(id, is_protected) => {
      i = waiting(plays, now, id)
      plays[i].protection = is_protected
    }
    :correct(Correction { was, track: song }) => for edit play in plays {
      took = play.track.seconds
      if play.track.title == was.title { play.track = copy song }
      if play.start <= now { play.track.seconds = took }
    }
    :log(song, start) => {
      play = Play { id: show.next_id, track: song, start }
      if start > now { fail Refusal.not_yet }
      if meets_news(play)
          or plays.any(it => it.start <= now and start < ending(it) and it.start < ending(play)) {
        fail Refusal.overlaps
      }

      plays = (plays + [play]).sorted_by(it => it.start)
    }
  }

  plays
}

fn plainly_edited(show: Show, now: Time, change: Edit) -> List<Play> fails Refusal {
  var plays = plainly_wanted(show, now, change), free = 0
  for edit play in plays {
    play.start = max(play.start, free)
    if meets_news(play) { play.start = at("22:03") }
    free = ending(play)
  }

  if free > at("23:00") { fail Refusal.overruns }
  for play in plays {
    for fixed in play.own_announcements {
      if play.start < fixed.start + fixed.seconds and fixed.start < ending(play) {
        fail Refusal.kept_runs_into(fixed)
      }
    }
  }

  kept = show.plays.filter(play => now < play.start < at("21:00")).map(play => play.id)
  if plays.any(play => kept.has(play.id) and ending(play) > at("21:00")) {
    fail Refusal.kept_overruns
  }

  plays
}

// Whole minutes make ties likely, and a second either way tries each side of those.
fn near_a_minute(edit dice: random.Rng, minutes: Int) -> Int {
  60 * (1 + dice.below(minutes)) + [0, 0, 0, 1, -1][dice.below(5)]
}

fn drawn_edit(edit dice: random.Rng, show: Show, now: Time) -> Edit {
  (id, other) = (dice.below(9), dice.below(9))
  seconds = near_a_minute(edit dice, 6)
  song = Track { ..track("New {id}", "Ann+Guest {other}", seconds: seconds), id: 7 * dice.below(2) }
  match dice.below(10) {
    0 => :remove(id)
    1 => :close_up(id)
    2 => :hold(seconds)
    3 => :move(id, :before(other))
    4 => :move(id, :after(other))
    5 => :correct(Correction {
      was: Track { ..(show.plays.get(other)?.track else track("Unplayed", "Ann")), id: song.id },
      track: song,
    })
    6 | 7 => :protect(id, dice.below(3) > 0)
    else => :log(song, now + 180 - near_a_minute(edit dice, 15))
  }
}

fn expect_agreement(take first: Show, from: Str, seed: u64) {
  var dice = random.new(seed), show = first
  var now: Time = at(from) + 60 * dice.below(30)
  for _ in 0..20 {
    if dice.below(3) == 0 { now += near_a_minute(edit dice, 8) }
    change = drawn_edit(edit dice, show, now)
    expected = plainly_edited(show, now, change) catch refusal {
      expect edited(show, now, change) fails refusal
      continue
    }

    show = edited(show, now, change)
    expect show.plays == expected
    expect Set.of(show.plays.map(play => play.id)).size == show.plays.size
  }
}

test "every kind of edit agrees with a plain model, as the clock runs on" (seed: u64) {
  expect_agreement(evening(), "21:35", seed)
}

test "every kind of edit agrees with a plain model, in a show that has kept songs" (seed: u64) {
  expect_agreement(set_up_early(), "20:25", seed)
}

test "every kind of edit agrees with a plain model, if the kept songs' show had weather" (
  seed: u64,
) {
  weather = Announcement { name: "Weather", start: at("20:53"), seconds: 60 }
  var plays = copy set_up_early().plays
  for edit play in plays[..3] { play.own_announcements = [weather] }
  expect_agreement(set_up_early().with_plays(plays), "20:25", seed)
}
