import ./fixtures { at, listing, show_of, track }

// Each song's id is its position.
fn evening() -> Show {
  show_of([
    ("21:45", track("A", "Ann")),
    ("21:48", track("B", "Bo", seconds: 120)),
    ("21:50", track("C", "Cy", seconds: 240)),
    ("21:55", track("D", "Di")),
    ("22:03", Track { ..track("E", "Ed", seconds: 100), id: 7 }),
    ("22:56", track("F", "Flo")),
  ])
}

fn after(change: Edit, now: Str = "21:46") -> Text {
  listing(edited(evening(), at(now), change)).join(", ")
}

test "closing up moves only the songs that run back to back" {
  show = edited(evening(), at("21:40"), :remove(0))
  expect listing(edited(show, at("21:44"), :close_up(1)))[..3]
    == ["21:44:00 B", "21:46:00 C", "21:55:00 D"]
  expect after(:close_up(3)).contains("21:54:00 D, 22:03:00 E")
  expect after(:close_up(4)).contains("22:03:00 E")
}

test "a hold is taken up by the next open time" {
  expect after(:hold(30)).starts_with("21:45:00 A, 21:48:30 B, 21:50:30 C, 21:55:00 D")
  expect after(:hold(61), now: "22:30") fails Refusal.overruns
}

test "a song that moves leaves no gap, and can cross the news if it fits" {
  expect after(:move(1, :after(2))).starts_with("21:45:00 A, 21:48:00 C, 21:52:00 B, 21:55:00 D")
  expect after(:move(4, :after(3))).contains("21:55:00 D, 21:58:00 E, 22:56:00 F")
  expect after(:move(5, :after(3))).ends_with("21:55:00 D, 22:03:00 F, 22:06:00 E")
  expect after(:move(1, :before(0))) fails Refusal.not_queued
  expect after(:move(0, :after(1))) fails Refusal.not_queued
}

test "a corrected length applies only to a song that's still queued" {
  longer = Track { ..track("E2", "Ed", seconds: 200), id: 7 }
  expect edited(evening(), at("22:02"), :correct(longer)).plays[4].track == longer
  expect edited(evening(), at("22:03"), :correct(longer)).plays[4].track
    == Track { ..longer, seconds: 100 }
}

test "a logged song has to fit between what has aired, and may push the queue" {
  song = track("L", "Lu")
  expect after(:log(song, at("21:42"))).starts_with("21:42:00 L, 21:45:00 A")
  expect after(:log(song, at("21:42:01"))) fails Refusal.overlaps
  expect after(:log(song, at("21:47"))) fails Refusal.not_yet
  expect after(:log(song, at("21:58")), now: "22:30") fails Refusal.overlaps
  expect after(:log(song, at("21:43")), now: "21:44").starts_with("21:43:00 L, 21:46:00 A")
}

type Id = Int where 0 <= it <= 6
type Minute = Int where 40 <= it <= 70
type Step = close_up(Id) | hold(times.Length) | before(Id, Id) | after(Id, Id)

test "no rearranging loses a song, or changes one that has started" (
  steps: [Step],
  minute: Minute,
) {
  now = at("21:00") + minute * 60
  var show = evening()
  for step in steps {
    change: Edit = match step {
      :close_up(id) => :close_up(id)
      :hold(seconds) => :hold(seconds)
      :before(id, other) => :move(id, :before(other))
      :after(id, other) => :move(id, :after(other))
    }

    changed = edited(show, now, change) catch _ { continue }
    started = show.started_between(0, now)
    expect changed.plays.starts_with(started)
    expect changed.plays[started.size..].all(play => play.start >= now)
    expect changed.plays.map(play => play.id).sorted() == [0, 1, 2, 3, 4, 5]
    show = changed
  }
}
