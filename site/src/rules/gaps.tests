import ./fixtures { at, listing, show_of, track }
import ./limits { Limit, Limits, usual_limits }
import ./requests { Request }
import ./swaps
import ./tracks { Track }

// Drops “X” for a request of 2:00 that starts at `start`. Returns the songs and what became of the
// gap.
fn swapped(
  start: Str,
  songs: [(Str, Track)],
  limits: Limits = usual_limits,
  can_move_queue: Bool = true,
) -> (List<Text>, Gap) {
  request = Request { track: track("R", "Ray", seconds: 120), can_move_queue }
  question = Question { request, show: show_of(songs), limits, now: at("21:00") }
  dropped = question.show.plays.first_where(play => play.track.title.written == "X")
    else panic("there's no song to drop")
  rest = swaps.without(question, dropped)
  (show, gap) = close(rest, dropped, Place { start: at(start), show: rest.try_at(at(start)) })
  (listing(show), gap)
}

fn song(title: Str) -> Track { track(title, title) }

test "songs that are back to back start sooner, as far as open time, the news or the request" {
  songs = [("21:51", song("X")), ("21:54", song("A")), ("21:57", song("B")), ("22:03", song("C"))]
  expect swapped("21:51", songs)
    == (["21:51:00 R", "21:53:00 A", "21:56:00 B", "22:03:00 C"], :closed(2, 60))
  expect swapped("21:57", songs)
    == (["21:51:00 A", "21:57:00 R", "22:03:00 B", "22:06:00 C"], :closed(1, 180))
  expect swapped("21:10", [("21:10", song("X")), ("21:13", song("A")), ("21:16:01", song("B"))])
    == (["21:10:00 R", "21:12:00 A", "21:16:01 B"], :closed(1, 60))
}

test "no song starts sooner than the dropped one was due" {
  expect swapped("21:05", [("21:10", song("X")), ("21:13", song("A"))])
    == (["21:05:00 R", "21:10:00 A"], :closed(1, 180))
}

test "nothing closes up unless a song with open time before it was due as the dropped one ended" {
  expect swapped("21:10", [("21:10", song("X")), ("21:13:01", song("A"))])
    == (["21:10:00 R", "21:13:01 A"], :nothing_to_close)

  // The request fills the gap to the second, pushes that song, or takes its place.
  songs = [("21:54", song("X")), ("21:57", song("A"))]
  expect swapped("21:55", songs) == (["21:55:00 R", "21:57:00 A"], :nothing_to_close)
  expect swapped("21:56", songs) == (["21:56:00 R", "22:03:00 A"], :nothing_to_close)
  expect swapped("21:57", songs) == (["21:57:00 R", "22:03:00 A"], :nothing_to_close)
}

test "a locked queue stays still" {
  expect swapped("21:10", [("21:10", song("X")), ("21:13", song("A"))], can_move_queue: false)
    == (["21:10:00 R", "21:13:00 A"], :nothing_to_close)
}

fn once_in(minutes: limits.Minutes) -> Limits {
  Limits { ..usual_limits, artist: Limit { plays: 1, minutes } }
}

test "the whole gap stays open if any song would then be too soon after its artist" {
  songs = [
    ("21:01", track("A", "Ann")),
    ("21:10", song("X")),
    ("21:13", song("B")),
    ("21:16", track("C", "Ann")),
  ]
  expect swapped("21:10", songs, once_in(14)).1 == :closed(2, 60)
  (listed, gap) = swapped("21:10", songs, once_in(15))
  expect listed == ["21:01:00 A", "21:10:00 R", "21:13:00 B", "21:16:00 C"]
  expect gap is :left_open(play) and play.track.title.written == "C"

  // A song that was over the limit already is no further over.
  expect swapped("21:10", songs, once_in(16)).1 == :closed(2, 60)
}

test "the gap stays open if a song would then be too soon after the request" {
  songs = [("21:10", song("X")), ("21:13", track("A", "Ray"))]
  expect swapped("21:10", songs, once_in(3)).1 is :left_open(_)
}

test "the gap stays open if an explicit song would then start in the clean hours" {
  hours = limits.CleanHours { from: at("06:00"), until: at("21:13") }
  songs = [("21:10", song("X")), ("21:13", track("A", "Al", is_explicit: true))]
  expect swapped("21:10", songs, Limits { ..usual_limits, clean_hours: hours }).1 is :left_open(_)
}
