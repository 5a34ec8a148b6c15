// The page at the largest size that it should meet: a six-hour show that's nearly empty, after a
// whole day of songs, with a library of 3,000 tracks.
import json
import test_tabs { css, open_blank_tab, wait }
import ./rules/fixtures { track }
import ./rules/limits { Limit, Limits, usual_limits }
import ./rules/planning { Format }
import ./rules/slots { Play }
import ./rules/times { day, hour }
import ./rules/tracks { Track }
import ./steps { answer, ask }

with test_tabs

fn numbered(number: Int) -> Track {
  Track {
    ..track("Song {number.zero_pad(4)}", "Artist {number}+Guest {number}", album: "Album {number}"),
    id: number,
  }
}

test "the answer keeps up with a running clock when a limit rules out hours of open time" {
  set_time_limit(120s)

  start = 2 * day
  aired =
    List.filled_by(400, i => Play { id: i, track: numbered(i), start: start - (400 - i) * 200 })
  show = planning.new_show(Format { seconds: 6 * hour }, start, aired)
    .with_plays(aired + [Play { id: 400, track: numbered(400), start: start + 5 * hour + 600 }])
  tracks = List.filled_by(3000, i => numbered(i))

  tab = open_blank_tab()
  tab.store(:local, "library", "\{\"tracks\":{json.encode(tracks)},\"next_id\":3000}")
  tab.store(:local, "limits", json.encode(Limits {
    ..usual_limits,
    song: Limit { plays: 1, minutes: 1440 },
  }))

  tab.store(:local, "session", "\{\"show\":{json.encode(show)},\"clock\":\{\"paused\":{start}}}")
  tab.visit("/")
  ask(tab, "song 0399")
  tab.click("Run the clock")
  wait(20s)
  expect tab.texts(css(".clock")) == ["00:00:20"]
  expect answer(tab)[0] == "Pass it on"

  // This one is ruled out by looking forward.
  ask(tab, "song 0400")
  wait(20s)
  expect tab.texts(css(".reasons b"))[0] == "Puts “Song 0400” in breach"
}
