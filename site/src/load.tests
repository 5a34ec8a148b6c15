// The page at the largest size that it should meet: a six-hour show that's nearly empty, after a
// whole day of songs, with a library of 3,000 tracks.
import json
import test_tabs { BrowserTab, css, open_blank_tab, wait }
import ./rules/fixtures { track }
import ./rules/limits { Limit, Limits, usual_limits }
import ./rules/planning { Format }
import ./rules/slots { Play }
import ./rules/times { day, hour }
import ./rules/tracks { Track }
import ./steps { answer, ask }
import ./rules/libraries

with test_tabs

fn numbered(number: Int) -> Track {
  Track {
    ..track("Song {number.zero_pad(4)}", "Artist {number}+Guest {number}", album: "Album {number}"),
    id: number,
  }
}

test "the answer keeps up with a running clock when a limit rules out hours of open time" {
  set_time_limit(120s)

  start = 2 * day
  aired =
    List.filled_by(400, i => Play { id: i, track: numbered(i), start: start - (400 - i) * 200 })
  show = planning.new_show(Format { seconds: 6 * hour }, start, aired)
    .with_plays(aired + [Play { id: 400, track: numbered(400), start: start + 5 * hour + 600 }])
  tracks = List.filled_by(3000, i => numbered(i))

  tab = open_blank_tab()
  tab.store(:local, "library", "\{\"tracks\":{json.encode(tracks)},\"next_id\":3000}")
  tab.store(:local, "limits", json.encode(Limits {
    ..usual_limits,
    song: Limit { plays: 1, minutes: 1440 },
  }))

  tab.store(:local, "session", "\{\"show\":{json.encode(show)},\"clock\":\{\"paused\":{start}}}")
  tab.visit("/")
  ask(tab, "song 0399")
  tab.click("Run the clock")
  wait(20s)
  expect tab.texts(css(".clock")) == ["00:00:20"]
  expect answer(tab)[0] == "Pass it on"

  // This one is ruled out by looking forward.
  ask(tab, "song 0400")
  wait(20s)
  expect tab.texts(css(".reasons b"))[0] == "Puts “Song 0400” in breach"
}

// A six-hour show after a whole day of songs, filled with songs of 3:00 that are `gap` seconds
// apart. The library has those songs, and the requests.
fn open_full(requests: [Track], gap: Int) -> BrowserTab {
  start = 2 * day
  var plays =
    List.filled_by(400, i => Play { id: i, track: numbered(i), start: start - (400 - i) * 200 })
  for top in start..start + 6 * hour by hour {
    for time in top + 180..=top + hour - 180 by 180 + gap {
      plays.push(Play { id: plays.size, track: numbered(plays.size), start: time })
    }
  }

  show = planning.new_show(Format { seconds: 6 * hour }, start, []).with_plays(plays)
  var library = libraries.Library()
  _ = library.add_new(plays.map(play => copy play.track) + requests)

  tab = open_blank_tab()
  tab.store(:local, "library", json.encode(library))
  tab.store(:local, "session", "\{\"show\":{json.encode(show)},\"clock\":\{\"paused\":{start}}}")
  tab.visit("/")
  tab
}

test "the swaps keep up with a running clock in a full show, whether or not there are any" {
  set_time_limit(120s)

  tab = open_full([track("Brief", "Ray", seconds: 164), track("Epic", "Ray", seconds: 209)], 0)
  ask(tab, "brief")
  steps.choose(tab, 2)
  tab.click("Run the clock")
  wait(10s)
  expect tab.texts(css(".clock")) == ["00:00:10"]
  expect steps.offer(tab) == [
    "Song 0400, 00:03:00, 0, 18 by 0:16",
    "Song 0401, 00:03:00, 1, 17 by 0:16",
    "Song 0402, 00:03:00, 2, 16 by 0:16",
  ]

  // This one is queued for 02:39, which rules out every place for three hours after.
  ask(tab, "song 0450")
  wait(10s)
  expect steps.offer(tab)
    == ["Song 0507, 05:39:00, 0", "Song 0508, 05:39:00, 1", "Song 0509, 05:39:00, 2"]

  ask(tab, "epic")
  wait(10s)
  expect tab.is_visible("No swap would help.")
}

test "the reasons keep up too, in a full show that has open time after every song" {
  set_time_limit(120s)

  tab = open_full([], 20)
  ask(tab, "song 0450")
  tab.click("Run the clock")
  wait(20s)
  expect tab.texts(css(".clock")) == ["00:00:20"]
  expect tab.texts(css(".reasons b"))[0] == "Puts “Song 0450” in breach"
}
