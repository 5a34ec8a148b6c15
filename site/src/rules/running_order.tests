import ./fixtures { at, show_of, track }

fn written(show: Show) -> List<Text> {
  lines(show).map(line => {
    what = match line.content {
      :song(play) => "{play.track.title}"
      :announcement(fixed) => "{fixed.name}"
      :open => "open"
    }

    "{times.to_the_second(line.start)} {what} {times.length_text(line.seconds())}"
  })
}

test "an empty show is open time around the news" {
  expect written(show_of([]))
    == ["21:00:00 open 1:00:00", "22:00:00 News 3:00", "22:03:00 open 57:00"]
}

test "a single open second has its own line" {
  show = show_of([("21:00", track("A", "Ann", seconds: 3599)), ("22:03", track("B", "Bo"))])
  expect written(show) == [
    "21:00:00 A 59:59",
    "21:59:59 open 0:01",
    "22:00:00 News 3:00",
    "22:03:00 B 3:00",
    "22:06:00 open 54:00",
  ]
  expect totals(show) == Totals { music: 3779, announcements: 180, open: 3241 }
}

test "only the part of an earlier song that's in this show is counted" {
  show = show_of([("20:30", track("A", "Ann")), ("20:58", track("B", "Bo"))])
  expect written(show)[0] == "21:00:00 B 1:00"
  expect totals(show).music == 60
}
