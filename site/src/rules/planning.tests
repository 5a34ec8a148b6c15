import ./fixtures { at, show_of, track }

fn fixed_times(format: Format, start: Str) -> List<Text> {
  new_show(format, at(start), []).announcements
    .map(fixed => "{times.to_the_minute(fixed.start)} {fixed.name}")
}

const weather = Spot { name: "Weather", minutes_past: 20, seconds: 60 }

test "a show has the news on each of its hours, past midnight too, and not on the hour it ends" {
  expect fixed_times(Format {}, "23:00") == ["23:00 News", "00:00 News"]
  expect fixed_times(Format { spots: [weather] }, "22:30")
    == ["23:00 News", "23:20 Weather", "00:00 News", "00:20 Weather"]
}

type MinuteOfDay = Int where 0 <= it < 1440

test "no hour of any show is without its news" (format: Format, minutes: MinuteOfDay) {
  start = day + minutes * minute
  show = new_show(format, start, []) catch _ { return }
  expect show.announcements.filter(fixed => fixed.is_news).map(fixed => Int(fixed.start))
    == List.filled_by(72, i => i * hour).filter(top => show.start <= top < show.end)
}

type Brief = Int where 1 <= it <= 20
type HalfHours = Int where 1 <= it <= 12

// The claims say nothing of a show that's refused, so this goes through one a minute at a time.
test "a show is refused only if two announcements would meet, or it would cut one in two" (
  news: Brief,
  spots: [(MinutesPast, Brief)],
  minutes: MinuteOfDay,
  half_hours: HalfHours,
) {
  format = Format {
    seconds: half_hours * 1800,
    news_seconds: news * 60,
    spots: spots.map(((past, length)) => Spot {
      name: "Spot",
      minutes_past: past,
      seconds: length * 60,
    }),
  }

  (first, last) = (minutes, minutes + half_hours * 30)
  var is_possible = true
  for now in first..=last {
    on_air = (spots + [(0, news)]).filter(((past, length)) => (now - past).floor_mod(60) < length)
    is_halfway = on_air.any(((past, _)) => past != now % 60)
    if (now < last and on_air.size > 1) or (is_halfway and (now == first or now == last)) {
      is_possible = false
    }
  }

  if is_possible {
    expect new_show(format, day + minutes * 60, []) succeeds
  } else {
    expect new_show(format, day + minutes * 60, []) fails _
  }
}

test "a show can't begin or end during an announcement, or have two at once" {
  expect fixed_times(Format {}, "21:02") fails Problem.cuts_in
  expect fixed_times(Format { seconds: 1860 }, "21:30") fails Problem.cuts_in
  expect fixed_times(
    Format { spots: [Spot { ..weather, minutes_past: 2 }] },
    "21:00",
  ) fails Problem.spots_overlap
}

test "a start time means the show that's on now, or else the next one" {
  expect start_for(at("23:00"), 2 * hour, day + at("00:59:59")) == at("23:00")
  expect start_for(at("23:00"), 2 * hour, day + at("01:00")) == day + at("23:00")
}

test "what has aired is carried over and never moved, and what the new show replaces isn't" {
  old_show = show_of([("22:03", track("A", "Ann")), ("22:50", track("B", "Bo"))])
  aired = carried_over(old_show, at("22:30"), 0, at("22:00"))
  expect new_show(Format {}, at("23:00"), aired).plays == old_show.plays[..1]
  expect new_show(Format { news_seconds: 240 }, at("22:00"), aired) fails Problem.clashes_with_log
  expect carried_over(old_show, at("22:30"), -hour, at("21:30")).map(play => play.start)
    == [at("21:03")]
}

test "a queued song is kept if it ends on the new show's first second, and not one later" {
  old_show = show_of([("22:50", track("B", "Bo"))])
  expect carried_over(old_show, at("22:30"), 0, at("22:53"))
    == [Play { ..old_show.plays[0], own_announcements: old_show.announcements }]
  expect carried_over(old_show, at("22:30"), 0, at("22:52:59")).is_empty()
}

test "a queued song is kept by the new show's clock, if the clocks have changed" {
  old_show = show_of([("22:50", track("B", "Bo"))])
  expect carried_over(old_show, at("22:30"), hour, at("23:00")).is_empty()
  expect carried_over(old_show, at("22:30"), -hour, at("22:00")).map(play => play.start)
    == [at("21:50")]
}
