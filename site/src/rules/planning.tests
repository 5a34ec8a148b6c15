import ./fixtures { at, show_of, track }

fn fixed_times(format: Format, start: Str) -> List<Text> {
  new_show(format, at(start), []).announcements
    .map(fixed => "{times.to_the_minute(fixed.start)} {fixed.name}")
}

const weather = Spot { name: "Weather", minutes_past: 20, seconds: 60 }

test "a show has the news on each of its hours, past midnight too, and not on the hour it ends" {
  expect fixed_times(Format {}, "23:00") == ["23:00 News", "00:00 News"]
  expect fixed_times(Format { spots: [weather] }, "22:30")
    == ["23:00 News", "23:20 Weather", "00:00 News", "00:20 Weather"]
}

type MinuteOfDay = Int where 0 <= it < 1440

test "no hour of any show is without its news" (format: Format, minutes: MinuteOfDay) {
  start = day + minutes * minute
  show = new_show(format, start, []) catch _ { return }
  expect show.announcements.filter(fixed => fixed.is_news).map(fixed => Int(fixed.start))
    == List.filled_by(72, i => i * hour).filter(top => show.start <= top < show.end)
}

test "a show can't begin or end during an announcement, or have two at once" {
  expect fixed_times(Format {}, "21:02") fails Problem.cuts_in
  expect fixed_times(Format { seconds: 1860 }, "21:30") fails Problem.cuts_in
  expect fixed_times(
    Format { spots: [Spot { ..weather, minutes_past: 2 }] },
    "21:00",
  ) fails Problem.spots_overlap
}

test "a start time means the show that's on now, or else the next one" {
  expect start_for(at("23:00"), 2 * hour, day + at("00:59:59")) == at("23:00")
  expect start_for(at("23:00"), 2 * hour, day + at("01:00")) == day + at("23:00")
}

test "what has aired is carried over and never moved, and what was only queued isn't" {
  old_show = show_of([("22:03", track("A", "Ann")), ("22:50", track("B", "Bo"))])
  aired = carried_over(old_show, at("22:30"), 0)
  expect new_show(Format {}, at("23:00"), aired).plays == old_show.plays[..1]
  expect new_show(Format { news_seconds: 240 }, at("22:00"), aired) fails Problem.clashes_with_log
  expect carried_over(old_show, at("22:30"), -hour).map(play => play.start) == [at("21:03")]
}
