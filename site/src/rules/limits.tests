import ./fixtures { at, show_of, track }
import ./shows { Show }

// The rule that the show's last song breaks.
fn last_breaks(show: Show, limits: Limits = usual_limits) -> Rule? {
  limits.broken_by(show.plays[show.plays.size - 1], show.plays)
}

test "a window rolls across the hour, and lets go on the exact second" {
  earlier = [("21:30", track("A", "Ann")), ("21:50", track("B", "Bo+Ann"))]
  expect last_breaks(show_of(earlier + [("22:29:59", track("C", "Ann"))])) == :limit(:artist("ann"))
  expect last_breaks(show_of(earlier + [("22:30:00", track("C", "Ann"))])) is none
}

test "an album counts whoever is on it" {
  show = show_of([
    ("21:00", track("A", "Ann", album: "Sampler")),
    ("21:50", track("B", "Bo", album: "sampler")),
    ("22:50", track("C", "Cy", album: "Sampler")),
  ])
  expect last_breaks(show) == :limit(:album("sampler"))
}

test "a limit of none refuses the first play" {
  show = show_of([("22:30", track("A", "Ann", is_explicit: true))])
  expect last_breaks(show) is none
  none_at_all = Limits { ..usual_limits, explicit: Limit { plays: 0, minutes: 30 } }
  expect last_breaks(show, limits: none_at_all) == :limit(:explicit)
}

fn is_indecent_at(start: Int, from: Str, until: Str) -> Bool {
  limits = Limits { ..usual_limits, clean_hours: CleanHours { from: at(from), until: at(until) } }
  limits.is_indecent(Play { id: 0, track: track("A", "Ann", is_explicit: true), start })
}

test "not one second of an explicit song may be in the clean hours" {
  expect is_indecent_at(at("21:59:59"), "06:00", "22:00")
  expect not is_indecent_at(at("22:00"), "06:00", "22:00")
  expect not is_indecent_at(day + at("05:57"), "06:00", "22:00")
  expect is_indecent_at(day + at("05:57:01"), "06:00", "22:00")
}

test "clean hours can run over midnight, or last all day" {
  expect is_indecent_at(at("01:00"), "23:00", "02:00")
  expect not is_indecent_at(at("12:00"), "23:00", "02:00")
  expect is_indecent_at(at("03:00"), "06:00", "06:00")
}
