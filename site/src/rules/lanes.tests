import ./fixtures { at, show_of, track }
import ./limits { Limit, usual_limits }

fn evening() -> Range { Range { from: at("21:00"), until: at("23:00") } }

type Minute = Int where 0 <= it < 120
type Few = Int where 0 <= it <= 3

test "a time is closed just when one more play would overfill a window" (
  minutes: [Minute],
  tried: Minute,
  allowed: Few,
) {
  song = track("A", "Ann", seconds: 1)
  starts = minutes.sorted().map(it => at("21:00") + it * 60)
  limits = Limits { ..usual_limits, artist: Limit { plays: allowed, minutes: 20 } }
  plays = starts.map(start => Play { id: 0, track: song, start })
  time = at("21:00") + tried * 60

  var overfills = false
  for back in 0..20 {
    from = time - back * 60
    if starts.count(start => from <= start < from + 1200) + 1 > allowed { overfills = true }
  }

  expect lane(:artist("ann"), song, plays, limits, evening()).is_closed_at(time) == overfills
}

test "the explicit lane has the clean hours, and a lane with nothing in it is left out" {
  song = track("R", "Ray", album: "Shore", is_explicit: true)
  found = for_track(song, show_of([]).plays, usual_limits, evening())
  expect found.map(it => it.subject) == [:artist("ray"), :explicit]
  expect found[1].closed == [Closed { from: at("21:00"), until: at("22:00"), cause: :clean_hours }]
}
