import ../rules/limits { usual_limits }

test "the sample's songs fit at the times that it gives them, and keep every limit" {
  plays = show(library()).plays
  expect plays.map(play => play.start) == schedule.map(((start, _)) => at(start))
  expect plays.all(play => usual_limits.broken_by(play, plays) is none)
}
