part of limits

// It's enough to check the windows that end as a song starts, since no other holds more.
pub proof fn starts_are_enough(limits: Limits, subject: Subject, plays: [Play]) {
  require slots.plays_are_in_order(plays)
  require every play in plays {
    if play.track.counts_toward(subject) {
      limits.tally(plays, subject, play.start) <= limits.on(subject).plays
    }
  }

  claim limits.hold_for(subject, plays)

  prove every time: Int {
    limits.tally(plays, subject, time) <= limits.on(subject).plays
  } by {
    window_is_within_limit(limits, subject, plays, time)
  }
}

proof fn window_is_within_limit(limits: Limits, subject: Subject, plays: [Play], time: Int) {
  require slots.plays_are_in_order(plays)
  require every play in plays {
    if play.track.counts_toward(subject) {
      limits.tally(plays, subject, play.start) <= limits.on(subject).plays
    }
  }

  claim limits.tally(plays, subject, time) <= limits.on(subject).plays

  if plays.find_last_where(play => limits.counts(play, subject, time)) is some(last) {
    prove every play in plays {
      if limits.counts(play, subject, time) { limits.counts(play, subject, plays[last].start) }
    }

    prove limits.tally(plays, subject, time) <= limits.tally(plays, subject, plays[last].start)
  }
}

// Songs that start after a window has ended don't count in it.
pub proof fn later_plays_dont_count(limits: Limits, plays: [Play], count: Size, time: Int) {
  require count <= plays.size, every i in count..plays.size { plays[i].start > time }
  claim every subject: Subject {
    limits.tally(plays, subject, time) == limits.tally(plays[..count], subject, time)
  }
}

proof fn overlap_is_the_count(hours: CleanHours, start: Time, seconds: Size) {
  require seconds <= day
  claim hours.overlap(start, seconds) == hours.count(start, seconds)

  if seconds > 0 { overlap_is_the_count(hours, start, seconds - 1) }
}
