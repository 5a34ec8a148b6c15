part of gaps

import ../limits
import ../tracks

// Whether the songs from `first` to `last` start this much sooner in `after`, and no other moves.
spec fn is_pulled(open: [Play], after: [Play], first: Int, last: Int, seconds: Int) -> Bool {
  0 <= first <= last < open.size and after.size == open.size and every i, play in after {
    play == Play { ..open[i], start: play.start }
      and play.start == open[i].start - if first <= i <= last { seconds } else { 0 }
  }
}

// They only move into time that was open or their own, so laying them out pushes none.
proof fn pulled_songs_fit(
  show: Show,
  after: [Play],
  laid: [Play],
  first: Size,
  last: Size,
  seconds: Int,
  due: Time,
) {
  require is_pulled(show.plays, after, first, last, seconds), seconds > 0
  require show.plays[first].start - seconds >= max(end_before(show.plays, first), due)
  require every fixed in show.announcements {
    fixed.end() <= due or show.plays[last].end() <= fixed.start
  }

  require slots.is_laid_out(laid, after, show.announcements)
  claim laid == after

  slots.layout_leaves_what_fits(laid, after, show.announcements, after.size)
}

proof fn closing_is_unique(
  rest: Question,
  dropped: Play,
  start: Time,
  open: [Play],
  a: [Play],
  b: [Play],
) {
  require is_closed_up(rest, dropped, start, open, a), is_closed_up(rest, dropped, start, open, b)
  claim a == b
}

proof fn harm_leaves_it_open(
  rest: Question,
  dropped: Play,
  start: Time,
  open: [Play],
  after: [Play],
  i: Size,
) {
  spec before = rest.show.plays

  require rest.allows(start, open), slots.plays_are_in_order(open)
  require is_closed_up(rest, dropped, start, open, after), i < open.size, open[i].start != start
  require not rest.limits.spare(before[old_position(open[i], i, start)], before, after[i], after)

  claim ends_with(rest, dropped, start, open, open)

  prove not is_harmless(rest, start, after)
  prove every closed: List<Play> {
    if is_closed_up(rest, dropped, start, open, closed) { closed == after }
  }
}

// A window that ends as some other song starts gains no play.
proof fn windows_only_lose(
  rules: limits.Limits,
  open: [Play],
  after: [Play],
  first: Size,
  last: Size,
  seconds: Int,
  i: Size,
) {
  require is_pulled(open, after, first, last, seconds), seconds > 0
  require slots.plays_are_in_order(open), slots.plays_are_in_order(after)
  require i < open.size, not (first <= i <= last)
  claim every subject: tracks.Subject {
    rules.tally(after, subject, open[i].start) <= rules.tally(open, subject, open[i].start)
  }
}

proof fn only_pulled_songs_can_suffer(
  rest: Question,
  start: Time,
  open: [Play],
  after: [Play],
  first: Size,
  last: Size,
  seconds: Int,
) {
  spec before = rest.show.plays

  require rest.allows(start, open), is_pulled(open, after, first, last, seconds), seconds > 0
  require slots.plays_are_in_order(open), slots.plays_are_in_order(after)
  require every k in first..=last {
    open[k].start != start
      and rest.limits.spare(before[old_position(open[k], k, start)], before, after[k], after)
  }

  claim is_harmless(rest, start, after)

  windows_only_lose(rest.limits, open, after, first, last, seconds, rest.show.position_at(start))
  prove every i, was in before {
    rest.limits.spare(was, before, after[new_position(was, i, start)], after)
  } by {
    spec k = new_position(was, i, start)
    if not (first <= k <= last) {
      windows_only_lose(rest.limits, open, after, first, last, seconds, k)
    }
  }
}

// Who asked makes no difference to how the gap closes.
pub proof fn listener_has_no_bearing(
  rest: Question,
  dropped: Play,
  start: Time,
  open: List<Play>,
  shown: List<Play>,
  made: List<Play>,
  listener: Text?,
) {
  spec named = rest.named(start, open, listener)

  require rest.allows(start, open), ends_with(rest, dropped, start, open, shown)
  require ends_with(rest.by(listener), dropped, start, named, made)

  claim made == rest.named(start, shown, listener)
  claim every i, play in shown { (play.start == start) == (i == rest.show.position_at(start)) }

  spec position = rest.show.position_at(start)
  slots.layout_is_in_order(open, rest.wanted(start), rest.show.announcements)
  order_is_kept(rest, dropped, start, open, shown)
  prove follower(named, dropped) == follower(open, dropped)
  prove every i in 0..open.size {
    gain(rest.by(listener), dropped, start, named, i) == gain(rest, dropped, start, open, i)
  }

  spec renamed = rest.named(start, shown, listener)
  spec unnamed = rest.named(start, made, rest.request.listener)
  harm_ignores_names(rest, start, shown, listener)
  harm_ignores_names(rest.by(listener), start, made, rest.request.listener)
  if is_closed_up(rest, dropped, start, open, shown) and is_harmless(rest, start, shown) {
    prove is_closed_up(rest.by(listener), dropped, start, named, renamed)
    closing_is_unique(rest.by(listener), dropped, start, named, made, renamed)
  } else if is_closed_up(rest.by(listener), dropped, start, named, made)
      and is_harmless(rest.by(listener), start, made) {
    prove is_closed_up(rest, dropped, start, open, unnamed) and is_harmless(rest, start, unnamed)
  }
}

proof fn harm_ignores_names(rest: Question, start: Time, after: List<Play>, listener: Text?) {
  spec named = rest.named(start, after, listener)

  require after.size == rest.show.plays.size + 1

  claim is_harmless(rest.by(listener), start, named) == is_harmless(rest, start, after)
}

// The songs stay in order, and none starts before the dropped one was due unless it did already.
pub proof fn order_is_kept(
  rest: Question,
  dropped: Play,
  start: Time,
  open: List<Play>,
  after: List<Play>,
) {
  require rest.allows(start, open), ends_with(rest, dropped, start, open, after)
  claim slots.plays_are_in_order(after) and after.size == open.size
  claim after[rest.show.position_at(start)] == open[rest.show.position_at(start)]
  claim every i, play in after {
    play == Play { ..open[i], start: play.start }
      and (play == open[i] or dropped.start <= play.start < open[i].start)
  }

  slots.layout_is_in_order(open, rest.wanted(start), rest.show.announcements)
}

// A song that goes along is one that the request didn't push.
pub proof fn pulled_song_was_on_time(
  rest: Question,
  dropped: Play,
  start: Time,
  open: [Play],
  i: Size,
) {
  require rest.allows(start, open), i < open.size, gain(rest, dropped, start, open, i) > 0
  require slots.is_clear(rest.show.announcements, dropped.start, dropped.track.seconds)
  claim open[i] == rest.wanted(start)[i]

  if follower(open, dropped) is some(first) and first < i {
    pulled_song_was_on_time(rest, dropped, start, open, i - 1)
  } else {
    prove slots.is_clear(rest.show.announcements, open[i].start - 1, open[i].track.seconds)
  }
}

proof fn pulled_songs_are_described(
  rest: Question,
  dropped: Play,
  start: Time,
  open: [Play],
  after: [Play],
  first: Size,
  last: Size,
  seconds: Int,
) {
  require rest.allows(start, open), is_pulled(open, after, first, last, seconds), seconds > 0
  require slots.is_clear(rest.show.announcements, dropped.start, dropped.track.seconds)
  require every i in first..=last {
    gain(rest, dropped, start, open, i) > 0 and open[i].start != start
  }

  claim Gap.closed(last + 1 - first, seconds).describes(rest, start, after)

  spec position = rest.show.position_at(start)
  prove every i in first..=last { open[i] == rest.wanted(start)[i] } by {
    pulled_song_was_on_time(rest, dropped, start, open, i)
  }

  spec from = if first < position { first } else { first - 1 }
  prove 0 <= from <= rest.show.plays.size - (last + 1 - first) and every i, was in rest.show.plays {
    play = after[new_position(was, i, start)]
    if from <= i < from + (last + 1 - first) {
      play.start == was.start - seconds
    } else {
      play.start >= was.start
    }
  }
}
