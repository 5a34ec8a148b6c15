// What must never happen when a request goes in, in the words of those it would hurt. These follow
// from `Question.allows`, which every place that the page offers is proved to meet.
import ./edits
import ./gaps
import ./limits
import ./requests { Question, new_position }
import ./shows { Show }
import ./slots { Play }
import ./swaps
import ./times { Time }
import ./tracks { Subject }

// A song that kept every rule is still there, is no sooner, and still keeps every rule.
pub proof fn no_song_is_put_in_breach(question: Question, start: Time, after: List<Play>) {
  require question.allows(start, after)

  spec before = question.show.plays
  claim every i, was in before {
    play = after[new_position(was, i, start)]
    play.id == was.id
      and play.track == was.track
      and play.start >= was.start
      and if question.limits.are_kept_by(was, before) { question.limits.are_kept_by(play, after) }
  }
}

// A swap loses the song that it named, and no other. What's left keeps its track, its listener and
// its mark, and whatever had started or was kept stays at its own time. `open` has the songs before
// the gap is closed up.
pub proof fn a_swap_drops_just_its_song(
  question: Question,
  dropped: Play,
  start: Time,
  open: List<Play>,
  after: List<Play>,
) {
  spec rest = swaps.without(question, dropped)

  require question.show.plays.has(dropped), swaps.may_drop(question, dropped)
  require rest.allows(start, open), gaps.ends_with(rest, dropped, start, open, after)

  claim after.size == question.show.plays.size
  claim every was in question.show.plays {
    if was != dropped {
      any play in after { play == Play { ..was, start: play.start } }
    }
  }

  claim every was in question.show.plays {
    if was.start <= question.now or was.start < question.show.start { after.has(was) }
  }

  claim every was in question.show.plays {
    if was.is_protected() { was != dropped }
  }

  swaps.one_song_goes(question, dropped)
  no_kept_song_moves(rest, start, open)
  gaps.order_is_kept(rest, dropped, start, open, after)
  prove every i, was in rest.show.plays {
    play = after[new_position(was, i, start)]
    play == Play { ..was, start: play.start }
  }

  prove every i, was in rest.show.plays {
    if was.start <= question.now or was.start < question.show.start { after[i] == was }
  }
}

// Closing up adds and loses no song, keeps their order, and leaves the request where it was. It
// puts no song in the past, and a locked queue stays still.
pub proof fn closing_up_only_starts_songs_sooner(
  question: Question,
  dropped: Play,
  start: Time,
  open: List<Play>,
  after: List<Play>,
) {
  spec rest = swaps.without(question, dropped)

  require question.show.plays.has(dropped), swaps.may_drop(question, dropped)
  require rest.allows(start, open), gaps.ends_with(rest, dropped, start, open, after)

  claim after.size == open.size and slots.plays_are_in_order(after)
  claim every i, was in open {
    play = after[i]
    play == was
      or (play == Play { ..was, start: play.start }
        and was.start != start
        and question.now < play.start < was.start)
  }

  claim if not question.request.can_move_queue { after == open }

  // The songs that are said to be pushed later still are.
  claim every i, was in open {
    if was != rest.wanted(start)[i] { after[i] == was }
  }

  gaps.order_is_kept(rest, dropped, start, open, after)
  prove every i, was in open {
    if after[i] != was { was == rest.wanted(start)[i] }
  } by {
    gaps.pulled_song_was_on_time(rest, dropped, start, open, i)
  }
}

// A song that kept every rule before a swap, with the dropped song counted, still does once the gap
// is closed up. So does the request, and no explicit song has one more second in the clean hours.
pub proof fn no_swap_puts_a_song_in_breach(
  question: Question,
  dropped: Play,
  start: Time,
  open: List<Play>,
  after: List<Play>,
) {
  spec rest = swaps.without(question, dropped)

  require rest.allows(start, open), gaps.ends_with(rest, dropped, start, open, after)

  claim every i, was in rest.show.plays {
    play = after[new_position(was, i, start)]
    play.id == was.id
      and if question.limits.are_kept_by(was, question.show.plays) {
        question.limits.are_kept_by(play, after)
      }
  }

  claim question.limits.are_kept_by(after[rest.show.position_at(start)], after)
  claim every i, was in rest.show.plays {
    play = after[new_position(was, i, start)]
    if was.track.is_explicit and question.limits.clean_hours is some(hours) {
      hours.count(play.start, play.track.seconds) <= hours.count(was.start, was.track.seconds)
    }
  }

  gaps.order_is_kept(rest, dropped, start, open, after)
  prove gaps.is_harmless(rest, start, after)
  prove every i, was in rest.show.plays {
    play = after[new_position(was, i, start)]
    play.track == was.track
      and if question.limits.are_kept_by(was, rest.show.plays) {
        question.limits.are_kept_by(play, after)
      }
  }
}

// An audit that would have found no window over a limit before a swap finds none after it.
pub proof fn no_swap_puts_a_window_over(
  question: Question,
  dropped: Play,
  start: Time,
  open: List<Play>,
  after: List<Play>,
  subject: Subject,
) {
  spec rest = swaps.without(question, dropped)

  require rest.allows(start, open), gaps.ends_with(rest, dropped, start, open, after)
  require question.limits.hold_for(subject, question.show.plays)

  claim question.limits.hold_for(subject, after)

  spec position = rest.show.position_at(start)
  spec before = rest.show.plays
  spec most = question.limits.on(subject).plays
  gaps.order_is_kept(rest, dropped, start, open, after)
  prove question.limits.hold_for(subject, before)
  prove every i, play in after {
    if play.track.counts_toward(subject) {
      question.limits.tally(after, subject, play.start) <= most
    }
  } by {
    if i != position {
      spec was = before[if i < position { i } else { i - 1 }]
      prove question.limits.spare(was, before, play, after)
    }
  }

  limits.starts_are_enough(question.limits, subject, after)
}

// A song that was kept from the last show stays at its own time.
pub proof fn no_kept_song_moves(question: Question, start: Time, after: List<Play>) {
  require question.allows(start, after)
  claim every i, was in question.show.plays {
    if was.start < question.show.start { after[i] == was }
  }
}

// No explicit song has one more second in the clean hours, even if it had some there already.
pub proof fn no_more_explicit_seconds(question: Question, start: Time, after: List<Play>) {
  require question.allows(start, after)
  claim every i, was in question.show.plays {
    play = after[new_position(was, i, start)]
    if was.track.is_explicit and question.limits.clean_hours is some(hours) {
      hours.count(play.start, play.track.seconds) <= hours.count(was.start, was.track.seconds)
    }
  }
}

// Someone who audits the log can put a window anywhere. If they'd have found no song, artist or
// album over its limit without the request, they find none with it.
pub proof fn no_window_goes_over(
  question: Question,
  start: Time,
  after: List<Play>,
  subject: Subject,
) {
  require question.allows(start, after), question.limits.hold_for(subject, question.show.plays)
  claim question.limits.hold_for(subject, after)

  spec position = question.show.position_at(start)
  spec before = question.show.plays
  spec most = question.limits.on(subject).plays
  slots.layout_is_in_order(after, question.wanted(start), question.show.announcements)
  prove every i, play in after {
    if play.track.counts_toward(subject) {
      question.limits.tally(after, subject, play.start) <= most
    }
  } by {
    if i != position {
      spec was = before[if i < position { i } else { i - 1 }]
      prove question.limits.spare(was, before, play, after)
    }
  }

  limits.starts_are_enough(question.limits, subject, after)
}

// A guest can't slip through. Each artist on the request, with every play that credits them
// anywhere, is within the artist limit.
pub proof fn every_credit_counts(question: Question, start: Time, after: List<Play>) {
  require question.allows(start, after)

  spec limit = question.limits.artist
  claim every artist in question.request.track.artists {
    after.count(
      play => start - limit.minutes * 60 < play.start <= start
        and play.track.artists.any(credited => credited.key == artist.key)
    ) <= limit.plays
  }

  prove every artist in question.request.track.artists {
    question.limits.tally(after, :artist(artist.key), start) <= limit.plays
  }
}

// If a song is allowed once in a window, no listener hears a request that soon after any recording
// of it, whichever artist they share and whichever show that was in.
pub proof fn no_song_follows_itself(
  question: Question,
  start: Time,
  after: List<Play>,
  earlier: Size,
  key: Text,
) {
  require question.allows(start, after), question.limits.song.plays == 1
  require earlier < question.show.position_at(start)

  spec track = question.request.track
  spec heard = question.show.plays[earlier]

  require heard.track.title.stem == track.title.stem
  require heard.track.artists.any(it => it.key == key), track.artists.any(it => it.key == key)

  claim start - heard.start >= question.limits.song.minutes * 60

  spec song = Subject.song(track.title.stem, key)
  spec position = question.show.position_at(start)
  prove after[position].track.counts_toward(song)
  prove question.limits.counts(after[position], song, start)
  prove question.limits.tally(after, song, start) <= 1
  prove not question.limits.counts(after[earlier], song, start)
}

// Once a track has been corrected, each of its plays counts toward the new artists and no others,
// whether it has aired or is queued. No other play's credits change.
pub proof fn corrected_credits_count(
  show: Show,
  now: Time,
  correction: edits.Correction,
  after: List<Play>,
  key: Text,
) {
  require edits.Edit.correct(correction).may_give(show, now, after)
  claim after.size == show.plays.size and every i, was in show.plays {
    artists = if correction.applies_to(was) { correction.track.artists } else { was.track.artists }
    after[i].track.counts_toward(:artist(key)) == artists.any(artist => artist.key == key)
  }
}

// Correcting one song never rewrites the log of another, whatever their ids are.
pub proof fn other_songs_are_left_alone(
  show: Show,
  now: Time,
  correction: edits.Correction,
  after: List<Play>,
) {
  require edits.Edit.correct(correction).may_give(show, now, after)
  claim every i, was in show.plays {
    if was.track.song() != correction.was.song() { after[i].track == was.track }
  }
}

// The music grows by the request's length, to the second, so no song was trimmed to make room.
pub proof fn no_song_is_cut(question: Question, start: Time, after: List<Play>) {
  require question.allows(start, after)
  claim after.sum(play => play.track.seconds)
    == question.show.plays.sum(play => play.track.seconds) + question.request.track.seconds

  slots.layout_keeps_lengths(after, question.wanted(start), question.show.announcements)
}
