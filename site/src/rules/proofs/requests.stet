part of requests

// The songs before the request, and the request itself, are just where they were put.
proof fn start_is_kept(question: Question, start: Time, after: [Play]) {
  require question.is_free_at(start), question.lays_out(start, after)

  spec position = question.show.position_at(start)
  claim after.size == question.show.plays.size + 1
  claim after[..position + 1] == question.show.plays[..position] + [question.play(start)]
  claim after[position] == question.play(start)
  claim every i in 0..position { after[i] == question.show.plays[i] }
  claim every i in position + 1..after.size { after[i].start > start }

  slots.layout_leaves_what_fits(
    after,
    question.wanted(start),
    question.show.announcements,
    position + 1,
  )
}

// So those can be judged without laying out the rest.
proof fn looking_back_is_enough(question: Question, start: Time, after: [Play]) {
  require question.is_free_at(start), question.lays_out(start, after)

  spec position = question.show.position_at(start)
  spec before = question.show.plays
  spec play = question.play(start)
  claim question.limits.are_kept_by(play, after)
    == question.limits.are_kept_by(play, before[..position] + [play])
  claim every i in 0..position { question.limits.spare(before[i], before, after[i], after) }

  start_is_kept(question, start, after)
  limits.later_plays_dont_count(question.limits, after, position + 1, start)
  prove after[..position] == before[..position]

  // An earlier song's window ends before the request starts, so it holds what it always did.
  prove every i in 0..position { question.limits.spare(before[i], before, after[i], after) }
}

// The queue stays put just when the request ends before the next song starts.
proof fn room_moves_nothing(question: Question, start: Time, after: [Play]) {
  require question.is_free_at(start), question.lays_out(start, after)

  spec position = question.show.position_at(start)
  spec before = question.show.plays
  claim if before.get(position) is some(next) and next.start < question.play(start).end() {
    after[position + 1].start != next.start
  } else {
    every i in position..before.size { after[i + 1] == before[i] }
  }

  // With room for the request, every song already fits where it's wanted.
  if position == before.size or before[position].start >= question.play(start).end() {
    slots.layout_leaves_what_fits(
      after,
      question.wanted(start),
      question.show.announcements,
      after.size,
    )
  }
}

proof fn allowed_start_is_free(question: Question, start: Time, after: [Play]) {
  require question.allows(start, after)
  claim question.is_free_at(start)
}

// Each test that `try_at` makes before laying out the queue is one that a good place passes.
proof fn allowed_start_passes(question: Question, start: Time, after: [Play]) {
  require question.allows(start, after)
  claim question.passes_first_look(start)

  looking_back_is_enough(question, start, after)
}

proof fn passing_start_is_allowed(question: Question, start: Time, after: [Play]) {
  require question.passes_first_look(start), question.lays_out(start, after)
  require every play in after { play.end() <= question.show.end }
  require every i in question.show.position_at(start)..question.show.plays.size {
    question.limits.spare(question.show.plays[i], question.show.plays, after[i + 1], after)
  }

  claim question.allows(start, after)

  start_is_kept(question, start, after)
  looking_back_is_enough(question, start, after)
  room_moves_nothing(question, start, after)
}

proof fn used_up_limit_blocks(question: Question, start: Time, later: Time, subject: Subject) {
  spec rules = question.limits
  spec earlier = question.show.plays[..question.show.position_at(start)]

  require start < later, question.request.track.counts_toward(subject)
  require question.show.plays.size < Size.max_items()
  require rules.tally(earlier, subject, start) >= rules.on(subject).plays
  require every play in earlier {
    if rules.counts(play, subject, start) { rules.counts(play, subject, later) }
  }

  claim not question.passes_first_look(later)

  spec since =
    question.show.plays[question.show.position_at(start)..question.show.position_at(later)]
  spec by_then = question.show.plays[..question.show.position_at(later)]
  prove rules.tally(earlier, subject, later) >= rules.tally(earlier, subject, start)
  prove by_then == earlier + since
}

proof fn crowded_song_blocks(
  question: Question,
  start: Time,
  later: Time,
  after: List<Play>,
  index: Size,
  subject: Subject,
) {
  spec before = question.show.plays
  spec position = question.show.position_at(start)

  require position <= index < before.size, question.crowds(before[index], subject, start)
  require start < later <= before[position].start - question.request.track.seconds
  require question.is_free_at(later), question.lays_out(later, after)

  claim not question.limits.spare(before[index], before, after[index + 1], after)
  claim question.show.position_at(later) == position

  start_is_kept(question, later, after)
  room_moves_nothing(question, later, after)
  prove after == before[..position] + [question.play(later)] + before[position..]
}

// The same songs, with the listener's name on the request.
pub spec fn Question.named(self, start: Time, after: [Play], listener: Text?) -> [Play] {
  position = @show.position_at(start)
  after.with_item_at(position, Play { ..after[position], requested_by: listener })
}

pub spec fn Question.allows_just(self, start: Time, after: [Play]) -> Bool {
  @allows(start, after) and every other: List<Play> {
    if @allows(start, other) { other == after }
  }
}

// Who asked makes no difference to whether a place is good, or to what moves.
pub proof fn listener_has_no_bearing(
  question: Question,
  start: Time,
  after: List<Play>,
  listener: Text?,
) {
  require question.allows(start, after)

  spec named = question.named(start, after, listener)
  claim question.by(listener).allows_just(start, named)

  prove every subject: Subject, time: Int {
    question.limits.tally(named, subject, time) == question.limits.tally(after, subject, time)
  }

  prove question.by(listener).lays_out(start, named)
  prove every other: List<Play> {
    if question.by(listener).allows(start, other) { other == named }
  } by {
    slots.layout_is_unique(
      other,
      named,
      question.by(listener).wanted(start),
      question.show.announcements,
    )
  }
}
