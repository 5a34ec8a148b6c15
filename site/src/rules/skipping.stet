// Lets the search pass over starts that are proved not to work.
part of requests

// The next start that's worth trying after one has met this obstacle. It saves trying each second
// of a wait that may last hours.
pub fn Question.next_chance(self, start: Time, obstacle: Obstacle) -> Int {
  claim @has_no_place_between(start, result)

  match obstacle {
    :breaks(:limit(subject)) => @when_limit_eases(start, subject)
    :endangers(play, :limit(subject)) => @when_queue_would_move(start, play, subject)
    else => start + 1
  }
}

pub spec fn Question.has_no_place_between(self, start: Time, next: Int) -> Bool {
  start < next and every later: Time, after: List<Play> {
    if start < later < next { not @allows(later, after) }
  }
}

// A queued song that has no allowance to spare stays in danger for as long as the request would fit
// in the open time before the queue, since then nothing moves.
fn Question.when_queue_would_move(self, start: Time, queued: Play, subject: Subject) -> Int {
  claim @has_no_place_between(start, result)

  position = @show.position_at(start)
  index = @show.plays.find(queued) else return start + 1
  if index < position or not @crowds(queued, subject, start) { return start + 1 }

  last_fit = @show.plays[position].start - @request.track.seconds
  prove every later: Time, after: List<Play> {
    if start < later <= last_fit { not @allows(later, after) }
  } by {
    if @allows(later, after) {
      allowed_start_is_free(self, later, after)
      crowded_song_blocks(self, start, later, after, index, subject)
    }
  }

  max(start, last_fit) + 1
}

fn Question.crowds(self, queued: Play, subject: Subject, start: Time) -> Bool {
  queued.track.counts_toward(subject)
    and @limits.counts(@play(start), subject, queued.start)
    and @limits.tally(@show.plays, subject, queued.start) >= @limits.on(subject).plays
}

// A limit that's used up stays so until a play leaves its window.
fn Question.when_limit_eases(self, start: Time, subject: Subject) -> Int {
  claim @has_no_place_between(start, result)

  earlier = @show.plays[..@show.position_at(start)]
  limit = @limits.on(subject)
  is_used_up =
    @request.track.counts_toward(subject) and @limits.tally(earlier, subject, start) >= limit.plays
  if not is_used_up { return start + 1 }

  oldest = earlier.first_where(play => @limits.counts(play, subject, start))?.start else start
  prove every later: Time, after: List<Play> {
    if start < later < oldest + limit.window() { not @allows(later, after) }
  } by {
    prove every play in earlier {
      if @limits.counts(play, subject, start) { @limits.counts(play, subject, later) }
    }

    if @allows(later, after) {
      used_up_limit_blocks(self, start, later, subject)
      allowed_start_passes(self, later, after)
    }
  }

  oldest + limit.window()
}
