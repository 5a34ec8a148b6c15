// Rules out starts by their numbers alone. `try_at` copies the show and counts every limit for
// every song, which is too slow to do at each start for each song that a swap could drop. The
// screen may let a bad start through, and is proved never to stop a good one.
part of requests

// What a request that starts then does to the queue. `pushed` has the new starts of the songs from
// `position` on, as far as they move.
data Push { start: Time, position: Size, pushed: List<Int> }

fn Question.push(self, start: Time, position: Size) -> Push {
  proved require position == @show.position_at(start)
  claim result.start == start and @is_push(result)

  var pushed = List<Int>(), free = start + @request.track.seconds

  // No announcement comes between `free` and this, so most songs needn't look through them.
  var clear_until = 0
  for k, play in @show.plays[position..] {
    invariant pushed.size == k and @are_pushed(start, position, pushed)
    invariant free == @free_before(start, position, pushed, k)
    invariant every fixed in @show.announcements {
      fixed.end() <= free or clear_until <= fixed.start
    }

    if play.start >= free { break }
    var later = free
    if free + play.track.seconds > clear_until {
      later = slots.first_clear(@show.announcements, free, play.track.seconds)
      clear_until =
        @show.announcements.first_where(fixed => fixed.end() > later)?.start else @show.end
    }

    pushed.push(later)
    free = later + play.track.seconds
  }

  Push { start, position, pushed }
}

// How many songs a request would move, if it may start then.
pub fn Question.moves_at(self, start: Time) -> Int {
  claim every after: List<Play> {
    if @allows(start, after) { result == @moves(start, after) }
  }

  push = @push(start, @show.position_at(start))
  prove every after: List<Play> {
    if @allows(start, after) { push.pushed.size == @moves(start, after) }
  } by {
    push_is_the_layout(self, push, after)
    pushed_songs_are_the_moved(self, push, after, @show.plays.size)
  }

  push.pushed.size
}

fn Question.overruns(self, push: Push) -> Bool {
  proved require @is_push(push)
  claim every after: List<Play> {
    if @allows(push.start, after) { not result }
  }

  prove every after: List<Play> {
    if @allows(push.start, after) { @is_after(push, after) }
  } by {
    push_is_the_layout(self, push, after)
  }

  last = push.pushed.last() else return false
  last + @show.plays[push.position + push.pushed.size - 1].track.seconds > @show.end
}

// The subjects that have enough plays from now on to go over their limits, with the request's
// first.
pub fn Question.suspects(self) -> List<Subject> {
  var counts = Map.of(@request.track.subjects(), subject => (copy subject, 1))
  for play in @show.plays {
    for subject in play.track.subjects() {
      if play.start + @limits.on(subject).window() > @now { counts.get_or_insert(subject, 0) += 1 }
    }
  }

  counts.retain((subject, count) => count > @limits.on(subject).plays)
  counts.keys()
}

// A song that counts toward a subject, and the most that its window may hold after a request.
data Rival { index: Size, start: Time, most: Int }

// All that it takes to check one subject's limit at any start.
pub type Watch { subject: Subject, limit: Limit, is_requested: Bool, rivals: List<Rival> }

fn Question.watch(self, subject: Subject) -> Watch {
  claim @is_watch(result)

  limit = @limits.on(subject)
  var rivals = List<Rival>()
  for index, play in @show.plays {
    invariant @are_rivals(subject, rivals) and every rival in rivals { rival.index < index }

    if play.start + limit.window() > @now and play.track.counts_toward(subject) {
      most = max(limit.plays, @limits.tally(@show.plays, subject, play.start))
      rivals.push(Rival { index, start: play.start, most })
    }
  }

  Watch { subject, limit, is_requested: @request.track.counts_toward(subject), rivals }
}

pub fn Question.watches(self, subjects: [Subject]) -> List<Watch> {
  claim every watch in result { @is_watch(watch) }

  subjects.map(subject => @watch(subject))
}

fn Push.start_of(self, rival: Rival) -> Int {
  if @position <= rival.index < @position + @pushed.size {
    @pushed[rival.index - @position]
  } else {
    rival.start
  }
}

// How many of the rivals and the request would be in the window that ends at `time`.
fn Watch.tally(self, push: Push, time: Int) -> Int {
  since = time - @limit.window()
  @rivals.count(rival => since < push.start_of(rival) <= time)
    + Int(@is_requested and since < push.start <= time)
}

// Who would be the first to go over a limit: the request, or the rival at this position.
type Culprit = request | rival(Size)

fn Watch.culprit(self, push: Push) -> Culprit? {
  if @is_requested and @tally(push, push.start) > @limit.plays { return :request }
  :rival(
    try @rivals.find_where(
      rival => rival.index >= push.position and @tally(push, push.start_of(rival)) > rival.most
    )
  )
}

// The first of the pushed songs that would run further into the clean hours.
fn Question.first_indecent(self, push: Push) -> Size? {
  proved require @is_push(push)
  claim every after: List<Play> {
    if @allows(push.start, after) { result is none }
  }

  prove every after: List<Play> {
    if @allows(push.start, after) { @is_after(push, after) }
  } by {
    push_is_the_layout(self, push, after)
  }

  for i, later in push.pushed {
    play = @show.plays[push.position + i]
    if @limits.indecent_seconds_at(play.track, later) > @limits.indecent_seconds(play) { return i }
  }

  none
}

// Whether a start can be seen not to work. `position` is the request's among the songs.
fn Question.is_hopeless(self, start: Time, position: Size, watches: [Watch]) -> Bool {
  proved require position == @show.position_at(start)
    and every watch in watches { @is_watch(watch) }
  claim every after: List<Play> {
    if @allows(start, after) { not result }
  }

  track = @request.track
  if start + track.seconds > @show.end
      or not slots.is_clear(@show.announcements, start, track.seconds)
      or @limits.indecent_seconds_at(track, start) > 0 {
    return true
  }

  if not @request.can_move_queue
      and @show.plays.get(position) is some(next)
      and next.start < start + track.seconds {
    return true
  }

  push = @push(start, position)
  prove every watch in watches {
    every after: List<Play> {
      if @allows(start, after) { watch.culprit(push) is none }
    }
  } by {
    good_place_has_no_culprit(self, watch, push, after)
  }

  @overruns(push)
    or watches.any(watch => watch.culprit(push) is not none)
    or @first_indecent(push) is not none
}

// The first start from `from` that the screen lets through, or else `until` or later.
fn Question.next_hope(self, from: Time, until: Time, watches: [Watch]) -> Int {
  proved require every watch in watches { @is_watch(watch) }
  claim result >= from
  claim every sooner: Time, after: List<Play> {
    if from <= sooner < result { not @allows(sooner, after) }
  }

  var start: Int = from, position = @show.position_at(from)
  while start < until {
    invariant start >= from and position <= @show.plays.size
    invariant every i in 0..position { @show.plays[i].start < start }
    invariant every sooner: Time, after: List<Play> {
      if from <= sooner < start { not @allows(sooner, after) }
    }

    if position < @show.plays.size and @show.plays[position].start < start {
      position += 1
    } else if start < slots.end_before(@show.plays, position) {
      start = slots.end_before(@show.plays, position)
    } else if @is_hopeless(start, position, watches) {
      start += 1
    } else {
      break
    }
  }

  start
}

// All that the screen sees at a start. If it watches every suspect, two starts in the same open
// time that look alike have the same obstacle.
pub type Sighting {
  clash: Obstacle?,
  is_indecent: Bool,
  pushes: Bool,
  overruns: Bool,
  culprits: List<Culprit?>,
  first_indecent: Size?,
}

pub fn Question.sighting(self, start: Time, watches: [Watch]) -> Sighting {
  push = @push(start, @show.position_at(start))
  Sighting {
    clash: @clash_at(start),
    is_indecent: @limits.indecent_seconds_at(@request.track, start) > 0,
    pushes: not push.pushed.is_empty(),
    overruns: @overruns(push),
    culprits: watches.map(watch => watch.culprit(push)),
    first_indecent: @first_indecent(push),
  }
}
