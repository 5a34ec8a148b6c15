// Where a request can go. `Question.allows` says what a good place is, and the code below is proved
// to find the first one.
import json { Json }
import ./limits { Limit, Limits, Rule }
import ./shows { Show }
import ./slots { Announcement, Play }
import ./times { Time, overlap }
import ./tracks { Subject, Track }

part proofs/requests
part proofs/screening
part screening
part skipping

pub data Request { track: Track, listener: Text? = none, can_move_queue: Bool = true }
pub Request is Json

// Whether the same listener is asking for the same song, in any version.
pub fn Request.is_same_as(self, other: Request) -> Bool {
  @track.song() == other.track.song() and @listener == other.listener
}

// All that the answer to a request depends on. `is_protected` is the mark that its song starts
// with.
pub data Question {
  request: Request,
  show: Show,
  limits: Limits,
  now: Time,
  is_protected: Bool = true,
}

// The same question, with the name of the listener who asked.
pub fn Question.by(self, listener: Text?) -> Question {
  Question { ..copy self, request: Request { ..@request, listener } }
}

// What stops a request from starting at some second.
pub type Obstacle =
  | occupied  // That second has gone, or something else is on air.
  | runs_into(Announcement)
  | overruns               // It wouldn't end before the show does.
  | breaks(Rule)           // Looking back, it would break a rule itself.
  | queue_is_locked        // The next song would have to move, and it may not.
  | pushes_off(Play)       // This song would no longer end before the show does.
  | endangers(Play, Rule)  // Looking forward, this song would break a rule.

// The request as a play.
fn Question.play(self, start: Time) -> Play {
  Play {
    id: @show.next_id,
    track: @request.track,
    start,
    requested_by: @request.listener,
    protection: @is_protected,
  }
}

// Where the song at position `i` is after another is inserted at `position`.
spec fn shifted(i: Int, position: Int) -> Int {
  if i < position { i } else { i + 1 }
}

// Where the song `was`, which is at position `i`, is once a request has gone in at `start`. This is
// `shifted` as a DJ would see it, by the times alone.
pub spec fn new_position(was: Play, i: Int, start: Time) -> Int {
  if was.start < start { i } else { i + 1 }
}

// The songs with the request among them, before any has been pushed out of its way.
pub spec fn Question.wanted(self, start: Time) -> [Play] {
  position = @show.position_at(start)
  @show.plays[..position] + [@play(start)] + @show.plays[position..]
}

spec fn Question.lays_out(self, start: Time, after: [Play]) -> Bool {
  slots.is_laid_out(after, @wanted(start), @show.announcements)
}

// Whether the request may start then, leaving the show with the songs in `after`.
pub spec fn Question.allows(self, start: Time, after: [Play]) -> Bool {
  before = @show.plays
  position = @show.position_at(start)

  // The songs keep their order, move no more than they must, and end before the show does.
  @lays_out(start, after)
    and (every play in after { play.end() <= @show.end })
    // The request starts on time and keeps every rule.
    and start >= max(@now, @show.start)
    and after[position].start == start
    and @limits.are_kept_by(after[position], after)
    // No other song is worse off, and none moves if it has started or the queue is locked.
    and every i, was in before {
      play = after[shifted(i, position)]
      @limits.spare(was, before, play, after)
        and if was.start <= @now or not @request.can_move_queue { play == was }
    }
}

// How many of the other songs start at another time in `after`.
pub spec fn Question.moves(self, start: Time, after: [Play]) -> Int {
  position = @show.position_at(start)
  range_list(0, @show.plays.size)
    .count(i => after[shifted(i, position)].start != @show.plays[i].start)
}

// Returns the show with the request in it, or else says what's in the way.
pub fn Question.try_at(self, start: Time) -> Show fails Obstacle {
  claim if succeeds { @allows(start, result.plays) and result.has_frame_of(@show) }
  claim if fails {
    every after: List<Play> { not @allows(start, after) }
  }

  prove every after: List<Play> {
    if @allows(start, after) { @passes_first_look(start) }
  } by {
    allowed_start_passes(self, start, after)
  }

  if @first_look(start) is some(obstacle) { fail obstacle }

  before = @show.plays
  position = @show.position_at(start)
  if @overruns(@push(start, position)) { fail Obstacle.pushes_off(before[before.size - 1]) }
  show = @show.with_plays(before[..position] + [@play(start)] + before[position..]) catch _ {
    fail Obstacle.pushes_off(before[before.size - 1])
  }

  for i in position..before.size {
    if @limits.worsened(before[i], before, show.plays[i + 1], show.plays) is some(rule) {
      fail Obstacle.endangers(before[i], rule)
    }
  }

  proof passing_start_is_allowed(self, start, show.plays)
  show
}

spec fn Question.passes_first_look(self, start: Time) -> Bool {
  position = @show.position_at(start)
  play = @play(start)
  @is_free_at(start)
    and @limits.are_kept_by(play, @show.plays[..position] + [play])
    and if not @request.can_move_queue and @show.plays.get(position) is some(next) {
      next.start >= play.end()
    }
}

// What can be seen to be wrong with this start without laying out the queue again.
fn Question.first_look(self, start: Time) -> Obstacle? {
  claim (result is none) == @passes_first_look(start)

  if @clash_at(start) is some(obstacle) { return obstacle }

  position = @show.position_at(start)
  play = @play(start)

  // The clean hours can rule out thousands of seconds, so they're tried before any list is built.
  if @limits.is_indecent(play) { return :breaks(:clean_hours) }
  if @limits.broken_by(play, @show.plays[..position] + [play]) is some(rule) {
    return :breaks(rule)
  }

  next = try @show.plays.get(position)
  if next.start < play.end() and not @request.can_move_queue { :queue_is_locked } else { none }
}

spec fn Question.is_free_at(self, start: Time) -> Bool {
  seconds = @request.track.seconds
  max(@now, @show.start) <= start
    and start + seconds <= @show.end
    and slots.is_clear(@show.announcements, start, seconds)
    and every play in @show.plays {
      play.end() <= start or (play.start >= start and play.start > @now)
    }
}

// What's wrong with this start, going by the clock alone. A request may take the start of a queued
// song, which then has to move.
fn Question.clash_at(self, start: Time) -> Obstacle? {
  claim (result is none) == @is_free_at(start)

  if start < max(@now, @show.start) or @show.announcement_at(start) is not none { return :occupied }
  if @show.play_at(start) is some(play) and (play.start < start or play.start <= @now) {
    return :occupied
  }

  end = start + @request.track.seconds
  for fixed in @show.announcements {
    if overlap(start, end, fixed.start, fixed.end()) { return :runs_into(fixed) }
  }

  if end > @show.end { :overruns } else { none }
}

// A place for the request, with the show as it would then be.
pub data Place { start: Time, show: Show }

// Goes through every second from `from` to the end of the show, past those that can't work.
pub fn Question.earliest(self, from: Time) -> Place? {
  claim if result is some(place) {
    place.start >= from
      and @allows(place.start, place.show.plays)
      and place.show.has_frame_of(@show)
  }

  claim every start: Time, after: List<Play> {
    if start >= from and @allows(start, after) { result is some(place) and place.start <= start }
  }

  @earliest_before(from, @show.end, @suspects())
}

// `suspects` are the subjects whose limits the screen checks, and only make it faster.
pub fn Question.earliest_before(self, from: Time, until: Time, suspects: [Subject]) -> Place? {
  claim if result is some(place) {
    from <= place.start < until
      and @allows(place.start, place.show.plays)
      and place.show.has_frame_of(@show)
  }

  claim every start: Time, after: List<Play> {
    if from <= start < until and @allows(start, after) {
      result is some(place) and place.start <= start
    }
  }

  watches = @watches(suspects)
  var start: Int = max(from, @show.start)
  while start < until {
    // No second that has been passed over would work.
    invariant every sooner: Time, after: List<Play> {
      if from <= sooner < start { not @allows(sooner, after) }
    }

    start = @next_hope(start, until, watches)
    if start >= until { break }
    show = @try_at(start) catch obstacle {
      start = @next_chance(start, obstacle)
      continue
    }

    return Place { start, show }
  }

  none
}
