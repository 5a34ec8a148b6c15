// What the DJ is told to do with a request, and why it can't go any sooner.
import ./requests { Obstacle, Place, Question, Sighting }
import ./running_order { Content }
import ./shows { Show }
import ./slots { Play }
import ./times { Time }

pub type Verdict = play_now(Place) | play_later(Place) | pass_on

// Whether `start` is this very second of the show, or else the end of the song that's on air.
spec fn is_next(show: Show, now: Time, start: Time) -> Bool {
  now >= show.start
    and (start == now or any play in show.plays { play.start <= now and play.end() == start })
}

// "Now" never cuts off a song. It means that the request is the very next thing. It isn't said
// during an announcement, where a DJ who took it at its word would talk over the news.
pub fn verdict(question: Question) -> Verdict {
  claim match result {
    :play_now(place) | :play_later(place) => question.allows(place.start, place.show.plays)
      and every start: Time, after: List<Play> {
        if question.allows(start, after) { place.start <= start }
      }
    :pass_on => every start: Time, after: List<Play> { not question.allows(start, after) }
  }

  claim match result {
    :play_now(place) => is_next(question.show, question.now, place.start)
    :play_later(place) => not is_next(question.show, question.now, place.start)
    :pass_on => true
  }

  // A DJ who's told "now" cuts off no song, skips none, and talks over no announcement.
  claim if result is :play_now(place) {
    (every play in question.show.plays {
      if play.start <= question.now { play.end() <= place.start } else { play.start >= place.start }
    })
      and every fixed in question.show.announcements {
        fixed.end() <= question.now or fixed.start >= place.start + question.request.track.seconds
      }
  }

  // The running order that's shown with the answer has every announcement where it was.
  claim if result is :play_now(place) | :play_later(place) {
    place.show.has_frame_of(question.show)
  }

  place = question.earliest(question.now) else return :pass_on
  (show, now) = (question.show, question.now)
  if now >= show.start
      and show.announcement_at(now) is none
      and place.start == show.next_free(now) {
    :play_now(place)
  } else {
    :play_later(place)
  }
}

pub fn Verdict.place(self) -> Place? {
  match self {
    :play_now(place) | :play_later(place) => place
    :pass_on => none
  }
}

// The first queued song that counts as the request's, which may be one that was kept.
pub fn already_coming(question: Question) -> Play? {
  claim every play in question.show.plays {
    if play.start > question.now and play.track.counts_as(question.request.track) {
      result is some(first) and first.start <= play.start
    }
  }

  claim if result is some(play) {
    question.show.plays.has(play)
      and play.start > question.now
      and play.track.counts_as(question.request.track)
  }

  question.show.queue(question.now)
    .first_where(play => play.track.counts_as(question.request.track))
}

// The song or announcement that a request follows, and the open time between them.
pub data Cue { after: Content, wait: Int }

// Whether no song or announcement ends after `time` and by the time that the request starts.
spec fn nothing_ends_after(place: Place, time: Int) -> Bool {
  (every play in place.show.plays { not (time < play.end() <= place.start) })
    and every fixed in place.show.announcements { not (time < fixed.end() <= place.start) }
}

// Whether something that ends then is on air or still to come, and is the last before the request.
pub spec fn is_last_before(place: Place, now: Time, end: Int) -> Bool {
  max(now, place.show.start) < end <= place.start and nothing_ends_after(place, end)
}

// Returns none if nothing that's on air or still to come goes before the request.
pub fn cue(place: Place, now: Time) -> Cue? {
  claim (result is none) == nothing_ends_after(place, max(now, place.show.start))
  claim if result is some(found) {
    end = place.start - found.wait
    is_last_before(place, now, end) and match found.after {
      :song(play) => place.show.plays.has(play) and play.end() == end
      :announcement(fixed) => place.show.announcements.has(fixed) and fixed.end() == end
      :open => false
    }
  }

  // A song that's named is the one just before the request in the running order.
  claim every i, request in place.show.plays {
    if request.start == place.start and result?.after is some(:song(named)) {
      i > 0 and named == place.show.plays[i - 1]
    }
  }

  line = try running_order.lines(place.show)
    .last_where(line => now < line.end <= place.start and line.content is not :open)
  Cue { after: line.content, wait: place.start - line.end }
}

// A queued song that a request would push later.
pub data Shift { play: Play, from: Time, crosses_announcement: Bool }

pub fn shifts(question: Question, place: Place) -> List<Shift> {
  var found = List<Shift>()
  before = question.show.plays
  for i in question.show.position_at(place.start)..before.size {
    (from, play) = (before[i].start, place.show.plays[i + 1])
    if play.start <= from { continue }
    crosses_announcement = place.show.announcements.any(fixed => from < fixed.start < play.start)
    found.push(Shift { play, from, crosses_announcement })
  }

  found
}

// A start that was tried, and what was wrong with it.
pub data Attempt { start: Time, obstacle: Obstacle }

// The places before `until`, which is the earliest that works or else the show's end. Open time
// counts as one place for as long as the obstacle stays the same.
pub fn attempts(question: Question, until: Time) -> List<Attempt> {
  var found = List<Attempt>(), previous = Obstacle.occupied
  watches = question.watches(question.suspects())
  for line in running_order.lines(question.show) {
    var start: Int = max(question.now, line.start), seen: Sighting? = none
    while start < min(line.end, until) {
      // A full try is too slow to make at every second of open time.
      sighting = question.sighting(start, watches)
      obstacle = if sighting == seen { copy previous } else { obstacle_at(question, start) }
      seen = sighting
      if is_worth_telling(obstacle, previous) { found.push(Attempt { start, obstacle }) }
      previous = obstacle

      // Only open time has more than one second to start at.
      if line.content is not :open { break }
      start = question.next_chance(start, obstacle)
    }

    if line.content is not :open { previous = :occupied }
  }

  found
}

fn obstacle_at(question: Question, start: Time) -> Obstacle {
  _ = question.try_at(start) catch obstacle { return obstacle }
  panic("a place before the earliest one works")
}

// Open time always gets too short near its end, which is no news if the rest was ruled out anyway.
fn is_worth_telling(obstacle: Obstacle, previous: Obstacle) -> Bool {
  match obstacle {
    :occupied => false
    :runs_into(_) | :overruns => previous is :occupied
    else => obstacle != previous
  }
}

// One obstacle, with every place that it rules out.
pub data Reason { obstacle: Obstacle, starts: List<Time> }

pub fn reasons(tried: [Attempt]) -> List<Reason> {
  var found = List<Reason>()
  for attempt in tried {
    if edit found.first_where(reason => reason.obstacle == attempt.obstacle) is some(reason) {
      reason.starts.push(attempt.start)
    } else {
      found.push(Reason { obstacle: attempt.obstacle, starts: [attempt.start] })
    }
  }

  found
}
