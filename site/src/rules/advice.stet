// What the DJ is told to do with a request, and why it can't go any sooner.
import ./requests { Obstacle, Place, Question }
import ./running_order { Content }
import ./slots { Play }
import ./times { Time }

pub type Verdict = play_now(Place) | play_later(Place) | pass_on

// "Now" never cuts off a song. It means that the request is the very next thing. It isn't said
// during an announcement, where a DJ who took it at its word would talk over the news.
pub fn verdict(question: Question) -> Verdict {
  claim match result {
    :play_now(place) | :play_later(place) => question.allows(place.start, place.show.plays)
      and every start: Time, after: List<Play> {
        if question.allows(start, after) { place.start <= start }
      }
    :pass_on => every start: Time, after: List<Play> { not question.allows(start, after) }
  }

  place = question.earliest(question.now) else return :pass_on
  (show, now) = (question.show, question.now)
  if now >= show.start
      and show.announcement_at(now) is none
      and place.start == show.next_free(now) {
    :play_now(place)
  } else {
    :play_later(place)
  }
}

pub fn Verdict.place(self) -> Place? {
  match self {
    :play_now(place) | :play_later(place) => place
    :pass_on => none
  }
}

// The song or announcement that a request follows, and the open time between them.
pub data Cue { after: Content, wait: Int }

// Returns none if nothing that's on air or still to come goes before the request.
pub fn cue(place: Place, now: Time) -> Cue? {
  ahead = running_order.lines(place.show).filter(line => now < line.end <= place.start)
  line = try ahead.last_where(line => line.content is not :open)
  Cue { after: line.content, wait: place.start - line.end }
}

// A queued song that a request would push later.
pub data Shift { play: Play, from: Time, crosses_announcement: Bool }

pub fn shifts(question: Question, place: Place) -> List<Shift> {
  var found = List<Shift>()
  before = question.show.plays
  for i in question.show.position_at(place.start)..before.size {
    (from, play) = (before[i].start, place.show.plays[i + 1])
    if play.start == from { continue }
    crosses_announcement = place.show.announcements.any(fixed => from < fixed.start < play.start)
    found.push(Shift { play, from, crosses_announcement })
  }

  found
}

// A start that was tried, and what was wrong with it.
pub data Attempt { start: Time, obstacle: Obstacle }

// The places before `until`, which is the earliest that works or else the show's end. Open time
// counts as one place for as long as the obstacle stays the same.
pub fn attempts(question: Question, until: Time) -> List<Attempt> {
  var found = List<Attempt>(), previous = Obstacle.occupied
  for line in running_order.lines(question.show) {
    var start: Int = max(question.now, line.start)
    while start < min(line.end, until) {
      obstacle = obstacle_at(question, start)
      if is_worth_telling(obstacle, previous) { found.push(Attempt { start, obstacle }) }
      previous = obstacle

      // Only open time has more than one second to start at.
      if line.content is not :open { break }
      start = question.next_chance(start, obstacle)
    }

    if line.content is not :open { previous = :occupied }
  }

  found
}

fn obstacle_at(question: Question, start: Time) -> Obstacle {
  _ = question.try_at(start) catch obstacle { return obstacle }
  panic("a place before the earliest one works")
}

// Open time always gets too short near its end, which is no news if the rest was ruled out anyway.
fn is_worth_telling(obstacle: Obstacle, previous: Obstacle) -> Bool {
  match obstacle {
    :occupied => false
    :runs_into(_) | :overruns => previous is :occupied
    else => obstacle != previous
  }
}

// One obstacle, with every place that it rules out.
pub data Reason { obstacle: Obstacle, starts: List<Time> }

pub fn reasons(tried: [Attempt]) -> List<Reason> {
  var found = List<Reason>()
  for attempt in tried {
    if edit found.first_where(reason => reason.obstacle == attempt.obstacle) is some(reason) {
      reason.starts.push(attempt.start)
    } else {
      found.push(Reason { obstacle: attempt.obstacle, starts: [attempt.start] })
    }
  }

  found
}
