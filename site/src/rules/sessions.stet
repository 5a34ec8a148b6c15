// All that's saved of the show that's going out. Only this file can change one, so the claims here
// cover every handler, including any that's added later.
import json { Json }
import ./clocks { StudioClock }
import ./edits { Edit }
import ./gaps
import ./planning { Format }
import ./requests { Place, Question, Request }
import ./shows { Show }
import ./slots { Play }
import ./swaps
import ./times { Time }

// `passed` has the requests that were passed on, for the next DJ.
pub type Session {
  pub readonly show: Show,
  pub readonly clock: StudioClock,
  pub readonly passed: List<Request> = [],
}
  // No change moves an announcement, or the start or end of the show.
  claim every method { @show.has_frame_of(old @show) }
  // A live show's clock can't be stopped or wound, and a rehearsal never turns into one.
  claim every method {
    if old @clock is :live(_) or @clock is :live(_) { @clock == old @clock }
  }
  // The songs change in just four ways.
  claim every method except [insert, swap, apply, undo] { @show == old @show }

pub Session is Json

pub fn Session.rehearsal(show: Show, now: Time) -> Session { Session { show, clock: :paused(now) } }

// A real show, to follow this one. What a rehearsal played never aired, so only a live show leaves
// it anything. `device` is the time in UTC, and `offset` makes that the studio's.
pub fn Session.next(self, format: Format, of_day: Int, device: Int, offset: Int) -> Session
    fails planning.Problem {
  claim if succeeds { result.clock == :live(offset) }
  claim if succeeds {
    show = result.show
    (every number: Int {
      planning.has_hour(show.announcements, format, number, show.start, show.end)
    }) and every fixed in show.announcements { planning.is_in_format(fixed, format) }
  }

  claim if succeeds and @clock is :live(was) {
    result.passed == @passed
      and result.show.plays
        == planning.carried_over(@show, device + was, offset - was, result.show.start)
  }

  // No limit forgets a song that's due to end before the new show starts. None looks back more than
  // a day.
  claim if succeeds and @clock is :live(was) {
    every play in @show.plays {
      if play.start > device + was - 1440 * 60 and play.end() - was <= result.show.start - offset {
        any kept in result.show.plays {
          kept.track == play.track and kept.start - offset == play.start - was
        }
      }
    }
  }

  // The form's figures are what happens to the queue.
  claim if @handover(format.seconds, of_day, device, offset) returns figures {
    if succeeds and @clock is :live(was) {
      figures is some(told)
        and told.kept == result.show.plays.count(play => play.start > device + offset)
        and told.kept + told.dropped == @show.plays.count(play => play.start > device + was)
    }
  }

  claim if succeeds and @clock is not :live(_) {
    result.passed.is_empty() and result.show.plays.is_empty()
  }

  start = planning.start_for(of_day, format.seconds, device + offset)
  :live(was) = @clock
    else return Session { show: planning.new_show(format, start, []), clock: :live(offset) }
  earlier = planning.carried_over(@show, device + was, offset - was, start)
  Session {
    show: planning.new_show(format, start, earlier),
    clock: :live(offset),
    passed: copy @passed,
  }
}

// How many of the queued songs a new show would keep, and how many it would drop.
pub data Handover { kept: Int, dropped: Int }

// Returns none for a rehearsal, which leaves nothing.
pub fn Session.handover(
  self,
  seconds: times.Length,
  of_day: Int,
  device: Int,
  offset: Int,
) -> Handover? {
  :live(was) = @clock else return none
  start = planning.start_for(of_day, seconds, device + offset)
  kept = planning.carried_over(@show, device + was, offset - was, start)
    .count(play => play.start > device + offset)
  Handover { kept, dropped: @show.plays.count(play => play.start > device + was) - kept }
}

pub fn Session.toggle_clock(edit self, device: Int) { @clock = @clock.toggled(device) }

pub fn Session.wind_to(edit self, time: Time, device: Int) {
  @clock = @clock.wound_to(time, device)
}

// The answer that the DJ said yes to is no longer the answer.
pub data Stale {}

// Whether these are the plays that were shown, with the listener's name on the one at `start`.
spec fn is_as_shown(plays: [Play], shown: [Play], start: Time, listener: Text?) -> Bool {
  plays.size == shown.size and every i, play in shown {
    plays[i] == if play.start == start { Play { ..play, requested_by: listener } } else { play }
  }
}

// Says yes to a request. `asked` is the question that was answered, and `start` is its place.
pub fn Session.insert(edit self, asked: Question, start: Time, listener: Text?) fails Stale {
  // A good place is taken, unless another tab has changed the show since it was found. Then the
  // running order is the one that was shown, to the second.
  claim every shown: List<Play> {
    if asked.allows(start, shown) and asked.show == old @show {
      succeeds and is_as_shown(@show.plays, shown, start, listener)
    }
  }

  // No other place is ever taken.
  claim if succeeds {
    asked.show == old @show and asked.by(listener).allows(start, @show.plays)
  }

  claim if fails { self == old self }

  if asked.show != @show { fail Stale {} }
  question = asked.by(listener)
  prove every shown: List<Play> {
    if asked.allows(start, shown) {
      question.allows_just(start, asked.named(start, shown, listener))
    }
  } by {
    requests.listener_has_no_bearing(asked, start, shown, listener)
  }

  @show = question.try_at(start) catch _ { fail Stale {} }
  @forget_passed(question.request)
}

// Says yes to a request in place of a queued song, and closes up the gap. `start` is its place
// without that song.
pub fn Session.swap(edit self, asked: Question, dropped: Play, start: Time, listener: Text?)
    fails Stale {
  spec is_on_offer =
    asked.show == old @show and asked.show.plays.has(dropped) and swaps.may_drop(asked, dropped)

  // A good swap is made just as it was shown, and no other is ever made.
  claim every shown: List<Play> {
    if is_on_offer and swaps.allows(asked, dropped, start, shown) {
      succeeds and is_as_shown(@show.plays, shown, start, listener)
    }
  }

  claim if succeeds {
    is_on_offer and swaps.allows(asked.by(listener), dropped, start, @show.plays)
  }

  // The dropped song isn't passed on.
  claim if succeeds {
    @passed == (old @passed).filter(other => not other.is_same_as(asked.by(listener).request))
  }

  claim if fails { self == old self }

  if asked.show != @show or not @show.plays.has(dropped) or not swaps.may_drop(asked, dropped) {
    fail Stale {}
  }

  // It's all done on a copy, so that a refusal drops nothing.
  rest = swaps.without(asked, dropped)
  var swapped = Session { ..copy self, show: rest.show }
  swapped.insert(rest, start, listener)
  place = Place { start, show: swapped.show }
  swapped.show = gaps.close(rest.by(listener), dropped, place).0
  prove every open: List<Play>, shown: List<Play> {
    if rest.allows(start, open) and gaps.ends_with(rest, dropped, start, open, shown) {
      is_as_shown(swapped.show.plays, shown, start, listener)
    }
  } by {
    requests.listener_has_no_bearing(rest, start, open, listener)
    gaps.listener_has_no_bearing(rest, dropped, start, open, shown, swapped.show.plays, listener)
  }

  prove swaps.without(asked.by(listener), dropped) == rest.by(listener)
  self = swapped
}

pub fn Session.apply(edit self, change: Edit, now: Time) fails edits.Refusal {
  claim if succeeds { change.may_give(old @show, now, @show.plays) } else { @show == old @show }

  // No request that was passed on is lost, and each for a corrected track has its new details.
  claim @passed.size == old @passed.size and every i, was in old @passed {
    @passed[i]
      == if succeeds and change is :correct(made) and was.track.is_same_version_as(made.was) {
        Request { ..was, track: made.track }
      } else {
        was
      }
  }

  @show = edits.edited(@show, now, change)
  :correct(correction) = change else return
  for edit request in @passed {
    if request.track.is_same_version_as(correction.was) { request.track = copy correction.track }
  }
}

pub fn Session.pass_on(edit self, request: Request) {
  claim @passed == (old @passed).filter(other => not other.is_same_as(request)) + [request]

  @forget_passed(request)
  @passed.push(request)
}

pub fn Session.forget_passed(edit self, request: Request) {
  claim @passed == (old @passed).filter(other => not other.is_same_as(request))

  @passed.retain(other => not other.is_same_as(request))
}

// One change to a show, and when it was made.
pub type Step { before: Session, after: Session, time: Time }
  claim @before.show.has_frame_of(@after.show)

// Returns none if there's nothing that Undo could take back.
pub fn Step.between(before: Session, after: Session, time: Time) -> Step? {
  claim (result is none) == (before == after or not before.show.has_frame_of(after.show))
  claim if result is some(step) {
    step.before == before and step.after == after and step.time == time
  }

  (was, show) = (before.show, after.show)
  is_same_show =
    was.start == show.start and was.end == show.end and was.announcements == show.announcements
  if is_same_show and before != after { Step { before, after, time } } else { none }
}

pub table CantUndo | reason: Str {
  has_aired        | "It's too late to undo that, since it would change what has aired."
  has_changed      | "Another tab has changed the show since, so that can't be undone."
}

const seconds_of_grace = 10

// Whether a play went out after a change. One that started on that very second only counts once ten
// seconds have passed.
spec fn Step.has_since_aired(self, play: Play, now: Time) -> Bool {
  play.start <= now and (play.start > @time or (play.start == @time and now > @time + 10))
}

// Whether going back would leave all that has since aired just as it was heard.
spec fn Step.spares_what_aired(self, now: Time) -> Bool {
  (every play in @after.show.plays {
    if @has_since_aired(play, now) {
      any was in @before.show.plays { was.unmarked() == play.unmarked() }
    }
  })
    and every play in @before.show.plays {
      if @has_since_aired(play, now) {
        any other in @after.show.plays { other.unmarked() == play.unmarked() }
      }
    }
}

pub fn Session.undo(edit self, step: Step, now: Time) fails CantUndo {
  // It takes back that one change, and nothing that anyone has done since.
  spec is_latest = old @show == step.after.show and old @passed == step.after.passed
  claim succeeds == (is_latest and (old @clock is not :live(_) or step.spares_what_aired(now)))
  claim if succeeds {
    @show == step.before.show and @passed == step.before.passed
  } else {
    self == old self
  }

  claim @clock == old @clock

  if @show != step.after.show or @passed != step.after.passed { fail CantUndo.has_changed }

  // A change may start a song that very second. If that was a slip, there's a moment to take it
  // back.
  since = if now - step.time <= seconds_of_grace { step.time } else { step.time - 1 }
  would_have_aired = step.before.show.started_between(since, now).map(play => play.unmarked())
  aired = @show.started_between(since, now).map(play => play.unmarked())
  prove if step.spares_what_aired(now) { would_have_aired == aired } by {
    same_members_sorted(would_have_aired, aired, (a, b) => a.start < b.start)
  }

  if @clock is :live(_) and would_have_aired != aired { fail CantUndo.has_aired }

  @show = copy step.before.show
  @passed = copy step.before.passed
}
