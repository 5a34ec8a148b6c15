import ./fixtures { at, listing, track }
import ./limits { usual_limits }

// A live show from 21:00, on a device that's on UTC.
fn live_show() -> Session {
  Session.rehearsal(fixtures.show_of([]), 0)
      .next(Format {}, at("21:00"), times.day + at("21:00"), 0) catch _ {
    panic("it's the usual format")
  }
}

fn tonight(time: Str) -> Time { times.day + at(time) }

fn queue(edit session: Session, title: Str, start: Str, now: Str) -> Step {
  before = copy session
  asked = Question {
    request: Request { track: track(title, title) },
    show: before.show,
    limits: usual_limits,
    now: tonight(now),
  }

  session.insert(asked, tonight(start), none) catch _ { panic("there's room") }
  Step.between(before, session, tonight(now)) else panic("it changed")
}

test "a song can be taken back until the second that it starts" {
  var session = live_show()
  step = queue(edit session, "A", "21:10", "21:05")
  expect session.undo(step, tonight("21:10")) fails CantUndo.has_aired
  session.undo(step, tonight("21:09:59"))
  expect session == live_show()
}

test "a removed song isn't put back once its time has come" {
  var session = live_show()
  _ = queue(edit session, "A", "21:10", "21:05")
  before = copy session
  session.apply(:remove(session.show.plays[0].id), tonight("21:06"))
  step = Step.between(before, session, tonight("21:06")) else panic("it changed")
  expect session.undo(step, tonight("21:10")) fails CantUndo.has_aired
  session.undo(step, tonight("21:09:59"))
  expect listing(session.show) == ["21:10:00 A"]
}

test "steps are undone in turn, and never out of it" {
  var session = live_show()
  first = queue(edit session, "A", "21:10", "21:05")
  second = queue(edit session, "B", "21:10", "21:06")
  expect session.undo(first, tonight("21:07")) fails CantUndo.has_changed
  session.undo(second, tonight("21:07"))
  expect listing(session.show) == ["21:10:00 A"]
  session.undo(first, tonight("21:07"))
  expect session == live_show()
}

test "a mark can be taken back after its song has started, since that changes nothing that aired" {
  var session = live_show()
  _ = queue(edit session, "A", "21:10", "21:05")
  before = copy session
  session.apply(:protect(session.show.plays[0].id, false), tonight("21:06"))
  step = Step.between(before, session, tonight("21:06")) else panic("it changed")
  session.undo(step, tonight("21:11"))
  expect session == before
}

// A live show with A at 21:10 and B at 21:13, neither protected, and Sam's request passed on.
fn before_a_swap() -> (Session, Question) {
  var session = live_show()
  _ = queue(edit session, "A", "21:10", "21:05")
  _ = queue(edit session, "B", "21:13", "21:05")
  for id in session.show.plays.map(play => play.id) {
    session.apply(:protect(id, false), tonight("21:05"))
  }

  request = Request { track: track("R", "Ray", seconds: 200) }
  session.pass_on(Request { ..request, listener: "Sam" })
  asked = Question { request, show: session.show, limits: usual_limits, now: tonight("21:09") }
  (session, asked)
}

test "a swap that leaves no gap gives what removing the song and then saying yes would" {
  (before, asked) = before_a_swap()
  dropped = before.show.plays[each(0, 1)]
  var session = copy before, by_hand = copy before
  session.swap(asked, dropped, tonight("21:10"), "Sam")
  by_hand.apply(:remove(dropped.id), asked.now)
  by_hand.insert(Question { ..asked, show: by_hand.show }, tonight("21:10"), "Sam")
  expect session == by_hand and session.passed.is_empty()
}

test "a swap that leaves a gap gives what closing that up by hand then would" {
  (before, asked) = before_a_swap()
  [dropped, next] = before.show.plays else panic("two songs are queued")
  var session = copy before, by_hand = copy before
  session.swap(asked, dropped, tonight("21:09"), "Sam")
  by_hand.apply(:remove(dropped.id), asked.now)
  by_hand.insert(Question { ..asked, show: by_hand.show }, tonight("21:09"), "Sam")
  by_hand.apply(:close_up(next.id), asked.now)
  expect session == by_hand and session.show.plays[1].start == tonight("21:12:20")
}

test "a swap is taken back whole, until a song that it changed would have started" {
  (before, asked) = before_a_swap()
  var session = copy before
  session.swap(asked, before.show.plays[0], tonight("21:20"), "Sam")
  step = Step.between(before, session, asked.now) else panic("it changed")
  expect session.undo(step, tonight("21:10")) fails CantUndo.has_aired
  session.undo(step, tonight("21:09:59"))
  expect session == before
}

test "a refused swap drops nothing" {
  (before, asked) = before_a_swap()
  (first, start) = (before.show.plays[0], tonight("21:20"))
  var session = copy before
  expect session.swap(asked, first, tonight("21:59"), none) fails Stale {}
  expect session.swap(Question { ..asked, now: first.start }, first, start, none) fails Stale {}
  expect session == before

  // The song has been protected since the swap was found.
  session.apply(:protect(first.id, true), asked.now)
  marked = copy session
  for question in [asked, Question { ..asked, show: marked.show }] {
    for dropped in [first, marked.show.plays[0]] {
      expect session.swap(question, dropped, start, none) fails Stale {}
    }
  }

  expect session == marked
}
