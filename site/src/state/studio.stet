// The show that's going out and its clock, which are saved in the browser.
import locale
import storage
import extra/undo
import ../rules/edits
import ../rules/planning
import ../rules/requests { Question, Request }
import ../rules/sessions { Session, Step }
import ../rules/slots { Play }
import ../rules/times { Time }
import ../sample/sample
import ./losses
import ./shelf
import ./station
import ../rules/libraries

// There's no Redo, so none stands for the present when a step is taken out.
var history = undo.History<Step?>.new(max_steps: 50)

live slot =
  storage.slot("session", sample_session(sample.library()), on.outside_change: @history.clear())

live store = losses.reported(:show, @slot)

var device_time = read_device()
var device_offset = utc_offset()

pub live show = @store.value.show
pub live clock = @store.value.clock
pub live passed = @store.value.passed
pub live can_undo = @history.can_undo()
pub live now = @clock.read(@device_time)
pub live is_live = @clock is :live(_)

// What the device's own clock reads. A live show's differs once the clocks have changed.
pub live device_clock = @device_time + @device_offset

fn sample_session(library: libraries.Library) -> Session {
  Session.rehearsal(sample.show(library), sample.now())
}

fn read_device() -> Int { Clock.now().ms() / 1000 }

fn utc_offset() -> Int {
  (locale.utc_offset(Clock.now()) else panic("the device has no time zone")).ms() / 1000
}

pub fn wall_clock() -> Time { read_device() + utc_offset() }

// It wakes as each second turns, and reads the time afresh, so a sleeping tab doesn't fall behind.
task tick {
  run while @clock is not :paused(_)

  loop {
    (@device_time, @device_offset) = (read_device(), utc_offset())
    await sleep(Duration.from_ms(1000 - Clock.now().ms() % 1000))
  }
}

pub fn toggle_clock() {
  device = read_device()
  @device_time = device
  @store.change(session => session.toggle_clock(device))
}

pub fn wind_to(time: Time) {
  device = read_device()
  @device_time = device
  @store.change(session => session.wind_to(time, device))
}

// Makes a change that can be undone.
fn change<E>(make_change: pure fn(edit Session) fails E) fails E {
  time = @now

  // This may start from a newer session than the page has, if another tab has just saved one.
  step = @store.change(session => {
    before = copy session
    make_change(edit session)
    Step.between(before, session, time)
  })

  if step is not none { @history.record(step) }
}

pub fn forget_history() { @history.clear() }

// If a step can't be undone, nor can those before it.
pub fn undo_change() fails sessions.CantUndo {
  var latest: Step? = none
  _ = @history.undo(edit latest)
  (step, time) = (latest else return, @now)
  @store.change(session => session.undo(step, time)) catch refusal {
    @history.clear()
    fail refusal
  }
}

pub fn insert(asked: Question, start: Time, listener: Text?) fails sessions.Stale {
  change(session => session.insert(asked, start, listener))
}

pub fn swap(asked: Question, dropped: Play, start: Time, listener: Text?) fails sessions.Stale {
  change(session => session.swap(asked, dropped, start, listener))
}

pub fn pass_on(request: Request) { change(session => session.pass_on(request)) }

pub fn forget_passed(request: Request) { change(session => session.forget_passed(request)) }

pub fn apply(wanted: edits.Edit) fails edits.Refusal {
  time = @now
  change(session => session.apply(wanted, time))
}

pub fn handover(seconds: times.Length, of_day: Int) -> sessions.Handover? {
  @store.value.handover(seconds, of_day, @device_time, @device_offset)
}

pub fn go_live(format: planning.Format, of_day: Int) fails planning.Problem {
  (device, offset) = (read_device(), utc_offset())
  (@device_time, @device_offset) = (device, offset)
  @store.change(session => session = session.next(format, of_day, device, offset))
  @history.clear()
}

// Returns false if the saved show is a real one, and the DJ hasn't agreed to lose it.
pub fn open_sample(is_agreed: Bool) -> Bool {
  var library = copy shelf.library
  _ = library.add_new(sample.tracks())
  rehearsal = sample_session(library)
  is_replaced = @store.change(session => {
    if session.clock is :live(_) and not is_agreed { return false }
    session = copy rehearsal
    true
  })

  if not is_replaced { return false }
  @history.clear()
  _ = shelf.add_new(sample.tracks())
  true
}
