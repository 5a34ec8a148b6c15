// The show that's going out and its clock, which are saved in the browser.
import locale
import storage
import extra/undo
import ../rules/edits
import ../rules/planning
import ../rules/requests { Question, Request }
import ../rules/sessions { Session }
import ../rules/times { Time }
import ../sample/sample
import ./shelf
import ./station
import ../rules/libraries

// The session as it was before a change, and when that change was made.
data Step { session: Session, time: Time }

const seconds_of_grace = 10

var history = undo.History<Step>.new(max_steps: 50)

live store =
  storage.slot("session", sample_session(sample.library()), on.outside_change: @history.clear())

var device_time = read_device()

pub live show = @store.value.show
pub live clock = @store.value.clock
pub live passed = @store.value.passed
pub live can_undo = @history.can_undo()
pub live now = @clock.read(@device_time)
pub live is_live = @clock is :live(_)

fn sample_session(library: libraries.Library) -> Session {
  Session.rehearsal(sample.show(library), sample.now())
}

fn read_device() -> Int { Clock.now().ms() / 1000 }

fn utc_offset() -> Int {
  (locale.utc_offset(Clock.now()) else panic("the device has no time zone")).ms() / 1000
}

pub fn wall_clock() -> Time { read_device() + utc_offset() }

// It wakes as each second turns, and reads the time afresh, so a sleeping tab doesn't fall behind.
task tick {
  run while @clock is not :paused(_)

  loop {
    @device_time = read_device()
    await sleep(Duration.from_ms(1000 - Clock.now().ms() % 1000))
  }
}

pub fn toggle_clock() {
  device = read_device()
  @device_time = device
  @store.change(session => session.toggle_clock(device))
}

pub fn wind_to(time: Time) {
  device = read_device()
  @device_time = device
  @store.change(session => session.wind_to(time, device))
}

// Makes a change that can be undone.
fn change<E>(make_change: pure fn(edit Session) fails E) fails E {
  before = Step { session: @store.value, time: @now }
  @store.change(session => make_change(edit session))
  if @store.value != before.session { @history.record(before) }
}

pub fn forget_history() { @history.clear() }

// Returns false if it's too late, because a live show has since aired something that the undoing
// would change.
pub fn undo_change() -> Bool {
  var step = Step { session: @store.value, time: @now }
  if not @history.undo(edit step) { return true }

  // A change may start a song that very second. If that was a slip, there's a moment to take it
  // back.
  since = if @now - step.time <= seconds_of_grace { step.time } else { step.time - 1 }
  would_have_aired = step.session.show.started_between(since, @now)
  if @is_live and would_have_aired != @show.started_between(since, @now) {
    @history.clear()
    return false
  }

  @store.change(session => session.restore(step.session))
  true
}

pub fn insert(asked: Question, start: Time, listener: Text?) fails sessions.Stale {
  change(session => session.insert(asked, start, listener))
}

pub fn pass_on(request: Request) { change(session => session.pass_on(request)) }

pub fn forget_passed(request: Request) { change(session => session.forget_passed(request)) }

pub fn apply(wanted: edits.Edit) fails edits.Refusal {
  time = @now
  change(session => session.apply(wanted, time))
}

pub fn go_live(format: planning.Format, of_day: Int) fails planning.Problem {
  @device_time = read_device()
  begin(@store.value.next(format, of_day, @device_time, utc_offset()))
}

pub fn open_sample() {
  _ = shelf.add_new(sample.tracks())
  begin(sample_session(shelf.library))
}

fn begin(session: Session) {
  @store.set(session)
  @history.clear()
}
