// The show that's going out and its clock, which are saved in the browser.
import json { Json }
import storage
import ../rules/clocks { StudioClock }
import ../rules/shows { Show }
import ../rules/times { Time }
import ../sample/sample

data Session { show: Show, clock: StudioClock }
Session is Json

live store = storage.slot("session", Session {
  show: sample.show(sample.library()),
  clock: :paused(sample.now()),
})

var device_time = read_device()

pub live show = @store.value.show
pub live clock = @store.value.clock
pub live now = @clock.read(@device_time)
pub live is_live = @clock is :live(_)

fn read_device() -> Int { Clock.now().ms() / 1000 }

// It wakes as each second turns, and reads the time afresh, so a sleeping tab doesn't fall behind.
task tick {
  run while @clock is not :paused(_)

  loop {
    @device_time = read_device()
    await sleep(Duration.from_ms(1000 - Clock.now().ms() % 1000))
  }
}

pub fn toggle_clock() {
  device = read_device()
  @device_time = device
  @store.change(session => session.clock = session.clock.toggled(device))
}

pub fn wind_to(time: Time) {
  device = read_device()
  @device_time = device
  @store.change(session => session.clock = session.clock.wound_to(time, device))
}
