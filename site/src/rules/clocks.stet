// The studio's clock. A real show goes by the device's, and a rehearsal can be paused and wound.
import json { Json }
import ./times { Time }

// An offset is added to the device's time, in seconds since 1970 in UTC. A live show keeps the
// offset that it began with, so that a change to summer time can't make its clock jump.
pub type StudioClock = paused(Time) | rehearsing(offset: Int) | live(offset: Int)
pub StudioClock is Json

pub fn StudioClock.read(self, device: Int) -> Time {
  match self {
    :paused(time) => time
    :rehearsing(offset) | :live(offset) => device + offset
  }
}

// Pauses a rehearsal, or lets it run.
pub fn StudioClock.toggled(self, device: Int) -> StudioClock {
  match self {
    :paused(time) => :rehearsing(time - device)
    :rehearsing(_) => :paused(@read(device))
    :live(_) => self
  }
}

pub fn StudioClock.wound_to(self, time: Time, device: Int) -> StudioClock {
  match self {
    :paused(_) => :paused(time)
    :rehearsing(_) => :rehearsing(time - device)
    :live(_) => self
  }
}
