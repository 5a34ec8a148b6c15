// A show's schedule. Only this file can make one, so every schedule keeps the claims on Show.
import json { Json }
import ./slots { Announcement, Play, announcements_are_in_order, is_clear, plays_are_in_order }
import ./times { Time }

// The plays are all that has aired and all that's queued, and the clock decides which is which.
// Some may be from the last show, since a limit looks back past this one's start.
pub type Show {
  pub readonly name: Text,
  pub readonly start: Time,
  pub readonly end: Time,
  pub readonly announcements: List<Announcement>,
  pub readonly plays: List<Play>,
  pub readonly next_id: Int = 0,
}
  claim @start < @end
  // Only one thing is on air at a time.
  claim announcements_are_in_order(@announcements) and plays_are_in_order(@plays)
  claim every play in @plays { is_clear(@announcements, play.start, play.track.seconds) }
  // Nothing overruns the show.
  claim every fixed in @announcements { @start <= fixed.start and fixed.end() <= @end }
  claim every play in @plays { play.end() <= @end }
  // An edit finds its song by the id, so no two plays share one, and none has the next.
  claim slots.ids_differ(@plays) and every play in @plays { play.id < @next_id }

pub Show is Json

// A show with no songs yet. Returns none if the announcements overlap or fall outside it.
pub fn Show.of(name: Str, start: Time, end: Time, announcements: [Announcement]) -> Show? {
  claim if result is some(show) {
    show.start == start and show.end == end and show.announcements == announcements
  }

  if start >= end or not announcements_are_in_order(announcements) { return none }
  if announcements.any(fixed => fixed.start < start or fixed.end() > end) { return none }
  Show { name, start, end, announcements, plays: [] }
}

// Whether two shows have the same hours, and the same announcements at the same times.
pub spec fn Show.has_frame_of(self, other: Show) -> Bool {
  @start == other.start and @end == other.end and @announcements == other.announcements
}

// The songs wouldn't all end before the show does. This is the last of them.
pub data Overrun { play: Play }

// The same show with these songs, each pushed later if it has to be. Every change to the songs goes
// through here or `without`, and so none can move an announcement.
pub fn Show.with_plays(self, wanted: [Play]) -> Show fails Overrun {
  proved require slots.ids_differ(wanted)
  claim if succeeds {
    result.has_frame_of(self) and slots.is_laid_out(result.plays, wanted, @announcements)
  }

  claim every laid: List<Play> {
    if slots.is_laid_out(laid, wanted, @announcements) {
      if succeeds {
        result.plays == laid
      } else {
        any play in laid { play.end() > @end }
      }
    }
  }

  plays = slots.lay_out(wanted, @announcements)
  prove every laid: List<Play> {
    if slots.is_laid_out(laid, wanted, @announcements) { laid == plays }
  } by {
    slots.layout_is_unique(laid, plays, wanted, @announcements)
  }

  if plays.last() is some(last) and last.end() > @end { fail Overrun { play: last } }
  Show { ..copy self, plays, next_id: id_after(plays) }
}

// The same show, with open time where this song was.
pub fn Show.without(self, id: Int) -> Show {
  claim result.has_frame_of(self) and result.plays == @plays.filter(play => play.id != id)

  plays = @plays.filter(play => play.id != id)
  Show { ..copy self, plays, next_id: id_after(plays) }
}

fn id_after(plays: [Play]) -> Int { (plays.map(play => play.id).max() else 0) + 1 }

// How many songs start before this time, which is the position of one that's inserted there.
pub fn Show.position_at(self, time: Int) -> Size {
  claim result <= @plays.size
  claim every i, play in @plays { (i < result) == (play.start < time) }

  @plays.find_where(play => play.start >= time) else @plays.size
}

// A song that starts this very second is on air, and no longer in the queue.
pub fn Show.queue(self, now: Time) -> [Play] { @plays[@position_at(now + 1)..] }

// A song is from the last show if it starts before this one does. It may still run into this one,
// if it was on air when this was set up, or was logged since.
pub fn Show.is_from_last_show(self, play: Play) -> Bool { play.start < @start }

// Whether a song is from the last show and doesn't run into this one, so it takes none of its time.
pub fn Show.starts_after(self, play: Play) -> Bool { play.end() <= @start }

// A show that's set up early keeps the last one's queued songs, but none that would run into it.
pub fn Show.is_kept(self, play: Play, now: Time) -> Bool {
  play.start > now and @starts_after(play)
}

// Only a song in this show's own queue can be dragged, held, closed up, protected or swapped out.
pub fn Show.is_in_own_queue(self, play: Play, now: Time) -> Bool {
  play.start > now and not @is_from_last_show(play)
}

// The songs that start after one time, and no later than another.
pub fn Show.started_between(self, after: Int, until: Time) -> List<Play> {
  @plays.filter(play => after < play.start <= until)
}

pub fn Show.play(self, id: Int) -> read Play? { @plays.first_where(play => play.id == id) }

pub fn Show.play_at(self, time: Int) -> read Play? {
  @plays.first_where(play => play.start <= time < play.end())
}

pub fn Show.announcement_at(self, time: Int) -> read Announcement? {
  @announcements.first_where(fixed => fixed.start <= time < fixed.end())
}

// The first moment at which another song could start without cutting off what's on air.
pub fn Show.next_free(self, now: Time) -> Time {
  claim now <= result
  claim every play in @plays {
    if play.start <= now { play.end() <= result }
  }

  if @play_at(now) is some(play) { return max(play.end(), @start) }
  if @announcement_at(now) is some(fixed) { return fixed.end() }
  max(now, @start)
}
