// The changes that a DJ makes by hand. None of them adds a song to the queue, and the limits don't
// stop them. A song that one leaves in breach is marked in the running order.
import ./shows { Show }
import ./slots { Play }
import ./times { Time }
import ./tracks { Track }
import ./running_order

// A place beside the queued song with this id.
pub type Beside = before(Int) | after(Int)

pub type Edit =
  | remove(id: Int)              // Leaves open time where the song was.
  | close_up(id: Int)            // Takes out the open time before this song.
  | hold(seconds: times.Length)  // Starts the next song later.
  | move(id: Int, to: Beside)
  | correct(Track)           // Brings every play of this track up to date.
  | log(Track, start: Time)  // Records a song that has aired.

pub table Refusal | reason: Str {
  not_queued      | "That song is no longer in the queue."
  overruns        | "The last song wouldn't end before the show does."
  not_yet         | "That time hasn't come yet."
  overlaps        | "Something else was on air for part of that time."
}

pub fn edited(show: Show, now: Time, change: Edit) -> Show fails Refusal {
  // No announcement moves, and nor does the start or the end of the show.
  claim if succeeds { result.has_frame_of(show) }

  wanted = wanted_after(show, now, change)
  show.with_plays(wanted) catch _ { fail Refusal.overruns }
}

// The songs as the edit would have them, before any is pushed out of another's way.
fn wanted_after(show: Show, now: Time, change: Edit) -> List<Play> fails Refusal {
  var plays = copy show.plays
  match change {
    :remove(id) => plays.retain(play => play.id != id)
    :close_up(id) => {
      position = queued_position(plays, now, id)
      pull_forward(edit plays, position, open_since(show, now, plays[position].start))
    }
    :hold(seconds) => {
      edit next = plays.first_where(play => play.start > now) else fail Refusal.not_queued
      next.start += seconds
    }
    :move(id, to) => move(edit plays, now, id, to)
    :correct(track) => for edit play in plays {
      if play.track.id != track.id { continue }

      // A song that has started took as long as it took.
      seconds = if play.start <= now { play.track.seconds } else { track.seconds }
      play.track = Track { ..track, seconds }
    }
    :log(track, start) => {
      if start > now { fail Refusal.not_yet }
      if was_in_use(show, now, start, track.seconds) { fail Refusal.overlaps }
      plays.insert(show.position_at(start), Play { id: show.next_id, track, start })
    }
  }

  plays
}

// A logged song may still be on air and push the queue, but it can't push what has started.
fn was_in_use(show: Show, now: Time, start: Time, seconds: times.Length) -> Bool {
  not slots.is_clear(show.announcements, start, seconds)
    or show.plays.any(
      play => play.start <= now and times.overlap(start, start + seconds, play.start, play.end())
    )
}

fn queued_position(plays: [Play], now: Time, id: Int) -> Size fails Refusal {
  plays.find_where(play => play.id == id and play.start > now) else fail Refusal.not_queued
}

// When the open time that lasts until `time` began, or now if it has begun already.
fn open_since(show: Show, now: Time, time: Time) -> Time {
  for line in running_order.lines(show) {
    if line.end == time and line.content is :open { return max(line.start, now) }
  }

  time
}

// Starts the song at this position sooner, with those that follow it back to back.
fn pull_forward(edit plays: List<Play>, position: Size, start: Time) {
  seconds = plays[position].start - start
  var next_start: Int = plays[position].start
  for edit play in plays[position..] {
    if play.start != next_start { return }
    next_start = play.end()
    play.start -= seconds
  }
}

fn move(edit plays: List<Play>, now: Time, id: Int, to: Beside) fails Refusal {
  from = queued_position(plays, now, id)
  moved = plays.remove(from)
  if plays.get(from)?.start == moved.end() { pull_forward(edit plays, from, moved.start) }

  match to {
    :before(other) => {
      position = queued_position(plays, now, other)
      plays.insert(position, Play { ..moved, start: plays[position].start })
    }
    :after(other) => {
      position = queued_position(plays, now, other)
      plays.insert(position + 1, Play { ..moved, start: plays[position].end() })
    }
  }
}
