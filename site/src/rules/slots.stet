// The two things that take up air time, and how songs are laid out around announcements.
import json { Json }
import ./times { Length, Time, overlap }
import ./tracks { Track }

part proofs/slots

// A song at its place in the show. It keeps its id when it moves. If it's kept for a later show,
// `own_announcements` has those of the show that it was queued in, and otherwise it's empty.
pub data Play {
  key id: Int,
  track: Track,
  start: Time,
  requested_by: Text? = none,
  protection: Bool? = none,
  own_announcements: List<Announcement> = [],
}

pub Play is Json

pub fn Play.end(self) -> Int { @start + @track.seconds }

// No swap drops a protected song. A show that was saved before there were marks has none set, and
// then it goes by whether the song has a listener's name.
pub fn Play.is_protected(self) -> Bool { @protection else (@requested_by is not none) }

// The play as a listener hears it, to whom its mark makes no difference.
pub fn Play.unmarked(self) -> Play { Play { ..copy self, protection: none } }

// The news, or anything else that has to go out at an exact time.
pub data Announcement { name: Text, start: Time, seconds: Length, is_news: Bool = false }
pub Announcement is Json

pub fn Announcement.end(self) -> Int { @start + @seconds }

// Whether something of this length, started then, would touch no announcement.
pub fn is_clear(announcements: [Announcement], start: Int, seconds: Length) -> Bool {
  announcements.all(fixed => start <= fixed.start - seconds or fixed.end() <= start)
}

pub fn announcements_are_in_order(announcements: [Announcement]) -> Bool {
  every later in 0..announcements.size {
    every earlier in 0..later { announcements[earlier].end() <= announcements[later].start }
  }
}

pub fn plays_are_in_order(plays: [Play]) -> Bool {
  every later in 0..plays.size {
    every earlier in 0..later { plays[earlier].end() <= plays[later].start }
  }
}

pub fn ids_differ(plays: [Play]) -> Bool {
  every later in 0..plays.size {
    every earlier in 0..later { plays[earlier].id != plays[later].id }
  }
}

// Whether `start` is the first second, from `from` on, at which a song of this length is clear.
pub spec fn is_first_clear(
  announcements: [Announcement],
  from: Int,
  seconds: Length,
  start: Int,
) -> Bool {
  from <= start
    and is_clear(announcements, start, seconds)
    and every sooner in from..start { not is_clear(announcements, sooner, seconds) }
}

// A song is never cut short. One that wouldn't end before an announcement waits until it's over.
pub fn first_clear(announcements: [Announcement], from: Int, seconds: Length) -> Int {
  proved require announcements_are_in_order(announcements)
  claim is_first_clear(announcements, from, seconds, result)

  var start = from
  for fixed in announcements {
    if overlap(start, start + seconds, fixed.start, fixed.end()) { start = fixed.end() }
  }

  start
}

// When the play before this position ends.
pub fn end_before(plays: [Play], position: Size) -> Int {
  if position == 0 { 0 } else { plays[position - 1].end() }
}

// Whether `laid` is the same songs in the same order, each as soon as it can be without starting
// before the time that it has in `wanted`.
pub spec fn is_laid_out(laid: [Play], wanted: [Play], announcements: [Announcement]) -> Bool {
  laid.size == wanted.size and every i, play in laid {
    play == Play { ..wanted[i], start: play.start }
      and is_first_clear(
        announcements,
        max(wanted[i].start, end_before(laid, i)),
        play.track.seconds,
        play.start,
      )
  }
}

// Pushes each song later by as little as it takes to clear the one before it and the announcements.
pub fn lay_out(wanted: [Play], announcements: [Announcement]) -> List<Play> {
  proved require announcements_are_in_order(announcements)
  claim is_laid_out(result, wanted, announcements)
  claim plays_are_in_order(result)

  var laid = List<Play>()
  for i, play in wanted {
    from = max(play.start, end_before(laid, i))
    laid.push(Play { ..play, start: first_clear(announcements, from, play.track.seconds) })
  }

  laid
}
