// The station's limits, and whether a play keeps them.
import json { Json }
import ./slots { Play }
import ./times { Time, day, hour, minute }
import ./tracks { Subject, Track }

part proofs/limits

pub type Allowance = Int where 0 <= it <= 99, "Enter a number from 0 to 99."
pub type Minutes = Int where 1 <= it <= 1440, "Enter from 1 to 1440 minutes."
pub type SecondOfDay = Int where 0 <= it < day

// At most this many plays may start in any window of this many minutes.
pub data Limit { plays: Allowance, minutes: Minutes }

pub fn Limit.window(self) -> Int { @minutes * minute }

// No explicit lyrics go out in these hours. They may run over midnight, and they last all day if
// they end when they begin.
pub data CleanHours { from: SecondOfDay, until: SecondOfDay }
pub CleanHours is Json

pub data Limits {
  song: Limit,
  artist: Limit,
  album: Limit,
  explicit: Limit,
  clean_hours: CleanHours?,
}

pub Limits is Json

pub const usual_clean_hours = CleanHours { from: 6 * hour, until: 22 * hour }

pub const usual_limits = Limits {
  song: Limit { plays: 1, minutes: 180 },
  artist: Limit { plays: 2, minutes: 60 },
  album: Limit { plays: 2, minutes: 120 },
  explicit: Limit { plays: 2, minutes: 30 },
  clean_hours: usual_clean_hours,
}

pub fn Limits.on(self, subject: Subject) -> Limit {
  match subject {
    :song(_, _) => @song
    :artist(_) => @artist
    :album(_) => @album
    :explicit => @explicit
  }
}

// Whether a play counts toward the subject in the window that ends at `time`. Two songs that start
// exactly a window apart are never in the same one.
pub fn Limits.counts(self, play: Play, subject: Subject, time: Int) -> Bool {
  play.start <= time < play.start + @on(subject).window() and play.track.counts_toward(subject)
}

// How many plays count toward the subject in the window that ends at `time`.
pub fn Limits.tally(self, plays: [Play], subject: Subject, time: Int) -> Int {
  claim result == plays.count(play => @counts(play, subject, time))

  // This is the search's innermost loop, and `counts` would look the window up for every play.
  window = @on(subject).window()
  plays.count(
    play => play.start <= time < play.start + window and play.track.counts_toward(subject)
  )
}

spec fn CleanHours.cover(self, time: Int) -> Bool {
  of_day = time.floor_mod(day)
  if @from < @until { @from <= of_day < @until } else { of_day >= @from or of_day < @until }
}

// How many of the seconds from `start` are in them, counted one at a time.
pub spec fn CleanHours.count(self, start: Int, seconds: Size) -> Int {
  if seconds == 0 { return 0 }
  @count(start, seconds - 1) + Int(@cover(start + seconds - 1))
}

// Whether any second of an explicit song is in the clean hours.
pub fn Limits.is_indecent(self, play: Play) -> Bool {
  claim result
    == (play.track.is_explicit
      and @clean_hours is some(hours)
      and any second in play.start..play.end() { hours.cover(second) })

  if not play.track.is_explicit { return false }
  hours = @clean_hours else return false
  since_they_began = (play.start - hours.from).floor_mod(day)

  // If the song starts outside them, the first second that could be inside is when they next begin.
  prove hours.cover(play.start - since_they_began + day)
  since_they_began < hours.length() or since_they_began + play.track.seconds > day
}

// How many seconds of an explicit song are in the clean hours.
pub fn Limits.indecent_seconds(self, play: Play) -> Int {
  claim result >= 0 and (result > 0) == @is_indecent(play)
  claim if play.track.is_explicit and @clean_hours is some(hours) {
    result == hours.count(play.start, play.track.seconds)
  }

  @indecent_seconds_at(play.track, play.start)
}

// The same, for a start that's only being tried. The screen tries thousands, and making a Play for
// each would copy its track.
pub fn Limits.indecent_seconds_at(self, track: Track, start: Time) -> Int {
  claim if track.is_explicit and @clean_hours is some(hours) {
    result == hours.count(start, track.seconds)
  }

  if not track.is_explicit { return 0 }
  hours = @clean_hours else return 0
  proof overlap_is_the_count(hours, start, track.seconds)
  hours.overlap(start, track.seconds)
}

// A song is at most a day long, so it can only meet the last clean hours to begin, and the next.
fn CleanHours.overlap(self, start: Time, seconds: Int) -> Int {
  since_they_began = (start - @from).floor_mod(day)
  of_last = min(@length() - since_they_began, seconds)
  of_next = min(since_they_began + seconds - day, @length())
  max(of_last, 0) + max(of_next, 0)
}

pub fn CleanHours.length(self) -> Int {
  if @from < @until { @until - @from } else { @until - @from + day }
}

pub type Rule = limit(Subject) | clean_hours

// Whether one of these plays keeps every rule.
pub spec fn Limits.are_kept_by(self, play: Play, plays: [Play]) -> Bool {
  not @is_indecent(play) and every subject: Subject {
    if play.track.counts_toward(subject) {
      @tally(plays, subject, play.start) <= @on(subject).plays
    }
  }
}

// The first rule that one of these plays breaks.
pub fn Limits.broken_by(self, play: Play, plays: [Play]) -> Rule? {
  claim (result is none) == @are_kept_by(play, plays)

  if @is_indecent(play) { return :clean_hours }
  for subject in play.track.subjects() {
    if @tally(plays, subject, play.start) > @on(subject).plays { return :limit(subject) }
  }

  none
}

// Whether a change leaves a play no worse off. It was `was` among `before`, and is `play` among
// `after`. One that kept a rule still keeps it, and one that was over a limit is no further over.
pub spec fn Limits.spare(self, was: Play, before: [Play], play: Play, after: [Play]) -> Bool {
  @indecent_seconds(play) <= @indecent_seconds(was) and every subject: Subject {
    if play.track.counts_toward(subject) {
      @tally(after, subject, play.start)
        <= max(@on(subject).plays, @tally(before, subject, was.start))
    }
  }
}

// The first rule by which a change leaves a play worse off.
pub fn Limits.worsened(self, was: Play, before: [Play], play: Play, after: [Play]) -> Rule? {
  claim (result is none) == @spare(was, before, play, after)

  if @indecent_seconds(play) > @indecent_seconds(was) { return :clean_hours }
  for subject in play.track.subjects() {
    tally = @tally(after, subject, play.start)
    if tally > @on(subject).plays and tally > @tally(before, subject, was.start) {
      return :limit(subject)
    }
  }

  none
}

// Whether the subject is within its limit in every window, wherever that window is put.
pub spec fn Limits.hold_for(self, subject: Subject, plays: [Play]) -> Bool {
  every time: Int { @tally(plays, subject, time) <= @on(subject).plays }
}
