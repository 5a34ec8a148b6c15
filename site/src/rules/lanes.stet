// What the timeline draws for one limit: the plays that count toward it, and when it's closed.
import ./limits { CleanHours, Limits }
import ./slots { Play }
import ./times { day }
import ./tracks { Subject, Track }

// One more play at a closed time would be one too many. The last play of that crowd is either
// behind it or still ahead.
pub type Cause = behind | ahead | clean_hours
pub data Closed { from: Int, until: Int, cause: Cause }

// `track` is one that counts toward the subject, and gives its name.
pub data Lane { subject: Subject, track: Track, plays: List<Play>, closed: List<Closed> }

// The times from `from` to `until` that a timeline shows.
pub data Range { from: Int, until: Int }

pub fn lane(subject: Subject, track: Track, all: [Play], limits: Limits, range: Range) -> Lane {
  plays = all.filter(play => play.track.counts_toward(subject))
  var closed = crowded(plays, limits.on(subject), range)
  if subject is :explicit and limits.clean_hours is some(hours) {
    closed.append(clean(hours, range))
  }

  visible = closed.map(it => Closed {
    ..it,
    from: max(it.from, range.from),
    until: min(it.until, range.until),
  })

  Lane {
    subject,
    track,
    plays: plays.filter(play => play.end() > range.from),
    closed: visible.filter(it => it.from < it.until),
  }
}

// Each run of plays that uses up the limit closes every time that could share a window with it all.
fn crowded(plays: [Play], limit: limits.Limit, range: Range) -> List<Closed> {
  if limit.plays == 0 {
    return [Closed { from: range.from, until: range.until, cause: :behind }]
  }

  var closed = List<Closed>()
  for i in limit.plays - 1..plays.size {
    (first, last) = (plays[i + 1 - limit.plays].start, plays[i].start)
    if last - first >= limit.window() { continue }
    closed.push(Closed { from: last - limit.window() + 1, until: last, cause: :ahead })
    closed.push(Closed { from: last, until: first + limit.window(), cause: :behind })
  }

  closed
}

fn clean(hours: CleanHours, range: Range) -> List<Closed> {
  var closed = List<Closed>()
  for date in range.from.floor_div(day) - 1..=range.until.floor_div(day) {
    from = date * day + hours.from
    closed.push(Closed { from, until: from + hours.length(), cause: :clean_hours })
  }

  closed
}

pub fn Lane.is_closed_at(self, time: Int) -> Bool { @closed.any(it => it.from <= time < it.until) }

// A lane for each credited artist, and for each other limit that has a bearing on this track.
pub fn for_track(track: Track, plays: [Play], limits: Limits, range: Range) -> List<Lane> {
  track.subjects()
    .map(subject => lane(subject, track, plays, limits, range))
    .filter(it => it.subject is :artist(_) or not it.plays.is_empty() or not it.closed.is_empty())
}

// A lane for each artist who couldn't have another song at this time.
pub fn of_closed_artists(plays: [Play], limits: Limits, range: Range, time: Int) -> List<Lane> {
  var found = List<Lane>(), seen = Set<Text>()
  for play in plays {
    for artist in play.track.artists {
      if not seen.add(artist.key) { continue }
      candidate = lane(:artist(artist.key), play.track, plays, limits, range)
      if candidate.is_closed_at(time) { found.push(candidate) }
    }
  }

  found
}
