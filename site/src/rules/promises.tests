// The search is compared with a slow, plain model that shares none of its code. Its times are
// seconds from 21:00. Everything else is in whole minutes, so an answer can only be on a minute, or
// one second past it if that pushes a queued song over the news.
import ./fixtures { at, show_of, track }
import ./limits { Limit, Limits, usual_limits }
import ./requests { Request }
import ./tracks { Track }
import ./shows

type Act = ann | bo | cy | di
type Minutes = Int where 1 <= it <= 12
type Wait = Int where 0 <= it <= 9
data Song { lead: Act, guest: Act?, minutes: Minutes }
data Aired { song: Song, start: Int }

const window_minutes = 25
const allowed = 2
const show_end = 7200

fn Aired.end(self) -> Int { @start + @song.minutes * 60 }

fn credits(song: Song, act: Act) -> Bool { song.lead == act or song.guest == act }

fn is_legal(log: [Aired]) -> Bool {
  for first in log {
    window = log.filter(it => first.start <= it.start < first.start + window_minutes * 60)
    if Act.all.any(act => window.count(it => credits(it.song, act)) > allowed) { return false }
  }

  log.all(it => it.end() <= show_end)
}

// Puts the song after the others, no sooner than `from`.
fn appended(log: [Aired], song: Song, from: Int) -> List<Aired> {
  var next = Aired { song, start: max(from, log.last().map(it => it.end()) else 0) }
  if next.start < 3780 and next.end() > 3600 { next.start = 3780 }
  log + [next]
}

fn plain_earliest(log: [Aired], song: Song, now: Int, can_move: Bool) -> Int? {
  for start in now..show_end {
    if start % 60 > 1 { continue }
    var tried = appended(log.filter(it => it.start < start or it.start <= now), song, start)
    position = tried.size - 1
    if tried[position].start != start { continue }
    for it in log[position..] { tried = appended(tried, it.song, it.start) }
    if is_legal(tried) and (can_move or tried[position + 1..] == log[position..]) { return start }
  }

  none
}

fn as_track(song: Song, title: Str) -> Track {
  guest = if song.guest is some(act) { "+{act.name}" } else { "" }
  track(title, "{song.lead.name}{guest}", seconds: song.minutes * 60)
}

type Now = Int where 0 <= it <= 119

test "the search agrees with a plain model" (
  songs: [(Wait, Song)],
  song: Song,
  now: Now,
  can_move_queue: Bool,
) {
  set_time_limit(120s)

  var log = List<Aired>()
  for (wait, next) in songs {
    from = log.last().map(it => it.end()) else 0
    longer = appended(log, next, from + wait * 60)
    if is_legal(longer) { log = longer }
  }

  question = Question {
    request: Request { track: as_track(song, "Request"), can_move_queue },
    show: show_of_log(log),
    limits: Limits { ..usual_limits, artist: Limit { plays: allowed, minutes: window_minutes } },
    now: at("21:00") + now * 60,
  }

  expect question.earliest(question.now)?.start
    == plain_earliest(log, song, now * 60, can_move_queue).map(start => at("21:00") + start)
}

fn show_of_log(log: [Aired]) -> shows.Show {
  plays = log.map(it => Play {
    id: it.start,
    track: as_track(it.song, "Song {it.start}"),
    start: at("21:00") + it.start,
  })

  show_of([]).with_plays(plays) catch _ { panic("the log overruns") }
}
