// The search is compared with a slow, plain model that shares none of its code. Its times are
// seconds from 21:00. Everything else is in whole minutes, so an answer can only be on a minute, or
// one second past it if that pushes a queued song over the news.
import random
import ./fixtures { at, show_of, track }
import ./gaps
import ./limits { CleanHours, Limit, Limits, usual_limits }
import ./requests { Request }
import ./tracks { Track }
import ./shows
import ./swaps

type Act = ann | bo | cy | di
type Record = shore | sampler
type Minutes = Int where 1 <= it <= 12
type Wait = Int where 0 <= it <= 9

// What's written after a title, which no limit takes any notice of.
table Note | written: Str {
  plain    | ""
  live     | " (Live)"
  remaster | " - 2011 Remaster"
}

data Song {
  title: Int,
  note: Note = :plain,
  lead: Act,
  guest: Act?,
  record: Record? = none,
  is_explicit: Bool = false,
  is_protected: Bool = false,
  minutes: Minutes,
}

data Aired { song: Song, start: Int }

// The model reads only the numbers in the limits.
data Case { log: List<Aired>, song: Song, now: Int, can_move_queue: Bool, limits: Limits }

const show_end = 7200
const news_start = 3600
const news_end = 3780

fn Aired.end(self) -> Int { @start + @song.minutes * 60 }

// What a limit is kept for.
type Count = song(title: Int, Act) | act(Act) | record(Record) | explicit

fn counts_of(song: Song) -> List<Count> {
  var found: List<Count> = [:song(song.title, song.lead), :act(song.lead)]
  if song.guest is some(act) { found.extend([:song(song.title, act), :act(act)]) }
  if song.record is some(record) { found.push(:record(record)) }
  if song.is_explicit { found.push(:explicit) }
  found
}

fn limit_for(count: Count, limits: Limits) -> Limit {
  match count {
    :song(_, _) => limits.song
    :act(_) => limits.artist
    :record(_) => limits.album
    :explicit => limits.explicit
  }
}

fn plays_between(log: [Aired], count: Count, from: Int, until: Int) -> Int {
  log.count(it => from <= it.start < until and counts_of(it.song).has(count))
}

// Goes round the clock from when the clean hours begin, a minute at a time.
fn rude_seconds(aired: Aired, limits: Limits) -> Int {
  if not aired.song.is_explicit { return 0 }
  hours = limits.clean_hours else return 0
  var minute: Int = hours.from, seconds = 0
  loop {
    from = minute - 21 * 3600
    seconds += max(0, min(from + 60, aired.end()) - max(from, aired.start))
    minute = (minute + 60) % 86_400
    if minute == hours.until { return seconds }
  }
}

// An audit of the whole log, with a window that opens at each song.
fn is_legal(log: [Aired], limits: Limits) -> Bool {
  for first in log {
    for count in counts_of(first.song) {
      limit = limit_for(count, limits)
      if plays_between(log, count, first.start, first.start + limit.minutes * 60) > limit.plays {
        return false
      }
    }
  }

  not log.any(it => rude_seconds(it, limits) > 0)
}

// How far a song is over each of its limits, and then its seconds in the clean hours.
fn excesses(aired: Aired, log: [Aired], limits: Limits) -> List<Int> {
  over = counts_of(aired.song).map(count => {
    limit = limit_for(count, limits)
    from = aired.start + 1 - limit.minutes * 60
    max(0, plays_between(log, count, from, aired.start + 1) - limit.plays)
  })

  over + [rude_seconds(aired, limits)]
}

// For a log that the DJ has already left in breach. The request is at `position` in `tried`.
fn is_no_worse(log: [Aired], tried: [Aired], position: Int, limits: Limits) -> Bool {
  if excesses(tried[position], tried, limits).sum() > 0 { return false }
  for i, was in log {
    before = excesses(was, log, limits)
    for k, excess in excesses(tried[if i < position { i } else { i + 1 }], tried, limits) {
      if excess > before[k] { return false }
    }
  }

  true
}

// Puts the song after the others, no sooner than `from`.
fn appended(log: [Aired], song: Song, from: Int) -> List<Aired> {
  var next = Aired { song, start: max(from, log.last().map(it => it.end()) else 0) }
  if next.start < news_end and next.end() > news_start { next.start = news_end }
  log + [next]
}

// The request's start, and the log with it in.
fn plain_earliest(case: Case) -> (Int, List<Aired>)? {
  (log, now, limits) = (case.log, case.now, case.limits)
  was_legal = is_legal(log, limits)
  for start in max(now, 0)..show_end {
    if start % 60 > 1 { continue }
    var tried = appended(log.filter(it => it.start < start or it.start <= now), case.song, start)
    position = tried.size - 1
    if tried[position].start != start { continue }
    for it in log[position..] { tried = appended(tried, it.song, it.start) }
    if tried.any(it => it.end() > show_end) { continue }
    if not case.can_move_queue and tried[position + 1..] != log[position..] { continue }
    works = if was_legal {
      is_legal(tried, limits)
    } else {
      is_no_worse(log, tried, position, limits)
    }

    if works { return (start, tried) }
  }

  none
}

// A song that would break a limit is left out, unless the DJ overrules those.
fn log_of(
  songs: [(Wait, Song)],
  limits: Limits,
  is_overruled: Bool = false,
  begins: Int = 0,
) -> List<Aired> {
  var log = List<Aired>()
  for (wait, next) in songs {
    from = log.last().map(it => it.end()) else begins
    longer = appended(log, next, from + wait * 60)
    if longer.any(it => it.end() > show_end) { continue }
    if is_overruled or is_legal(longer, limits) { log = longer }
  }

  log
}

fn as_track(song: Song) -> Track {
  guest = if song.guest is some(act) { "+{act.name}" } else { "" }
  track(
    "Song {song.title}{song.note.written}",
    "{song.lead.name}{guest}",
    seconds: song.minutes * 60,
    album: song.record.map(it => "{it.name}") else "",
    is_explicit: song.is_explicit,
  )
}

fn show_of_log(log: [Aired]) -> shows.Show {
  plays = log.map(it => Play {
    id: it.start,
    track: as_track(it.song),
    start: at("21:00") + it.start,
    protection: it.song.is_protected,
  })

  show_of([]).with_plays(plays) catch _ { panic("the log overruns") }
}

fn question_of(case: Case) -> Question {
  Question {
    request: Request { track: as_track(case.song), can_move_queue: case.can_move_queue },
    show: show_of_log(case.log),
    limits: case.limits,
    now: at("21:00") + case.now,
  }
}

fn expect_agreement(case: Case) {
  question = question_of(case)
  found = question.earliest(question.now)
  (start, log) = plain_earliest(case) else {
    expect found is none
    return
  }

  place = found else panic("the model has a place at {start}")
  expect place.start - at("21:00") == start
  expect place.show.plays.map(play => (play.start - at("21:00"), copy play.track))
    == log.map(it => (it.start, as_track(it.song)))
}

type Now = Int where 0 <= it <= 119
data Billing { lead: Act, guest: Act?, minutes: Minutes }

fn Billing.song(self, title: Int) -> Song {
  Song { title, lead: @lead, guest: @guest, minutes: @minutes }
}

test "the search agrees with a plain model of the artist limit" (
  songs: [(Wait, Billing)],
  song: Billing,
  now: Now,
  can_move_queue: Bool,
) {
  set_time_limit(120s)

  limits = Limits { ..usual_limits, artist: Limit { plays: 2, minutes: 25 } }
  log = log_of(List.filled_by(songs.size, i => (songs[i].0, songs[i].1.song(i))), limits)
  expect_agreement(Case { log, song: song.song(-1), now: now * 60, can_move_queue, limits })
}

fn drawn_song(edit dice: random.Rng) -> Song {
  Song {
    title: dice.below(3),
    note: Note.all[dice.below(3)],
    lead: Act.all[dice.below(4)],
    guest: Act.all.get(dice.below(10)),
    record: Record.all.get(dice.below(4)),
    is_explicit: dice.below(3) == 0,
    minutes: 1 + dice.below(8),
  }
}

fn drawn_limit(edit dice: random.Rng) -> Limit {
  Limit {
    plays: if dice.below(25) == 0 { 0 } else { 1 + dice.below(3) },
    minutes: 1 + dice.below(50),
  }
}

// These begin and end in or near the show, and half of them run round the clock.
fn drawn_clean_hours(edit dice: random.Rng) -> CleanHours? {
  if dice.below(3) == 0 { return none }
  CleanHours { from: at("20:50") + dice.below(140) * 60, until: at("20:50") + dice.below(140) * 60 }
}

// The log and the clock begin this many minutes before the show does.
fn drawn_case(edit dice: random.Rng, early: Int) -> Case {
  limits = Limits {
    song: drawn_limit(edit dice),
    artist: drawn_limit(edit dice),
    album: drawn_limit(edit dice),
    explicit: drawn_limit(edit dice),
    clean_hours: drawn_clean_hours(edit dice),
  }

  var songs = List<(Wait, Song)>()
  for _ in 0..dice.below(30) {
    songs.push((max(0, dice.below(20) - 10), drawn_song(edit dice)))
  }

  Case {
    log: log_of(songs, limits, is_overruled: dice.below(3) == 0, begins: -early * 60),
    song: drawn_song(edit dice),
    now: if early == 0 { dice.below(120) * 60 } else { (dice.below(early) - early) * 60 },
    can_move_queue: dice.below(3) > 0,
    limits,
  }
}

// A generated list is mostly short, and a limit only bites in a busy show. So these go by a seed.
test "the search agrees with a plain model of every limit, even in a show that's in breach" (
  seed: u64,
) {
  set_time_limit(120s)

  var dice = random.new(seed)
  for _ in 0..5 { expect_agreement(drawn_case(edit dice, 0)) }
}

test "the search agrees with that model while the last show has songs to air" (seed: u64) {
  set_time_limit(120s)

  var dice = random.new(seed)
  for _ in 0..2 { expect_agreement(drawn_case(edit dice, 30)) }
}

// `tried` is the log of `rest`, which lacks the dropped song, with the request in it at `start`.
fn plain_closed_up(rest: Case, dropped: Aired, start: Int, tried: [Aired]) -> List<Aired> {
  if not rest.can_move_queue { return tried }
  request = tried.count(it => it.start < start)
  due = rest.log.find_where(it => it.start == dropped.end()) else return tried
  first = if due < request { due } else { due + 1 }

  // It goes back a second at a time, for as long as that second is open.
  var sooner: Int = tried[first].start
  while sooner > dropped.start
      and not (news_start < sooner <= news_end)
      and not tried.any(it => it.start < sooner <= it.end()) {
    sooner -= 1
  }

  var closed: List<Aired> = tried
  for i in first..tried.size {
    if i == request or (i > first and tried[i].start != tried[i - 1].end()) { break }
    closed[i].start -= tried[first].start - sooner
  }

  if is_no_worse(rest.log, closed, request, rest.limits) { closed } else { tried }
}

// `due` is the dropped song's start, and `sooner` has the amount for each song that starts sooner.
data Offered { start: Int, pushed: Int, due: Int, sooner: List<Int>, starts: List<Int> }

fn plain_offer(case: Case) -> List<Offered> {
  plain_start = plain_earliest(case).map(found => found.0) else show_end
  requested = counts_of(case.song).filter(count => count is :song(_, _))
  var found = List<Offered>()
  for dropped in case.log {
    if dropped.start <= case.now or dropped.start < 0 or dropped.song.is_protected { continue }
    if counts_of(dropped.song).any(count => requested.has(count)) { continue }
    rest = Case { ..case, log: case.log.filter(it => it != dropped) }
    (start, tried) = plain_earliest(rest) else continue
    if start >= plain_start { continue }
    log = plain_closed_up(rest, dropped, start, tried)
    after = log.filter(it => it.start != start)
    gains = List.filled_by(after.size, i => rest.log[i].start - after[i].start)
    found.push(Offered {
      start,
      pushed: gains.count(gain => gain < 0),
      due: dropped.start,
      sooner: gains.filter(gain => gain > 0),
      starts: log.map(it => it.start),
    })
  }

  found.sort_by(it => (it.start, it.pushed, -it.due))
  found[..min(3, found.size)]
}

fn as_offered(swap: swaps.Swap) -> Offered {
  Offered {
    start: swap.place.start - at("21:00"),
    pushed: swap.moved,
    due: swap.dropped.start - at("21:00"),
    sooner: if swap.gap is :closed(songs, seconds) { List.filled(songs, seconds) } else { [] },
    starts: swap.place.show.plays.map(play => play.start - at("21:00")),
  }
}

// A swap is wanted most when the show is full, so half of these are filled to the end.
test "the offer of swaps agrees with that model, tried without each song in turn" (seed: u64) {
  set_time_limit(120s)

  var dice = random.new(seed)
  var case = drawn_case(edit dice, if dice.below(4) == 0 { 30 } else { 0 })
  for _ in 0..30 * dice.below(2) {
    song = Song { ..drawn_song(edit dice), title: dice.below(20) }
    longer = appended(case.log, song, 0)
    if longer.all(it => it.end() <= show_end) { case.log = longer }
  }

  for edit it in case.log { it.song.is_protected = dice.below(5) == 0 }
  question = question_of(case)
  offer = swaps.offer(question, question.earliest(question.now)?.start else question.show.end)
  expect offer.map(swap => as_offered(swap)) == plain_offer(case)
}

// Few swaps on offer have a gap that can't be closed, so this drops any song from a tight queue.
test "closing up agrees with that model, whether or not the swap would be offered" (seed: u64) {
  set_time_limit(120s)

  var dice = random.new(seed)
  var case = Case { ..drawn_case(edit dice, 0), now: -60, can_move_queue: true }
  songs = List.filled_by(25, _ => (Wait(Int(dice.below(8) == 0)), drawn_song(edit dice)))
  case.log = log_of(songs, case.limits, is_overruled: dice.below(3) == 0)
  question = question_of(case)
  for i, dropped in question.show.plays {
    if dice.below(4) > 0 { continue }
    rest = swaps.without(question, dropped)
    place = rest.earliest(at("21:00") + dice.below(90) * 60) else continue
    start = place.start - at("21:00")
    plain_rest = Case { ..case, log: case.log.filter(it => it != case.log[i]) }
    var tried = appended(plain_rest.log.filter(it => it.start < start), case.song, start)
    for it in plain_rest.log[tried.size - 1..] { tried = appended(tried, it.song, it.start) }
    expect gaps.close(rest, dropped, place).0.plays.map(play => play.start - at("21:00"))
      == plain_closed_up(plain_rest, case.log[i], start, tried).map(it => it.start)
  }
}
