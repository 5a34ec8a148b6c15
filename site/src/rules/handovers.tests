// Runs one show after another, and remembers for itself which show each song was queued in.
import json
import random
import ./edits { Correction, Edit }
import ./fixtures { at, listing, track }
import ./limits { usual_limits }
import ./planning { Format, Spot }
import ./requests { Question, Request }
import ./sessions { Session }
import ./shows { Show }
import ./slots { Announcement, Play }
import ./times { Time }
import ./tracks { Track }

// `homes` has the announcements of each title's own show, in UTC, as `device` is.
data Studio {
  session: Session,
  device: Time,
  offset: Int = 0,
  homes: Map<Text, List<Announcement>> = Map(),
}

fn Studio.now(self) -> Time { @device + @offset }

// Each show has weather at a minute of its own, and may start while the last is still on. The
// clocks may have changed.
fn Studio.hand_over(edit self, edit dice: random.Rng) {
  offset = [@offset, @offset, @offset, 0, 3600, -1800][dice.below(6)]
  weather = Spot { name: "Weather", minutes_past: 4 + dice.below(55), seconds: 60 }
  start = ((@device + offset) / 60 + dice.below(if @homes.is_empty() { 1 } else { 150 })) * 60
  format = Format { spots: [weather] }
  @session = @session.next(format, start % times.day, @device, offset) catch _ { return }
  @offset = offset
}

fn Studio.queue(edit self, edit dice: random.Rng) {
  (title, show) = ("Song {@homes.size}", copy @session.show)
  request = Request { track: track(title, title, seconds: 60 * (1 + dice.below(12))) }
  asked = Question { request, show, limits: usual_limits, now: @now() }
  place = asked.earliest(max(@now(), show.start) + 60 * dice.below(70)) else return
  @session.insert(asked, place.start, none) catch _ { panic("that place was just found") }
  @homes[title] =
    show.announcements.map(it => Announcement { ..copy it, start: it.start - @offset })
}

// The announcements of their own shows that these plays overlap.
fn Studio.talked_over(self, plays: [Play]) -> List<Announcement> {
  plays.flat_map(
    play => (@homes.get(play.track.title.written) else [])
      .map(it => Announcement { ..copy it, start: it.start + @offset })
      .filter(
        it => play.start < it.start + it.seconds and it.start < play.start + play.track.seconds
      )
  )
}

// Whole minutes make ties likely, and one second more tries the other side of those.
fn Studio.drawn_edit(self, edit dice: random.Rng) -> Edit {
  seconds = 60 * (1 + dice.below(30)) + dice.below(2)
  queue = @session.show.queue(@now())
  song = queue.get(dice.below(queue.size + 2))?.track
    else return :log(track("Logged", "Lu", seconds: seconds), @now() - 60 * dice.below(3))
  :correct(Correction { was: song, track: Track { ..song, seconds } })
}

// The show with nothing but its songs' times and its own announcements.
fn without_memory(show: Show) -> Show {
  empty = Show.of(show.name, show.start, show.end, show.announcements) else panic("it was a show")
  empty.with_plays(show.plays.map(it => Play { id: it.id, track: it.track, start: it.start }))
}

fn Studio.expect_edit(edit self, change: Edit) {
  (before, now) = (copy @session, @now())
  pushed = edits.edited(without_memory(before.show), now, change) catch _ {
    expect @session.apply(change, now) fails _
    return
  }

  if @talked_over(pushed.plays).first() is some(fixed) {
    refusal = edits.Refusal.kept_runs_into(fixed)
    expect @session.apply(change, now) fails refusal
    expect @session == before
  } else {
    @session.apply(change, now)
    expect listing(@session.show) == listing(pushed)
  }
}

test "no song ever overlaps an announcement of its own show, and any other push is made" (
  seed: u64,
) {
  var dice = random.new(seed)
  var studio = Studio {
    session: Session.rehearsal(fixtures.show_of([]), 0),
    device: 2 * times.day + at("09:05"),
  }

  while studio.session.clock is not :live(_) { studio.hand_over(edit dice) }
  for _ in 0..60 {
    match dice.below(12) {
      0 => studio.hand_over(edit dice)
      1 => studio.device += 60 * dice.below(15)
      2 => studio.session = json.decode<Session>(json.encode(studio.session))
      3..=6 => studio.queue(edit dice)
      else => studio.expect_edit(studio.drawn_edit(edit dice))
    }

    expect studio.talked_over(studio.session.show.plays) == []
  }
}
