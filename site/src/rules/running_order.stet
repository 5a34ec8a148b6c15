// The show as a list of lines that accounts for every second of it.
import ./shows { Show }
import ./slots { Announcement, Play }
import ./times { Time }

// Open time is whatever nothing is scheduled in, which the DJ fills by talking.
pub type Content = song(Play) | announcement(Announcement) | open

pub data Line { start: Time, end: Time, content: Content } where start < end

pub fn Line.seconds(self) -> Int { @end - @start }

// Whether a line is just what the schedule has at that time. A song from the show before may run
// into this one, and only its part in this one is listed.
spec fn Line.is_true_of(self, show: Show) -> Bool {
  match @content {
    :song(play) =>
      show.plays.has(play) and @start == max(play.start, show.start) and @end == play.end()
    :announcement(fixed) =>
      show.announcements.has(fixed) and @start == fixed.start and @end == fixed.end()
    :open => (every play in show.plays { play.end() <= @start or @end <= play.start })
      and every fixed in show.announcements { fixed.end() <= @start or @end <= fixed.start }
  }
}

pub fn lines(show: Show) -> List<Line> {
  claim every line in result { line.is_true_of(show) }

  // No song in the show is left out, and no announcement.
  claim every play in show.plays {
    if play.end() > show.start {
      any line in result { line.content == :song(play) }
    }
  }

  claim every fixed in show.announcements {
    any line in result { line.content == :announcement(fixed) }
  }

  // One that ends before the show starts has no line, and so adds nothing to the totals.
  claim every line in result {
    if line.content is :song(play) { play.end() > show.start }
  }

  // Each line starts on the second that the one before it ends, and they add up to the whole show.
  claim result.size > 0
    and result[0].start == show.start
    and result[result.size - 1].end == show.end
  claim every i in 1..result.size { result[i].start == result[i - 1].end }
  claim every later in 0..result.size {
    every earlier in 0..later { result[earlier].end <= result[later].start }
  }

  claim result.sum(line => line.seconds()) == show.end - show.start

  var found = List<Line>(), time: Time = show.start
  while time < show.end {
    invariant time == (found.last()?.end else show.start)
    invariant every play in show.plays {
      if show.start < play.end() <= time {
        any line in found { line.content == :song(play) }
      }
    }

    invariant every fixed in show.announcements {
      if fixed.end() <= time {
        any line in found { line.content == :announcement(fixed) }
      }
    }

    line = line_from(show, time)
    time = line.end
    found.push(line)
  }

  found
}

// What's on air and still to come, beginning with any of the last show's songs.
pub fn to_come(show: Show, now: Time) -> List<Line> {
  // No song is out of sight before it has ended, and none is listed that the show doesn't have.
  claim every play in show.plays {
    if play.end() > now {
      any line in result { line.content == :song(play) }
    }
  }

  claim every line in result {
    if line.content is :song(play) { show.plays.has(play) }
  }

  // One that runs into this show has its line among the show's own.
  earlier = show.plays
    .filter(play => play.end() > now and show.starts_after(play))
    .map(play => Line { start: play.start, end: play.end(), content: :song(copy play) })
  earlier + lines(show).filter(line => line.end > now)
}

// Whether nothing in the show is halfway through at this time.
spec fn is_boundary(show: Show, time: Time) -> Bool {
  (every fixed in show.announcements { not (fixed.start < time < fixed.end()) })
    and (time == show.start or every play in show.plays { not (play.start < time < play.end()) })
}

fn line_from(show: Show, start: Time) -> Line {
  proved require show.start <= start < show.end and is_boundary(show, start)
  claim result.start == start and result.end <= show.end
  claim result.is_true_of(show) and is_boundary(show, result.end)

  if show.play_at(start) is some(play) {
    return Line { start, end: play.end(), content: :song(play) }
  }

  if show.announcement_at(start) is some(fixed) {
    return Line { start, end: fixed.end(), content: :announcement(fixed) }
  }

  next_song = show.plays.first_where(play => play.start > start)?.start else show.end
  next_fixed = show.announcements.first_where(fixed => fixed.start > start)?.start else show.end
  Line { start, end: min(next_song, next_fixed), content: :open }
}

// The show's seconds, by what they're spent on.
pub data Totals { music: Int = 0, announcements: Int = 0, open: Int = 0 }

pub fn totals(show: Show) -> Totals {
  claim result.music + result.announcements + result.open == show.end - show.start

  // Each is the sum of its own lines, so no second is put under the wrong heading.
  claim result.music
    == lines(show).sum(line => if line.content is :song(_) { line.seconds() } else { 0 })
  claim result.open
    == lines(show).sum(line => if line.content is :open { line.seconds() } else { 0 })

  var spent = Totals {}
  all = lines(show)
  for i, line in all {
    invariant spent.music + spent.announcements + spent.open == all[..i].sum(it => it.seconds())

    match line.content {
      :song(_) => spent.music += line.seconds()
      :announcement(_) => spent.announcements += line.seconds()
      :open => spent.open += line.seconds()
    }
  }

  spent
}
