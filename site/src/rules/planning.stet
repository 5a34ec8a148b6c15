// Sets up a new show, with the news on every hour.
import json { Json }
import ./shows { Show }
import ./slots { Announcement, Play }
import ./times { Length, Time, day, hour, minute }

// An announcement that goes out at the same minute of every hour.
pub data Spot { name: Text, minutes_past: MinutesPast, seconds: Length }
pub type MinutesPast = Int where 0 <= it <= 59, "Enter from 0 to 59 minutes."

pub data Format {
  name: Text = "",
  seconds: Length = 7200,
  news_seconds: Length = 180,
  spots: List<Spot> = [],
}

pub Format is Json

pub table Problem  | advice: Str {
  cuts_in          | "The show would start or end in the middle of an announcement."
  spots_overlap    | "Two announcements would overlap."
  clashes_with_log | "A song that has aired would overlap an announcement or the end of this show."
}

// The start that's meant by a time of day: the last one, if that show would still be on, or else
// the next.
pub fn start_for(of_day: Int, seconds: Length, now: Time) -> Time {
  last = times.latest(of_day, now)
  if last + seconds > now { last } else { last + day }
}

// An hour's `number` counts from the start of 1970.
spec fn is_the_news(fixed: Announcement, format: Format, number: Int) -> Bool {
  fixed.is_news and fixed.start == number * 3600 and fixed.seconds == format.news_seconds
}

spec fn is_the_spot(fixed: Announcement, spot: Spot, number: Int) -> Bool {
  not fixed.is_news
    and fixed.name == spot.name
    and fixed.start == number * 3600 + spot.minutes_past * 60
    and fixed.seconds == spot.seconds
}

// Whether all of an hour's announcements that are due between these times are there.
pub spec fn has_hour(
  all: [Announcement],
  format: Format,
  number: Int,
  start: Int,
  end: Int,
) -> Bool {
  (if start <= number * 3600 < end {
    any fixed in all { is_the_news(fixed, format, number) }
  })
    and every spot in format.spots {
      if start <= number * 3600 + spot.minutes_past * 60 < end {
        any fixed in all { is_the_spot(fixed, spot, number) }
      }
    }
}

pub spec fn is_in_format(fixed: Announcement, format: Format) -> Bool {
  is_the_news(fixed, format, fixed.start / 3600)
    or any spot in format.spots { is_the_spot(fixed, spot, fixed.start / 3600) }
}

// `earlier` is what the show before leaves, which the limits go on counting.
pub fn new_show(format: Format, start: Time, earlier: [Play]) -> Show fails Problem {
  proved require slots.ids_differ(earlier)

  // It runs when it was asked to, and it has the earlier songs, just as they were.
  claim if succeeds {
    result.start == start and result.end == start + format.seconds and result.plays == earlier
  }

  // No hour in the show is without its news, or any of its other announcements.
  claim if succeeds {
    every number: Int {
      has_hour(result.announcements, format, number, result.start, result.end)
    }
  }

  // Nothing else is fixed, and so there's no news off the hour.
  claim if succeeds {
    every fixed in result.announcements { is_in_format(fixed, format) }
  }

  end: Time = start + format.seconds
  announcements = hourly(format, start, end)
  if announcements.any(fixed => fixed.start < start or fixed.end() > end) { fail Problem.cuts_in }

  empty = Show.of(format.name, start, end, announcements) else fail Problem.spots_overlap
  show = empty.with_plays(earlier) catch _ { fail Problem.clashes_with_log }
  if show.plays != earlier { fail Problem.clashes_with_log }
  show
}

// Every announcement that has a second between these times, in order.
fn hourly(format: Format, start: Time, end: Time) -> List<Announcement> {
  claim every number: Int { has_hour(result, format, number, start, end) }
  claim every fixed in result { is_in_format(fixed, format) }

  var found = List<Announcement>()
  for number in start / hour - 1..=end / hour {
    // Every earlier hour is complete, and neither dropping what's outside the show nor sorting
    // spoils that.
    invariant every done: Int {
      if done < number { has_hour(found, format, done, start, end) }
    }

    top = number * hour
    found.push(Announcement {
      name: "News",
      start: top,
      seconds: format.news_seconds,
      is_news: true,
    })

    for i, spot in format.spots {
      invariant every done: Int {
        if done < number { has_hour(found, format, done, start, end) }
      }

      invariant every fixed in found { is_in_format(fixed, format) }
      invariant every k in 0..i {
        any fixed in found { is_the_spot(fixed, format.spots[k], number) }
      }

      found.push(Announcement {
        name: spot.name,
        start: top + spot.minutes_past * minute,
        seconds: spot.seconds,
      })
    }
  }

  found.retain(fixed => times.overlap(fixed.start, fixed.end(), start, end))
  found.sort_by(fixed => fixed.start)
  found
}

// What a show leaves to the next, which begins at `start`: the songs of the last day, which is the
// longest that a limit can look back, and the queued ones that end by then. `shift` is added to
// their times, for when the clocks have changed since that show began.
pub fn carried_over(show: Show, now: Time, shift: Int, start: Time) -> List<Play> {
  claim slots.ids_differ(result)

  // No limit forgets a song because a new show has begun, and no song that it replaces counts.
  claim every play in show.plays {
    if play.start <= now < play.start + 1440 * 60
        or (play.start > now and play.end() + shift <= start) {
      result.any(kept => kept.track == play.track and kept.start == play.start + shift)
    }
  }

  claim every kept in result {
    show.plays.any(
      play => (play.start <= now or kept.end() <= start)
        and kept.track == play.track
        and kept.start == play.start + shift
    )
  }

  // A song that's still to air has the announcements of the show that it was queued in, which for
  // one that was kept before isn't this one.
  claim every play in show.plays {
    every kept in result {
      if kept.id == play.id and play.start > now {
        own = if play.start >= show.start { show.announcements } else { play.own_announcements }
        kept.own_announcements.size == own.size and every i, fixed in own {
          kept.own_announcements[i].start == fixed.start + shift
            and kept.own_announcements[i].seconds == fixed.seconds
        }
      }
    }
  }

  show.plays
    .filter(play => now - day < play.start and (play.start <= now or play.end() + shift <= start))
    .map(play => Play {
      ..copy play,
      start: play.start + shift,
      own_announcements: announcements_for(play, show, now)
        .map(fixed => Announcement { ..copy fixed, start: fixed.start + shift }),
    })
}

// A song that has started can't be pushed, and so it needs none.
fn announcements_for(play: Play, show: Show, now: Time) -> [Announcement] {
  if play.start <= now { return [] }
  if show.is_from_last_show(play) { play.own_announcements } else { show.announcements }
}
