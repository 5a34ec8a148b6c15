// Sets up a new show, with the news on every hour.
import json { Json }
import ./shows { Show }
import ./slots { Announcement, Play }
import ./times { Length, Time, day, hour, minute }

// An announcement that goes out at the same minute of every hour.
pub data Spot { name: Text, minutes_past: MinutesPast, seconds: Length }
pub type MinutesPast = Int where 0 <= it <= 59, "Enter from 0 to 59 minutes."

pub data Format {
  name: Text = "",
  seconds: Length = 7200,
  news_seconds: Length = 180,
  spots: List<Spot> = [],
}

pub Format is Json

pub table Problem  | advice: Str {
  cuts_in          | "The show would start or end in the middle of an announcement."
  spots_overlap    | "Two announcements would overlap."
  clashes_with_log | "A song that has aired would overlap an announcement or the end of this show."
}

// The start that's meant by a time of day: the last one, if that show would still be on, or else
// the next.
pub fn start_for(of_day: Int, seconds: Length, now: Time) -> Time {
  last = times.latest(of_day, now)
  if last + seconds > now { last } else { last + day }
}

// `aired` is what went out before, which the limits go on counting.
pub fn new_show(format: Format, start: Time, aired: [Play]) -> Show fails Problem {
  end: Time = start + format.seconds
  announcements = hourly(format, start, end)
  if announcements.any(fixed => fixed.start < start or fixed.end() > end) { fail Problem.cuts_in }

  empty = Show.of(format.name, start, end, announcements) else fail Problem.spots_overlap
  show = empty.with_plays(aired) catch _ { fail Problem.clashes_with_log }
  if show.plays != aired { fail Problem.clashes_with_log }
  show
}

// Every announcement that has a second between these times, in order.
fn hourly(format: Format, start: Time, end: Time) -> List<Announcement> {
  var found = List<Announcement>()
  for number in start / hour - 1..=end / hour {
    top = number * hour
    found.push(Announcement {
      name: "News",
      start: top,
      seconds: format.news_seconds,
      is_news: true,
    })

    for spot in format.spots {
      found.push(Announcement {
        name: spot.name,
        start: top + spot.minutes_past * minute,
        seconds: spot.seconds,
      })
    }
  }

  found.retain(fixed => times.overlap(fixed.start, fixed.end(), start, end))
  found.sort_by(fixed => fixed.start)
  found
}

// The songs of the last day, which is the longest that a limit can look back. `shift` is added to
// their times, for when the clocks have changed since that show began.
pub fn carried_over(show: Show, now: Time, shift: Int) -> List<Play> {
  show.started_between(max(now - day, 0), now)
    .map(play => Play { ..copy play, start: play.start + shift })
}
