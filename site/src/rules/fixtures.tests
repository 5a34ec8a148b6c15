// Short ways to write the values that the rules' tests need.
import ./libraries { Library }
import ./limits { Limit, Limits, usual_limits }
import ./names { Name }
import ./requests { Question, Request }
import ./shows { Show }
import ./slots { Announcement, Play }
import ./times { Length, Time }
import ./tracks { Track }

pub fn name(text: Str) -> Name { Name.of(text) else panic("the name is blank") }

// Several artists are written as "Ann+Bo".
pub fn track(
  title: Str,
  artists: Str,
  seconds: Length = 180,
  album: Str = "",
  is_explicit: Bool = false,
) -> Track {
  Track {
    id: 0,
    title: name(title),
    version: "",
    artists: artists.split('+').list().map(artist => name(artist)),
    album: Name.of(album),
    seconds,
    is_explicit,
  }
}

// A library of two songs, one of which has two versions. Their ids are 1, 2 and 3.
pub fn shelf() -> Library {
  var library = Library()
  _ = library.add_new([
    track("Low Tide", "Ann", album: "Shore"),
    track("Tide", "Bo+Inés"),
    Track { ..track("Tide", "Bo"), version: "Live" },
  ])
  library
}

// A time on the first day, written as "21:07:45" or "21:07".
pub fn at(text: Str) -> Time {
  times.read_length(if text.size == 5 { "{text}:00" } else { text }) else panic("that's no time")
}

// A show from 21:00 to 23:00, with three minutes of news at 22:00, and these songs at these times.
pub fn show_of(songs: [(Str, Track)]) -> Show {
  news = Announcement { name: "News", start: at("22:00"), seconds: 180, is_news: true }
  show = Show.of("Test", at("21:00"), at("23:00"), [news]) else panic("the news fits")
  var plays = List<Play>()
  for id, (start, song) in songs { plays.push(Play { id, track: song, start: at(start) }) }
  show.with_plays(plays) catch _ { panic("the songs overrun") }
}

// The example limits, but with one play of an artist in an hour.
pub const one_an_hour = Limits { ..usual_limits, artist: Limit { plays: 1, minutes: 60 } }

// A request in that show, under those limits.
pub fn ask(song: Track, now: Str, songs: [(Str, Track)], can_move_queue: Bool = true) -> Question {
  request = Request { track: song, can_move_queue }
  Question { request, show: show_of(songs), limits: one_an_hour, now: at(now) }
}

// Each song with its start, as in "21:07:45 Tide".
pub fn listing(show: Show) -> List<Text> {
  show.plays.map(play => "{times.to_the_second(play.start)} {play.track.title}")
}
