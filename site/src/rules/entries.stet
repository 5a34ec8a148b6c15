// A track as someone typed it, in a form or a spreadsheet, and how that becomes a Track.
import ./credits { Credits }
import ./names { Name }
import ./times
import ./tracks { Track }

// What a version is called if it has no name of its own.
pub const usual_version = "Original"

pub data Entry {
  title: Text = "",
  version: Text = "",
  artists: List<Text> = [],
  album: Text = "",
  length: Text = "",
  is_explicit: Bool = false,
}

pub table Mistake | advice: Str {
  no_title        | "Give the track a title."
  no_artist       | "Credit at least one artist."
  bad_length      | "Give the length in minutes and seconds, as in 3:45."
  bad_explicit    | "Say yes or no in the explicit column."
}

pub fn Entry.of(track: Track) -> Entry {
  Entry {
    title: track.title.written,
    version: track.version,
    artists: track.artists.map(artist => copy artist.written),
    album: track.album?.written else "",
    length: times.length_text(track.seconds),
    is_explicit: track.is_explicit,
  }
}

pub fn Entry.to_track(self, id: Int) -> Track fails Mistake {
  // All that the limits go by is what was entered.
  claim if succeeds {
    result.id == id
      and result.artists == Credits.of(@title, @version, @artists).artists
      and result.title == Credits.of(@title, @version, @artists).title
      and result.album == Name.of(@album)
      and result.seconds == times.read_length(@length)
      and result.is_explicit == @is_explicit
  }

  claim if succeeds {
    every credit in @artists { credits.is_credited(credit, result.artists) }
  }

  // It's only refused for what it lacks.
  claim succeeds
    == (Credits.of(@title, @version, @artists).title is not none
      and not Credits.of(@title, @version, @artists).artists.is_empty()
      and times.read_length(@length) is not none)

  Credits { title, artists } = Credits.of(@title, @version, @artists)
  name = title else fail Mistake.no_title
  if artists.is_empty() { fail Mistake.no_artist }
  Track {
    id,
    title: name,
    version: if @version.is_blank() { usual_version } else { @version.trim() },
    artists,
    album: Name.of(@album),
    seconds: times.read_length(@length) else fail Mistake.bad_length,
    is_explicit: @is_explicit,
  }
}
