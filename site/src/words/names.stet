// What songs, artists and announcements are called.
part of words

pub fn quoted(track: Track) -> Text { "“{track.title}”" }

// As in "“Heron” by Wren Adeyemi (Original)".
pub fn full_name(track: Track) -> Text { "{quoted(track)} by {track.credit()} ({track.version})" }

// What an announcement is called within a sentence.
fn announcement_name(fixed: Announcement) -> Text {
  if fixed.is_news { "the {to_the_minute(fixed.start)} news" } else { fixed.name }
}

pub fn counts_as_one(artist: Name) -> Text { "“{artist}” counts as one artist." }

// For a name in the library that may be several artists.
pub fn doubt(artist: Name) -> Text {
  "{counts_as_one(artist)} If it's several, edit the track in the Library to part them."
}
