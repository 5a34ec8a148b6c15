// A recording, and the things that it counts toward.
import json { Json }
import text_search
import ./names { Name }
import ./times { Length }

// One version of a song. A radio edit and an album version are two tracks.
pub data Track {
  key id: Int,
  title: Name,
  version: Text,
  artists: List<Name>,
  album: Name?,
  seconds: Length,
  is_explicit: Bool,
} where artists.size > 0

pub Track is Json

// Something that the station limits. The texts are the keys of names, and the stem of a title.
pub type Subject = song(stem: Text, artist: Text) | artist(Text) | album(Text) | explicit

// What the library files a song's versions under. The song limit goes by a wider rule.
pub data Song { title: Text, lead_artist: Text }

// Every version of a song has the same title and the same first artist.
pub fn Track.song(self) -> Song { Song { title: @title.key, lead_artist: @artists[0].key } }

pub fn Track.is_same_version_as(self, other: Track) -> Bool {
  @title.key == other.title.key
    and @artists[0].key == other.artists[0].key
    and text_search.equals_no_case(@version, other.version)
}

pub fn Track.counts_toward(self, subject: Subject) -> Bool {
  match subject {
    :song(stem, key) => @title.stem == stem and @artists.any(artist => artist.key == key)
    :artist(key) => @artists.any(artist => artist.key == key)
    :album(key) => @album is some(album) and album.key == key
    :explicit => @is_explicit
  }
}

// Whether the song limit counts the two as one song.
pub fn Track.counts_as(self, other: Track) -> Bool {
  claim result == any subject: Subject {
    subject is :song(_, _) and @counts_toward(subject) and other.counts_toward(subject)
  }

  other.artists.any(artist => @counts_toward(:song(other.title.stem, artist.key)))
}

// All that a play of this track counts toward.
pub fn Track.subjects(self) -> List<Subject> {
  claim every subject: Subject { result.has(subject) == @counts_toward(subject) }

  // A collaboration counts toward every credited artist.
  claim every artist in @artists { result.has(:artist(artist.key)) }

  var subjects = @artists.map(artist => Subject.song(@title.stem, artist.key))
  subjects.append(@artists.map(artist => Subject.artist(artist.key)))
  if @album is some(album) { subjects.push(:album(album.key)) }
  if @is_explicit { subjects.push(:explicit) }
  subjects
}

// The artists, as in "Mara Voss, Kid Meridian & Juno Park".
pub fn Track.credit(self) -> Text {
  names = @artists.map(artist => copy artist.written)
  if names.size == 1 { return names[0] }
  "{names[..names.size - 1].join(", ")} & {names[names.size - 1]}"
}
