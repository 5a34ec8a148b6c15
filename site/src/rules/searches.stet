// Finds the library's songs and artists from what the DJ has typed.
import unicode
import ./libraries { Library }
import ./names { Name }
import ./tracks { Song, Track }

// The search for a song makes up to two passes through the library, and lists them in this order.
type Pass = as_typed | without_punctuation

// A listener says "Tide by Ann and the Waves", and those joining words aren't in any key.
table is_skipped(word: Str, pass: Pass) -> Bool {
  "by" or "and" or "the"        | _                    => true
  "feat" or "ft" or "featuring" | :without_punctuation => true
  _                             | _                    => false
}

// Up to `most` songs with every typed word in their title, artists or album. Each song is given
// once, by its first version that matches.
pub fn songs(library: Library, typed: Str, most: Size) -> List<Track> {
  wanted = Name.of(typed)?.key else ""
  var found = List<Track>(), seen = Set<Song>()
  for pass in Pass.all {
    if found.size >= most { break }
    query = Query.of(wanted, pass) else continue

    // In each pass the titles that begin with the text lead, and then they go by the alphabet.
    var leading = List<Track>(), others = List<Track>()
    for track in library.tracks {
      if query.matches(track) and seen.add(track.song()) {
        if query.begins(track.title) { leading.push(track) } else { others.push(track) }
      }
    }

    leading.sort_by(track => track.title.key[..])
    others.sort_by(track => track.title.key[..])
    found.append(leading)
    found.append(others)
  }

  found.truncate(min(most, found.size))
  found
}

// What one pass looks for: the whole text, and the words in it that aren't skipped.
type Query =
  | as_typed(text: Text, words: List<Text>)
  | without_punctuation(text: Text, words: List<BareWord>)

// A typed word without its punctuation, which may be inside one word, as in "don't", or between
// two, as in "Heron,Wren". So it's kept both ways.
data BareWord { whole: Text, parts: List<Text> }

// Returns none if taking out the punctuation leaves no word, since that would match every song.
fn Query.of(wanted: Str, pass: Pass) -> Query? {
  typed = wanted.words().list()
  match pass {
    :as_typed => Query.as_typed(wanted, unskipped(typed, pass))
    :without_punctuation => {
      words = typed
        .map(word => BareWord { whole: unpunctuated(word), parts: unskipped(parts_of(word), pass) })
        .filter(word => not word.parts.is_empty())
      if words.is_empty() { return none }
      Query.without_punctuation(unpunctuated(wanted).words().list().join(" "), words)
    }
  }
}

fn unskipped(words: [Str], pass: Pass) -> List<Text> {
  words.filter(word => not is_skipped(word, pass)).map(word => "{word}")
}

fn Query.matches(self, track: Track) -> Bool {
  credit = track.artists.map(artist => copy artist.key).join(" ")
  searched = "{track.title.key} {credit} {track.album?.key else ""}"
  match self {
    :as_typed(_, words) => words.all(word => searched.contains(word))
    :without_punctuation(_, words) => has_bare_words(searched, words)
  }
}

fn Query.begins(self, title: Name) -> Bool {
  match self {
    :as_typed(text, _) => title.key.starts_with(text)
    :without_punctuation(text, _) => unpunctuated(title.key).starts_with(text)
  }
}

fn has_bare_words(text: Str, words: [BareWord]) -> Bool {
  // Taking punctuation out is slow, and most tracks lack one of the letters anyway.
  if words.any(word => word.parts.any(part => part.bytes.any(byte => not text.bytes.has(byte)))) {
    return false
  }

  bare = unpunctuated(text)

  // A part has to be a whole word, or "R.E.M." would find nearly every song.
  words.all(
    word => bare.contains(word.whole)
      or word.parts.all(part => bare.contains(part) and parts_of("{text} {bare}").has(part))
  )
}

fn unpunctuated(text: Str) -> Text {
  unicode.split_where(text, unicode.is_punctuation_or_symbol).join("")
}

fn parts_of(text: Str) -> List<Str> {
  unicode
    .split_where(text, c => c == ' ' or unicode.is_punctuation_or_symbol(c))
    .filter(part => not part.is_empty())
}

// Up to `most` of the artists whose names have this text in them, so that one can be spelled as
// before. The one whose whole name it is may make one more.
pub fn artists(library: Library, typed: Str, most: Size) -> List<Name> {
  // An artist whose whole name is typed is always there.
  claim every track in library.tracks {
    every artist in track.artists {
      if Name.of(typed)?.key == artist.key {
        any name in result { name.key == artist.key }
      }
    }
  }

  wanted = Name.of(typed)?.key else return []
  var found = Map<Text, Name>()
  for i, track in library.tracks {
    invariant every done in library.tracks[..i] {
      every artist in done.artists { artist.key != wanted or found.get(wanted)?.key == wanted }
    }

    for artist in track.artists {
      if artist.key == wanted or (artist.key.contains(wanted) and found.size < most) {
        found[artist.key] = copy artist
      }
    }
  }

  found.values()
}
