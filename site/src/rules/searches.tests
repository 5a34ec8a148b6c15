import ./fixtures { shelf, track }

fn found(typed: Str) -> List<Int> { songs(shelf(), typed, 8).map(it => it.id) }

test "a search gives each song once, and the closest title first" {
  expect found("tide") == [2, 1]
  expect found("tide by INES") == [2]
  expect found("shore") == [1]
  expect found("waves") == []
  expect songs(shelf(), "", 1).size == 1
}

test "punctuation may stand for a space, but then only whole words count" {
  expect found(each("tide,ann", "Ann—Low Tide", "tide/shore", "Tide(feat.Ann)")) == [1]
  expect found("T.I.E.") == []
}

test "songs that differ in punctuation come after the rest, the closest title first" {
  var library = Library()
  titles = ["A Don't Stop", "Don't Stop", "Please Dont Stop", "Stop", "Little Feat"]
  _ = library.add_new(titles.map(title => track(title, "Ann")))
  expect songs(library, "dont stop", 8).map(it => it.id) == [3, 2, 1]
  expect songs(library, "dont stop", 2).map(it => it.id) == [3, 2]
  expect songs(library, "feat", 8).map(it => it.id) == [5]
}

test "a search doesn't mend spelling, or look in a version's name" {
  expect found(each("tied", "lowtide", "tide (live)")) == []
}

// Some of these are inside others.
const words: List<Text> = ["tide", "tides", "ann", "anna", "bo", "é", "7", "little", "zzz"]

const marks: List<Text> = [
  "", "'", "’", ".", ",", "-", "—", "/", "!", "?", "\"", "(", "]", "«", "+",
]

const skipped: List<Text> = ["", "by", "and", "the", "feat", "FT", "Featuring"]

type Word = Int where 0 <= it < words.size
type Mark = Int where 0 <= it < marks.size
type Skipped = Int where 0 <= it < skipped.size

// A word, with punctuation before it, after its first letter and after it.
data Written { word: Word, before: Mark, within: Mark, after: Mark }

fn Written.plain(self) -> Text { copy words[@word] }

fn Written.punctuated(self) -> Text {
  first = words[@word].first_chars(1)
  "{marks[@before]}{first}{marks[@within]}{words[@word][first.size..]}{marks[@after]}"
}

data Shelved { title: Written, artist: Written, album: Written }

fn library_of(shelved: [Shelved]) -> Library {
  var library = Library()
  for it in shelved {
    song = track(it.title.punctuated(), "Cy", album: it.album.punctuated())
    _ = library.add(Track { ..song, artists: [fixtures.name(it.artist.punctuated())] })
  }

  library
}

// Each typed word comes after one that's skipped, which has a mark of its own.
fn typed_as(typed: [(Skipped, Mark, Written)]) -> Text {
  typed.map(((skip, mark, word)) => "{skipped[skip]}{marks[mark]} {word.punctuated()}").join(" ")
}

test "a song is found if it has every typed word, however either is punctuated" (
  shelved: [Shelved],
  typed: [(Skipped, Mark, Written)],
) {
  library = library_of(shelved)
  listed = songs(library, typed_as(typed), shelved.size).map(it => it.song())
  for i, it in shelved {
    text = "{it.title.plain()} {it.artist.plain()} {it.album.plain()}"
    if typed.all(((_, _, word)) => text.contains(word.plain())) {
      expect listed.count(song => song == library.tracks[i].song()) == 1
    }
  }
}

type Most = Size where it <= 8

test "the songs that have the words just as they're typed come first, the closest title first" (
  shelved: [Shelved],
  typed: [Written],
  most: Most,
) {
  library = library_of(shelved)
  wanted = typed.map(word => word.punctuated().replace("’", "'").replace("é", "e"))
  var exact = List<Track>()
  for it in library.tracks {
    text = "{it.title.key} {it.artists[0].key} {it.album?.key else ""}"
    if wanted.all(word => text.contains(word)) and exact.all(other => other.song() != it.song()) {
      exact.push(it)
    }
  }

  exact.sort_by(it => (not it.title.key.starts_with(wanted.join(" ")), it.title.key[..]))
  listed = songs(library, wanted.join(" "), most)
  expect listed.size <= most and listed.starts_with(exact[..min(most, exact.size)])
}

test "punctuation and skipped words find nothing by themselves, nor make up for a missing word" (
  typed: [(Skipped, Mark)],
  missing: Written,
) {
  text = typed.map(((skip, mark)) => "{skipped[skip]}{marks[mark]} ").join("")
  expect found("{text} ?") == []
  expect found("{text} tide {Written { ..missing, word: words.size - 1 }.punctuated()}") == []
}
