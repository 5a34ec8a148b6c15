// The name of a song, an artist or an album.
import text_search
import unicode

// Names are typed by many people, and a limit mustn't be dodged by a spelling. So each has a key,
// and the limits compare those. The song limit compares stems, which are keys without any note such
// as "(Live)".
pub type Name { pub readonly written: Text, pub readonly key: Text, pub readonly stem: Text }

// Returns none if the text is blank. Pasted text and file tags can have characters that don't show,
// or that only look like a space or an apostrophe, and those mustn't make it another name.
pub fn Name.of(text: Str) -> Name? {
  visible = unicode.split_where(text, unicode.is_default_ignorable).join("")
  as_written(unicode.words(visible).join(" ").replace("´", "'").replace("`", "'"))
}

// A name that's already saved stays as it is until its track is edited.
fn as_written(text: Str) -> Name? {
  written = unicode.trim(text).replace("\u{a0}", " ").words().list().join(" ")
  if written.is_empty() { return none }

  folded = text_search.fold(written)
  key = key_of(folded)
  stem = if before_note(folded) is some(head) { key_of(head) } else { key }
  Name { written, key, stem }
}

pub Name is Shown, FromText {
  fn text(self) -> Text { copy @written }
  fn read(text: Str) -> Name? { as_written(text) }
}

// Ignores case, accents, a leading "The", and the way that "and" or an apostrophe is written.
fn key_of(folded: Str) -> Text {
  plain = folded.replace(" & ", " and ").replace("’", "'")
  plain.strip_prefix("the ") else plain
}

// A note begins at the first opening bracket, or dash between spaces, that has text before it.
// Returns none if there's no note.
fn before_note(title: Str) -> Str? {
  (opening, rest) = unicode.split_prefix_where(title, c => is_opening(c) or c.is_space())
  for (at, c) in unicode.char_indices(rest) {
    if is_opening(c) or (c.is_space() and starts_with_spaced_dash(rest[at..])) {
      return unicode.trim(title[..opening.size + at])
    }
  }

  none
}

fn starts_with_spaced_dash(text: Str) -> Bool {
  (dashes, rest) = unicode.split_prefix_where(unicode.trim(text), is_dash)
  not dashes.is_empty() and unicode.trim(rest).size < rest.size
}

pub fn is_opening(c: Char) -> Bool { c is '(' | '[' | '{' | '（' | '［' | '【' }
pub fn is_dash(c: Char) -> Bool { c is '-' | '–' | '—' }
