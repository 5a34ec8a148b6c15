// The name of a song, an artist or an album.
import text_search
import unicode

// Names are typed by many people, and a limit mustn't be dodged by a spelling. So each has a key,
// and the limits compare those.
pub type Name { pub readonly written: Text, pub readonly key: Text }

// Returns none if the text is blank. Pasted text and file tags can have characters that don't show,
// or that only look like a space or an apostrophe, and those mustn't make it another name.
pub fn Name.of(text: Str) -> Name? {
  visible = unicode.split_where(text, unicode.is_default_ignorable).join("")
  as_written(unicode.words(visible).join(" ").replace("´", "'").replace("`", "'"))
}

// A name that's already saved stays as it is until its track is edited.
fn as_written(text: Str) -> Name? {
  written = unicode.trim(text).replace("\u{a0}", " ").words().list().join(" ")
  if written.is_empty() { return none }
  Name { key: key_of(written), written }
}

pub Name is Shown, FromText {
  fn text(self) -> Text { copy @written }
  fn read(text: Str) -> Name? { as_written(text) }
}

// Ignores case, accents, a leading "The", and the way that "and" or an apostrophe is written.
fn key_of(written: Str) -> Text {
  folded = text_search.fold(written).replace(" & ", " and ").replace("’", "'")
  folded.strip_prefix("the ") else folded
}
