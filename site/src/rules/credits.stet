// Finds the artists in a title, a version and the names typed with them. README.md gives the rule.
import unicode
import ./names { Name, is_dash, is_opening }

// A title without its guests, and every artist once.
pub data Credits { title: Name?, artists: List<Name> }

// Whether no word of a name begins as a marker does. The code has its own test, `may_have_guests`.
spec fn is_plain(name: Str) -> Bool {
  not name.has(';') and every at in 0..name.size {
    if at == 0 or name[at - 1] is not 'a'..='z' | 'A'..='Z' {
      not appears_at(name.bytes.lower_ascii(), "feat", at)
        and not appears_at(name.bytes.lower_ascii(), "ft", at)
    }
  }
}

// Whether a name that's plain, and isn't blank, is among these artists in some spelling.
spec fn is_listed_if_plain(text: Str, artists: [Name]) -> Bool {
  if is_plain(text) and Name.of(text) is some(name) {
    any artist in artists { artist.key == name.key }
  }
}

// The guests that the code finds. That it finds every one is only tested.
spec fn guests_in(text: Str) -> [Text] { without_guests(tidied(text)).1 }

// Whether these artists have each plain name between the semicolons of a credit, and each plain
// guest of the other names there.
pub spec fn is_credited(credit: Str, artists: [Name]) -> Bool {
  every part in credit.split(';').list() {
    is_listed_if_plain(part, artists)
      and (is_plain(part) or every guest in guests_in(part) { is_listed_if_plain(guest, artists) })
  }
}

spec fn has_all(artists: [Name], named: [Name]) -> Bool {
  every name in named {
    any artist in artists { artist.key == name.key }
  }
}

spec fn are_different(artists: [Name]) -> Bool {
  every later in 0..artists.size {
    every earlier in 0..later { artists[earlier].key != artists[later].key }
  }
}

pub fn Credits.of(title: Str, version: Str, typed: [Text]) -> Credits {
  spec named = typed + guests_in(title) + guests_in(as_sequel(version))
  claim every credit in named { is_credited(credit, result.artists) }

  // Nobody that's read from a name, the title or the version is lost, and nobody is there twice.
  claim every i, credit in named {
    has_all(result.artists, credited(credit, i > 0 or typed.is_empty()))
  }

  claim are_different(result.artists)

  (rest, guests) = without_guests(tidied(title))
  var artists = List<Name>()
  all = typed + guests + without_guests(tidied(as_sequel(version))).1
  for i, credit in all {
    add_new(edit artists, credited(credit, i > 0 or typed.is_empty()))
  }

  prove every i, credit in all { is_credited(credit, artists) } by {
    stays_credited(credit, credited(credit, i > 0 or typed.is_empty()), artists)
  }

  Credits { title: Name.of(rest), artists }
}

proof fn stays_credited(credit: Str, named: [Name], artists: [Name]) {
  require is_credited(credit, named), has_all(artists, named)
  claim is_credited(credit, artists)
}

fn add_new(edit artists: List<Name>, named: [Name]) {
  claim has_all(artists, named) and (old artists).is_prefix_of(artists)
  claim if are_different(old artists) { are_different(artists) }

  for artist in named {
    if not artists.any(other => other.key == artist.key) { artists.push(artist) }
  }
}

// Whether a name might be several artists, as "Ann & Bo" might. Only a person can tell.
pub fn may_be_several(artist: Str) -> Bool {
  lower = artist.lower_ascii()
  joints.any(joint => lower.contains(joint))
}

const joints: List<Text> = [" & ", " and ", " x ", " with ", " + ", " vs ", " vs. ", ",", "/"]

// The names that may be several, each of them once.
pub fn doubtful(artists: [Name]) -> List<Name> {
  var found = List<Name>(), keys = Set<Text>()
  for artist in artists {
    if may_be_several(artist.written) and keys.add(artist.key) { found.push(artist) }
  }

  found
}

const markers: List<Text> = ["feat.", "ft.", "featuring"]

// These are ordinary words too, as in "A Feat of Clay". They only mark a guest straight after an
// opening bracket, or between the words of an artist's name.
const bare_markers: List<Text> = ["feat", "ft"]

// Each name between semicolons is read by itself, so that it means the same in a sheet's one cell
// as it does in the form. `is_later` is false just for the first credit that was typed.
fn credited(credit: Str, is_later: Bool) -> List<Name> {
  claim is_credited(credit, result)

  var found = List<Name>(), unread = credit.split(';').list().map(name => "{name}").reversed()
  while unread.pop() is some(next) {
    invariant every part in credit.split(';').list() {
      unread.has(part) or is_listed_if_plain(part, found)
    }

    invariant every part in credit.split(';').list() {
      unread.has(part)
        or is_plain(part)
        or every guest in guests_in(part) { unread.has(guest) or is_listed_if_plain(guest, found) }
    }

    if not may_have_guests(next) {
      if Name.of(next) is some(name) { found.push(name) }
      continue
    }

    name = tidied(next)
    (rest, guests) = without_guests(name)
    unread.extend(guests.reversed())
    if (is_later or not found.is_empty()) and leading_mention(rest) is some(mention) {
      if names_others(mention.after) { unread.push(mention.after) }
      unread.push(mention.guest)
    } else {
      found.extend(split_at_bare_markers(without_note(name, rest)))
    }
  }

  found
}

// A marker needs text before it. A version has that in its title, and a later name in the first.
fn as_sequel(text: Str) -> Text { "… {text}" }

// The guest of a name such as "feat. Bo". One that begins "Ft." is more likely named for a fort.
fn leading_mention(name: Str) -> Mention? {
  if name.starts_with("Ft.") { return none }
  marked_at(as_sequel(name), as_sequel("").size)
}

// Most names can be taken just as they're written.
fn may_have_guests(name: Str) -> Bool {
  claim result == not is_plain(name)

  lower = name.bytes.lower_ascii()
  name.has(';') or any at in 0..name.size {
    is_in_word = at > 0 and lower[at - 1] is 'a'..='z'
    not is_in_word and (lower[at..].starts_with("feat") or lower[at..].starts_with("ft"))
  }
}

fn split_at_bare_markers(name: Str) -> List<Name> {
  words = name.words().list()
  var marked = ""
  for i, word in words {
    is_joint = 0 < i < words.size - 1 and bare_markers.has(word.lower_ascii())
    marked.add(if is_joint { ";" } else { " {word}" })
  }

  marked.split(';').list().filter_map(part => Name.of(part))
}

// `rest` is an artist's `name` without its guests. The "(UK)" of "Ann feat. Bo (UK)" would make Ann
// someone else there, so it's dropped, unless it might name another artist.
fn without_note(name: Str, rest: Str) -> Text {
  before = (first_mention(name) else return rest).before
  (to_bracket, _) = unicode.split_suffix_where(before, c => not is_bracket(c))
  artist = rejoined(if ends_in(to_bracket, is_opening) { to_bracket } else { before }, "")
  note = rest.strip_prefix(artist) else return rest
  is_note = not artist.is_empty() and starts_in(note.trim(), c => is_bracket(c) or is_dash(c))
  if is_note and not names_others(note) { artist } else { rest }
}

fn names_others(note: Str) -> Bool { may_be_several(note) or split_at_bare_markers(note).size > 1 }

// It goes on until no marker is left, so reading what it returns changes nothing more.
fn without_guests(text: Str) -> (Text, List<Text>) {
  var rest: Text = text, guests = List<Text>()
  while first_mention(rest) is some(found) {
    guests.push(found.guest)
    rest = tidied(rejoined(found.before, found.after))
  }

  (rest, guests)
}

// A guest's name, and the text on each side of that and its marker.
data Mention { before: Text, guest: Text, after: Text }

fn first_mention(text: Str) -> Mention? {
  for (at, _) in unicode.char_indices(text) {
    if (marked_at(text, at) else bracketed_at(text, at)) is some(found) { return found }
  }

  none
}

fn marked_at(text: Str, at: Int) -> Mention? {
  (gap, rest) = try after_marker(text, at)
  start = text.size - rest.size
  var end = start
  while end < text.size {
    if text.is_boundary(end) and (ends_name(text, end) or after_marker(text, end) is not none) {
      break
    }

    end += 1
  }

  (guest, _) = unicode.split_suffix_where(text[start..end], can_hang)
  Mention { before: "{text[..at]}{gap.replace(":", "")}", guest, after: text[start + guest.size..] }
}

// If there's a marker here, this gives the spaces and brackets after it, and then the rest.
fn after_marker(text: Str, at: Int) -> (Str, Str)? {
  if at == 0 or ends_in(text[..at], unicode.is_word_char) { return none }
  marker = try markers.first_where(word => has_at(text, at, word))
  after = text[at + marker.size..]
  if not marker.ends_with(".") and starts_in(after, unicode.is_word_char) { return none }
  (gap, rest) = unicode.split_prefix_where(after, c => c.is_space() or is_opening(c) or c == ':')
  if rest.is_empty() or ends_name(text, text.size - rest.size) { none } else { (gap, rest) }
}

// Whether a bracket, or a dash with a space on each side, is here.
fn ends_name(text: Str, at: Int) -> Bool {
  (dashes, rest) = unicode.split_prefix_where(text[at..], is_dash)
  is_spaced = text[..at].ends_with(" ") and (rest.is_empty() or rest.starts_with(" "))
  starts_in(text[at..], is_bracket) or (is_spaced and not dashes.is_empty())
}

// The guest of "(feat Bo)" is all that's in the brackets.
fn bracketed_at(text: Str, at: Int) -> Mention? {
  close = if text[at] == '(' { ")" } else if text[at] == '[' { "]" } else { return none }
  marker = try bare_markers.first_where(word => has_at(text, at + 1, "{word} "))
  (guest, after) = text[at + marker.size + 2..].cut_text(close)
  Mention { before: text[..at], guest, after: after else "" }
}

// Closes the gap that a guest left, without a dash, a comma or empty brackets hanging at it.
fn rejoined(before: Str, after: Str) -> Text {
  var left = before, right = after
  loop {
    (head, _) = unicode.split_suffix_where(left, can_hang)
    (gap, tail) = unicode.split_prefix_where(right, can_hang)
    is_opened = ends_in(head, is_opening)
    is_closed = tail.is_empty() or starts_in(tail, is_closing)
    if is_opened and is_closed {
      (left, right) = (head, tail)
      _ = left.next_back()
      _ = right.next_char()
    } else if head.is_empty() or is_opened or is_closed {
      return "{head}{tail}"
    } else if starts_in(tail, is_opening) or not gap.is_blank() {
      return "{head} {right}"
    } else {
      return "{left}{right}"
    }
  }
}

fn tidied(text: Str) -> Text { Name.of(text)?.written else "" }

fn has_at(text: Str, at: Int, word: Str) -> Bool {
  text.slice(at, at + word.size) is some(found) and found.equals_no_case_ascii(word)
}

fn starts_in(text: Str, kind: fn(Char) -> Bool) -> Bool {
  var rest = text
  rest.next_char() is some(c) and kind(c)
}

fn ends_in(text: Str, kind: fn(Char) -> Bool) -> Bool {
  var rest = text
  rest.next_back() is some(c) and kind(c)
}

fn is_closing(c: Char) -> Bool { c is ')' | ']' | '}' | '）' | '］' | '】' }
fn is_bracket(c: Char) -> Bool { is_opening(c) or is_closing(c) }
fn can_hang(c: Char) -> Bool { c.is_space() or is_dash(c) or c == ',' }
