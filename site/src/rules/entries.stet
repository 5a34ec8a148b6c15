// A track as someone typed it, in a form or a spreadsheet, and how that becomes a Track.
import csv
import unicode
import ./credits { Credits }
import ./names { Name }
import ./times
import ./tracks { Track }

// What a version is called if it has no name of its own.
pub const usual_version = "Original"

pub data Entry {
  title: Text = "",
  version: Text = "",
  artists: List<Text> = [],
  album: Text = "",
  length: Text = "",
  is_explicit: Bool = false,
}

pub table Mistake | advice: Str {
  no_title        | "Give the track a title."
  no_artist       | "Credit at least one artist."
  bad_length      | "Give the length in minutes and seconds, as in 3:45."
  bad_explicit    | "Say yes or no in the explicit column."
}

pub fn Entry.of(track: Track) -> Entry {
  Entry {
    title: track.title.written,
    version: track.version,
    artists: track.artists.map(artist => copy artist.written),
    album: track.album?.written else "",
    length: times.length_text(track.seconds),
    is_explicit: track.is_explicit,
  }
}

pub fn Entry.to_track(self, id: Int) -> Track fails Mistake {
  // All that the limits go by is what was entered.
  claim if succeeds {
    result.id == id
      and result.artists == Credits.of(@title, @version, @artists).artists
      and result.title == Credits.of(@title, @version, @artists).title
      and result.album == Name.of(@album)
      and result.seconds == times.read_length(@length)
      and result.is_explicit == @is_explicit
  }

  claim if succeeds {
    every credit in @artists { credits.is_credited(credit, result.artists) }
  }

  // It's only refused for what it lacks.
  claim succeeds
    == (Credits.of(@title, @version, @artists).title is not none
      and not Credits.of(@title, @version, @artists).artists.is_empty()
      and times.read_length(@length) is not none)

  Credits { title, artists } = Credits.of(@title, @version, @artists)
  name = title else fail Mistake.no_title
  if artists.is_empty() { fail Mistake.no_artist }
  Track {
    id,
    title: name,
    version: if @version.is_blank() { usual_version } else { @version.trim() },
    artists,
    album: Name.of(@album),
    seconds: times.read_length(@length) else fail Mistake.bad_length,
    is_explicit: @is_explicit,
  }
}

const columns: List<Text> = ["title", "version", "artists", "album", "length", "explicit"]

// What's wrong with a spreadsheet, as a sentence.
pub data BadSheet { message: Text }

// `unmarked` has the positions of the tracks that are taken as clean for want of a yes or a no.
// `ignored` has the headings of the columns that weren't read, as they're written.
pub data Sheet { tracks: List<Track> = [], unmarked: Set<Int> = Set(), ignored: List<Text> = [] }

// Reads every row of a CSV file, or none of them. The tracks' ids are left for the library to give.
pub fn read_sheet(text: Str) -> Sheet fails BadSheet {
  var found = Sheet {}
  {
    // A named reader would refuse an empty row for having too few cells, or take it for the header.
    var sheet = csv.reader(text, separator_of(text))
    headings = if next_filled(edit sheet) { sheet.row.map(name => "{name.trim()}") } else { [] }
    header = headings.map(name => name.lower_ascii())
    named = header.filter(name => not name.is_empty())
    if Set.of(named).size < named.size { fail unreadable(sheet.line) }
    found.ignored =
      headings.filter(name => Name.of(name) is not none and not columns.has(name.lower_ascii()))
    if not header.has("album") { refuse_stray_albums(found.ignored) }
    for needed in ["title", "artists", "length", "explicit"] {
      if not header.has(needed) { fail BadSheet { message: "It has no “{needed}” column." } }
    }

    while next_filled(edit sheet) {
      if sheet.row.size != header.size { fail unreadable(sheet.line) }
      row = Row { header, cells: sheet.row }
      if row.cell("explicit").is_blank() { _ = found.unmarked.add(found.tracks.size) }
      found.tracks.push(read_row(row) catch mistake {
        fail BadSheet { message: "Line {sheet.line}: {mistake.advice}" }
      })
    }
  } catch csv.ParseError(error) {
    fail unreadable(error.line)
  }

  found
}

// Tracks that were added without their albums would get past the album limit, and importing them
// again wouldn't mend that.
fn refuse_stray_albums(ignored: [Text]) fails BadSheet {
  strays = ignored.filter(name => name.lower_ascii().contains("album"))
  if strays.is_empty() { return }
  which = if strays.size == 1 { "that one" } else { "one of those" }
  fail BadSheet { message: "It has {listed(strays)}, but no “album” column. Call {which} “album”." }
}

pub fn listed(headings: [Text]) -> Text { headings.map(name => "“{name}”").join(", ") }

// The guess goes by the first lines, so it isn't shown those that could be empty rows.
fn separator_of(text: Str) -> csv.Separator {
  filled = text.lines().filter(line => {
    (_, rest) = unicode.split_prefix_where(line, c => c.is_space() or c is ',' | ';' | '|' | '"')
    not rest.is_empty()
  })

  csv.guess_separator(filled.join("\n"))
}

fn unreadable(line: Int) -> BadSheet { BadSheet { message: "Line {line} can't be read as CSV." } }

// Goes to the next row that has a cell which isn't blank, and returns false if there's none.
fn next_filled(edit sheet: csv.Reader) -> Bool fails csv.ParseError {
  while sheet.next() {
    if sheet.row.any(cell => not unicode.trim(cell).is_empty()) { return true }
  }

  false
}

data Row { header: [Text], cells: [Text] }

fn Row.cell(self, column: Str) -> Text {
  csv.unescape_formula(@cells[@header.find(column) else return ""])
}

fn read_row(row: Row) -> Track fails Mistake {
  is_explicit = match row.cell("explicit").trim().lower_ascii() {
    "yes" | "y" | "true" | "1" => true
    "no" | "n" | "false" | "0" | "" => false
    else => fail Mistake.bad_explicit
  }

  entry = Entry {
    title: row.cell("title"),
    version: row.cell("version"),
    artists: [row.cell("artists")],
    album: row.cell("album"),
    length: row.cell("length"),
    is_explicit,
  }

  entry.to_track(0)
}

pub fn write_sheet(all: [Track]) -> Text {
  var sheet = csv.Writer.for_people(',')
  sheet.write_row(columns)
  for track in all {
    entry = Entry.of(track)
    explicit = if entry.is_explicit { "yes" } else { "no" }
    sheet.write_row([
      entry.title,
      entry.version,
      entry.artists.join("; "),
      entry.album,
      entry.length,
      explicit,
    ])
  }

  sheet.take_text()
}
