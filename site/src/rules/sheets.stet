// The library as a CSV file, with a row for each track.
import csv
import unicode
import ./entries { Entry, Mistake }
import ./names { Name }
import ./tracks { Track }

const known_columns: List<Text> = ["title", "version", "artists", "album", "length", "explicit"]

// What's wrong with a spreadsheet, as a sentence.
pub data BadSheet { message: Text }

// `unmarked` has the positions of the tracks that are taken as clean for want of a yes or a no.
// `ignored` has the headings of the columns that weren't read, as they're written.
pub data Sheet { tracks: List<Track> = [], unmarked: Set<Int> = Set(), ignored: List<Text> = [] }

// Reads every row of a CSV file, or none of them. The tracks' ids are left for the library to give.
pub fn read_sheet(text: Str) -> Sheet fails BadSheet {
  // A named reader would refuse an empty row for having too few cells, or take it for the header.
  var reader = csv.reader(text, separator_of(text))
  header = read_header(edit reader)
  var sheet = Sheet { ignored: copy header.ignored }
  while next_filled(edit reader) {
    if reader.row.size != header.columns.size { fail unreadable(reader.line) }
    row = Row { columns: header.columns, cells: reader.row }
    if row.cell("explicit").is_blank() { _ = sheet.unmarked.add(sheet.tracks.size) }
    sheet.tracks.push(read_row(row) catch mistake {
      fail BadSheet { message: "Line {reader.line}: {mistake.advice}" }
    })
  }

  sheet
}

// `columns` has every heading in lower case, and `ignored` is as in a Sheet.
data Header { columns: List<Text>, ignored: List<Text> }

fn read_header(edit reader: csv.Reader) -> Header fails BadSheet {
  written = if next_filled(edit reader) { reader.row.map(name => "{name.trim()}") } else { [] }
  header = Header {
    columns: written.map(name => name.lower_ascii()),
    ignored: written.filter(
      name => Name.of(name) is not none and not known_columns.has(name.lower_ascii())
    ),
  }

  if header.has_repeats() { fail unreadable(reader.line) }
  refuse_stray_albums(header)
  for needed in ["title", "artists", "length", "explicit"] {
    if not header.columns.has(needed) { fail BadSheet { message: "It has no “{needed}” column." } }
  }

  header
}

// Any number of columns may have no heading.
fn Header.has_repeats(self) -> Bool {
  headed = @columns.filter(name => not name.is_empty())
  Set.of(headed).size < headed.size
}

// Tracks that were added without their albums would get past the album limit, and importing them
// again wouldn't mend that.
fn refuse_stray_albums(header: Header) fails BadSheet {
  if header.columns.has("album") { return }
  strays = header.ignored.filter(name => name.lower_ascii().contains("album"))
  if strays.is_empty() { return }
  which = if strays.size == 1 { "that one" } else { "one of those" }
  fail BadSheet {
    message: "It has {quoted_headings(strays)}, but no “album” column. Call {which} “album”.",
  }
}

pub fn quoted_headings(headings: [Text]) -> Text { headings.map(name => "“{name}”").join(", ") }

// The guess goes by the first lines, so it isn't shown those that could be empty rows.
fn separator_of(text: Str) -> csv.Separator {
  filled = text.lines().filter(line => {
    (_, rest) = unicode.split_prefix_where(line, c => c.is_space() or c is ',' | ';' | '|' | '"')
    not rest.is_empty()
  })

  csv.guess_separator(filled.join("\n"))
}

fn unreadable(line: Int) -> BadSheet { BadSheet { message: "Line {line} can't be read as CSV." } }

// Goes to the next row that has a cell which isn't blank, and returns false if there's none.
fn next_filled(edit reader: csv.Reader) -> Bool fails BadSheet {
  while (reader.next() catch error { fail unreadable(error.line) }) {
    if reader.row.any(cell => not unicode.trim(cell).is_empty()) { return true }
  }

  false
}

data Row { columns: [Text], cells: [Text] }

fn Row.cell(self, column: Str) -> Text {
  csv.unescape_formula(@cells[@columns.find(column) else return ""])
}

fn read_row(row: Row) -> Track fails Mistake {
  is_explicit = match row.cell("explicit").trim().lower_ascii() {
    "yes" | "y" | "true" | "1" => true
    "no" | "n" | "false" | "0" | "" => false
    else => fail Mistake.bad_explicit
  }

  entry = Entry {
    title: row.cell("title"),
    version: row.cell("version"),
    artists: [row.cell("artists")],
    album: row.cell("album"),
    length: row.cell("length"),
    is_explicit,
  }

  entry.to_track(0)
}

pub fn write_sheet(all: [Track]) -> Text {
  var sheet = csv.Writer.for_people(',')
  sheet.write_row(known_columns)
  for track in all {
    entry = Entry.of(track)
    explicit = if entry.is_explicit { "yes" } else { "no" }
    sheet.write_row([
      entry.title,
      entry.version,
      entry.artists.join("; "),
      entry.album,
      entry.length,
      explicit,
    ])
  }

  sheet.take_text()
}
