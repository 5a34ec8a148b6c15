import ./fixtures { track }

test "a sheet that was written reads back" {
  all = [
    Track {
      ..track("=Tide, \"live\"", "Ann+Bo", album: "Shore", is_explicit: true),
      version: "Live",
    },
    Track { ..track("Étude", "Cy", seconds: 3601), version: "Original" },
  ]
  expect read_sheet(write_sheet(all)).tracks == all
}

// Some of these begin a word as a marker does, and some need quotes in a sheet.
const bands: List<Text> = [
  "Ann", "Inés Okafor", "Swift Lofts", "Feather Duster", "Little Feat", "Ft. Worth Five",
  "Featuring", "Earth, Wind & Bo", "Cy \"Keys\" Lee", "Sunn O)))", "Ann (UK)", "Di - Ed", "=Flo",
  "東京事変",
]

type Band = Int where 0 <= it < bands.size

table Separator | written: Str {
  comma         | ","
  semicolon     | ";"
  tab           | "\t"
}

test "every artist who's entered is credited, in order, from the form or any sheet" (
  lead: Band,
  others: [Band],
  separator: Separator,
) {
  entered = ([lead] + others).map(pick => copy bands[pick])
  expected = Set.of(entered).keys()
  typed = Entry { title: "Tide", artists: entered, length: "3:00" }.to_track(0)
  expect typed.artists.map(it => copy it.written) == expected

  var sheet = csv.Writer.for_people(match separator {
    :comma => ','
    :semicolon => ';'
    :tab => '\t'
  })

  sheet.write_row(["Length", "Notes", "Artists", "Explicit", "Title"])
  sheet.write_row(["3:00", "Zed", entered.join(";"), "no", "Tide"])
  expect read_sheet(sheet.take_text()).tracks == [typed]
}

test "a bad sheet says where it's wrong" {
  header = "Title,Artists,Length,Explicit\n"
  expect read_sheet("{header}A,Ann,3:00,no\nB,Bo,3:00,maybe\n") fails BadSheet {
    message: "Line 3: Say yes or no in the explicit column.",
  }

  expect read_sheet("{header}A,Ann\n") fails BadSheet { message: "Line 2 can't be read as CSV." }
  expect read_sheet("\ntitle,{header}") fails BadSheet { message: "Line 2 can't be read as CSV." }
  expect read_sheet("title,artists,length\n") fails BadSheet {
    message: "It has no “explicit” column.",
  }
}

test "empty rows don't hide a sheet's separator" {
  rows = "title;artists;length;explicit\nA;Ann;3:00;no"
  expect read_sheet(" \n".repeat(30) + rows) == read_sheet(rows)
}

const blanks: List<Text> = ["", " ", "\u{a0}", `""`, `" "`]
type Blank = Int where 0 <= it < blanks.size

// It may have any number of cells, and come before any line of the sheet.
data EmptyRow { before: Line, cells: List<Blank> }
type Line = Int where 0 <= it <= 3

test "empty rows change nothing that a sheet says, except the line that a mistake is on" (
  empty_rows: [EmptyRow],
  separator: Separator,
) {
  lines: List<Text> = ["title,artists,length,explicit", "A,Ann,3:00,", "B,Bo,3:00,yes", ""]
  var text = ""
  for i, line in lines {
    for row in empty_rows.filter(it => it.before == i) {
      text.add("{row.cells.map(cell => copy blanks[cell]).join(separator.written)}\r\n")
    }

    if not line.is_empty() { text.add("{line.replace(",", separator.written)}\r\n") }
  }

  expect read_sheet(text) == read_sheet(lines.join("\n"))
  expect read_sheet(text + ",,,no".replace(",", separator.written)) fails BadSheet {
    message: "Line {4 + empty_rows.size}: Give the track a title.",
  }
}
