import ./fixtures { track }

fn artists_of(title: Str, credit: Str) -> List<Text> {
  made = Entry { title, artists: [credit], length: "3:00" }.to_track(1) catch _ {
    panic("it's valid")
  }

  made.artists.map(artist => copy artist.written)
}

test "a guest is credited wherever they're written" {
  expect artists_of("Tide", "Ann; Bo") == ["Ann", "Bo"]
  expect artists_of("Tide", "Ann Feat. Bo ft. Cy") == ["Ann", "Bo", "Cy"]
  expect artists_of("Tide", "Ann (featuring Bo)") == ["Ann", "Bo"]
  expect artists_of("Tide (feat. Bo)", "Ann") == ["Ann", "Bo"]
  expect artists_of("Tide (feat. Bo)", "Ann; bo") == ["Ann", "bo"]
  expect Entry { title: "Tide (Ft. Bo)", artists: ["Ann"], length: "3:00" }.to_track(
    1
  ).title.written == "Tide"
}

table Marker | written: Str {
  feat       | "feat. "
  feat_tight | "Feat."
  ft         | "FT. "
  ft_tight   | "ft."
  featuring  | "Featuring "
}

// What's written around a guest, and what should be left of that in the title.
table Setting | before: Str | after: Str | left: Str {
  plain       | " "         | ""         | ""
  dashed      | " - "       | ""         | ""
  round       | " ("        | ")"        | ""
  square      | "["         | "]"        | ""
  nested      | " [("       | ")]"       | ""
  in_note     | " (Remix "  | ")"        | " (Remix)"
  after_dash  | " [Dub - "  | "]"        | " [Dub]"
  before_note | " "         | " (Live)"  | " (Live)"
  before_dash | " ("        | " - Edit)" | " (Edit)"
  wide_round  | "（"        | "）"       | ""
  wide_square | "［"        | "］"       | ""
  wide_note   | " 【Dub "   | "】"       | " 【Dub】"
}

table Guest | written: Str {
  mara      | "Mara Voss"
  ines      | "Inés"
  jay       | "Jay-Z"
  band      | "Little Feat"
  left      | "Left. Right"
}

data Mention { setting: Setting, marker: Marker, guest: Guest }

fn written(mentions: [Mention]) -> Text {
  mentions
    .map(it => "{it.setting.before}{it.marker.written}{it.guest.written}{it.setting.after}")
    .join("")
}

test "every marked guest is credited, and leaves the title" (
  in_title: [Mention],
  in_name: [Mention],
) {
  (title, artist) = ("Tide{written(in_title)}", "Ann{written(in_name)}")
  typed = Entry { title, artists: [artist], length: "3:00" }.to_track(0)
  expect read_sheet("title,artists,length,explicit\n{title},{artist},3:00,no").tracks == [typed]
  expect typed.title.written == "Tide{in_title.map(it => "{it.setting.left}").join("")}"

  var guests = List<Text>()
  for mention in in_name + in_title {
    if not guests.has(mention.guest.written) { guests.push(mention.guest.written) }
  }

  expect typed.artists.map(it => copy it.written) == ["Ann"] + guests
}

// Where a credit is written. The form starts another name at a comma, and so does a semicolon.
type Field = title | version | first_name | next_name | after_semicolon

test "a marked guest is credited, whichever field they're in" (field: Field, mentions: [Mention]) {
  credit = written(mentions)
  var entry = Entry { title: "Tide", artists: ["Ann"], length: "3:00" }
  match field {
    :title => entry.title.add(credit)
    :version => entry.version = credit
    :first_name => entry.artists[0].add(credit)
    :next_name => entry.artists.push(credit.trim())
    :after_semicolon => entry.artists[0].add(";{credit}")
  }

  made = entry.to_track(0)
  for mention in mentions {
    expect made.counts_toward(:artist(fixtures.name(mention.guest.written).key))
  }

  expect read_sheet(write_sheet([made])).tracks == [made]
}

test "a band's own name is left whole" {
  for band in ["Salt & Static", "Little Feat", "Ft. Worth Five", "Sunn O)))"] {
    expect artists_of("Tide", band) == [band]
  }

  expect credits.may_be_several("Salt & Static") and not credits.may_be_several("Sandy")
}

// Some of these begin a word as a marker does, and some need quotes in a sheet.
const bands: List<Text> = [
  "Ann", "Inés Okafor", "Swift Lofts", "Feather Duster", "Little Feat", "Ft. Worth Five",
  "Featuring", "Earth, Wind & Bo", "Cy \"Keys\" Lee", "Sunn O)))", "Ann (UK)", "Di - Ed", "=Flo",
  "東京事変",
]

type Band = Int where 0 <= it < bands.size

table Separator | written: Str {
  comma         | ","
  semicolon     | ";"
  tab           | "\t"
}

test "every artist who's entered is credited, in order, from the form or any sheet" (
  lead: Band,
  others: [Band],
  separator: Separator,
) {
  entered = ([lead] + others).map(pick => copy bands[pick])
  expected = Set.of(entered).keys()
  typed = Entry { title: "Tide", artists: entered, length: "3:00" }.to_track(0)
  expect typed.artists.map(it => copy it.written) == expected

  var sheet = csv.Writer.for_people(match separator {
    :comma => ','
    :semicolon => ';'
    :tab => '\t'
  })

  sheet.write_row(["Length", "Notes", "Artists", "Explicit", "Title"])
  sheet.write_row(["3:00", "Zed", entered.join(";"), "no", "Tide"])
  expect read_sheet(sheet.take_text()).tracks == [typed]
}

test "an entry needs a title, an artist and a length" {
  expect Entry { artists: ["Ann"], length: "3:00" }.to_track(1) fails Mistake.no_title
  expect Entry { title: "Tide", artists: [" ; "], length: "3:00" }.to_track(
    1
  ) fails Mistake.no_artist
  expect Entry { title: "Tide", artists: ["Ann"], length: "3" }.to_track(1) fails Mistake.bad_length
}

test "no text makes an entry or a sheet panic" (entry: Entry, text: Text) {
  _ = entry.to_track(1) catch _ {}
  _ = read_sheet(text) catch _ {}
}

test "a sheet that was written reads back" {
  all = [
    Track {
      ..track("=Tide, \"live\"", "Ann+Bo", album: "Shore", is_explicit: true),
      version: "Live",
    },
    Track { ..track("Étude", "Cy", seconds: 3601), version: "Original" },
  ]
  expect read_sheet(write_sheet(all)).tracks == all
}

test "an artist isn't taken for a guest because another comes first in a sheet" {
  typed = Entry { title: "Tide", artists: ["Ann", "Ft. Worth Five"], length: "3:00" }.to_track(0)
  expect read_sheet(write_sheet([typed])).tracks == [typed]
}

const scraps: List<Text> = [
  "Ann",
  "É",
  " Bo ",
  " ",
  "\u{a0}",
  " feat. ",
  "ft.",
  " featuring ",
  " feat ",
  "ft ",
  "(",
  ")",
  "[",
  "]",
  "（",
  "】",
  " - ",
  "-",
  ";",
  ",",
  " & ",
  "\"",
  "=",
]

type Scrap = Int where 0 <= it < scraps.size

fn jumble(picks: [Scrap]) -> Text { picks.map(pick => copy scraps[pick]).join("") }

test "a track comes back the same from a sheet or the form" (
  title: [Scrap],
  version: [Scrap],
  artists: List<List<Scrap>>,
) {
  entry = Entry {
    title: jumble(title),
    version: jumble(version),
    artists: artists.map(it => jumble(it)),
    length: "3:00",
  }

  made = entry.to_track(0) catch _ { return }
  expect read_sheet(write_sheet([made])).tracks == [made]
  expect Entry.of(made).to_track(0) == made
}

test "a guest in a version is read the same way twice, even if there's no other artist" {
  made = Entry { title: "Tide", version: "(ft feat. Ann", length: "3:00" }.to_track(0)
  expect Entry.of(made).to_track(0) == made
}

test "a bad sheet says where it's wrong" {
  header = "Title,Artists,Length,Explicit\n"
  expect read_sheet("{header}A,Ann,3:00,no\nB,Bo,3:00,maybe\n") fails BadSheet {
    message: "Line 3: Say yes or no in the explicit column.",
  }

  expect read_sheet("{header}A,Ann\n") fails BadSheet { message: "Line 2 can't be read as CSV." }
  expect read_sheet("\ntitle,{header}") fails BadSheet { message: "Line 2 can't be read as CSV." }
  expect read_sheet("title,artists,length\n") fails BadSheet {
    message: "It has no “explicit” column.",
  }
}

test "empty rows don't hide a sheet's separator" {
  rows = "title;artists;length;explicit\nA;Ann;3:00;no"
  expect read_sheet(" \n".repeat(30) + rows) == read_sheet(rows)
}

const blanks: List<Text> = ["", " ", "\u{a0}", `""`, `" "`]
type Blank = Int where 0 <= it < blanks.size

// It may have any number of cells, and come before any line of the sheet.
data EmptyRow { before: Line, cells: List<Blank> }
type Line = Int where 0 <= it <= 3

test "empty rows change nothing that a sheet says, except the line that a mistake is on" (
  empty_rows: [EmptyRow],
  separator: Separator,
) {
  lines: List<Text> = ["title,artists,length,explicit", "A,Ann,3:00,", "B,Bo,3:00,yes", ""]
  var text = ""
  for i, line in lines {
    for row in empty_rows.filter(it => it.before == i) {
      text.add("{row.cells.map(cell => copy blanks[cell]).join(separator.written)}\r\n")
    }

    if not line.is_empty() { text.add("{line.replace(",", separator.written)}\r\n") }
  }

  expect read_sheet(text) == read_sheet(lines.join("\n"))
  expect read_sheet(text + ",,,no".replace(",", separator.written)) fails BadSheet {
    message: "Line {4 + empty_rows.size}: Give the track a title.",
  }
}
