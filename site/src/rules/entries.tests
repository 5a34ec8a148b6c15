import ./fixtures
import ./sheets { read_sheet, write_sheet }

fn artists_of(title: Str, credit: Str) -> List<Text> {
  made = Entry { title, artists: [credit], length: "3:00" }.to_track(1) catch _ {
    panic("it's valid")
  }

  made.artists.map(artist => copy artist.written)
}

test "a guest is credited wherever they're written" {
  expect artists_of("Tide", "Ann; Bo") == ["Ann", "Bo"]
  expect artists_of("Tide", "Ann Feat. Bo ft. Cy") == ["Ann", "Bo", "Cy"]
  expect artists_of("Tide", "Ann (featuring Bo)") == ["Ann", "Bo"]
  expect artists_of("Tide (feat. Bo)", "Ann") == ["Ann", "Bo"]
  expect artists_of("Tide (feat. Bo)", "Ann; bo") == ["Ann", "bo"]
  expect Entry { title: "Tide (Ft. Bo)", artists: ["Ann"], length: "3:00" }.to_track(
    1
  ).title.written == "Tide"
}

table Marker | written: Str {
  feat       | "feat. "
  feat_tight | "Feat."
  ft         | "FT. "
  ft_tight   | "ft."
  featuring  | "Featuring "
}

// What's written around a guest, and what should be left of that in the title.
table Setting | before: Str | after: Str | left: Str {
  plain       | " "         | ""         | ""
  dashed      | " - "       | ""         | ""
  round       | " ("        | ")"        | ""
  square      | "["         | "]"        | ""
  nested      | " [("       | ")]"       | ""
  in_note     | " (Remix "  | ")"        | " (Remix)"
  after_dash  | " [Dub - "  | "]"        | " [Dub]"
  before_note | " "         | " (Live)"  | " (Live)"
  before_dash | " ("        | " - Edit)" | " (Edit)"
  wide_round  | "（"        | "）"       | ""
  wide_square | "［"        | "］"       | ""
  wide_note   | " 【Dub "   | "】"       | " 【Dub】"
}

table Guest | written: Str {
  mara      | "Mara Voss"
  ines      | "Inés"
  jay       | "Jay-Z"
  band      | "Little Feat"
  left      | "Left. Right"
}

data Mention { setting: Setting, marker: Marker, guest: Guest }

fn written(mentions: [Mention]) -> Text {
  mentions
    .map(it => "{it.setting.before}{it.marker.written}{it.guest.written}{it.setting.after}")
    .join("")
}

test "every marked guest is credited, and leaves the title" (
  in_title: [Mention],
  in_name: [Mention],
) {
  (title, artist) = ("Tide{written(in_title)}", "Ann{written(in_name)}")
  typed = Entry { title, artists: [artist], length: "3:00" }.to_track(0)
  expect read_sheet("title,artists,length,explicit\n{title},{artist},3:00,no").tracks == [typed]
  expect typed.title.written == "Tide{in_title.map(it => "{it.setting.left}").join("")}"

  var guests = List<Text>()
  for mention in in_name + in_title {
    if not guests.has(mention.guest.written) { guests.push(mention.guest.written) }
  }

  expect typed.artists.map(it => copy it.written) == ["Ann"] + guests
}

// Where a credit is written. The form starts another name at a comma, and so does a semicolon.
type Field = title | version | first_name | next_name | after_semicolon

test "a marked guest is credited, whichever field they're in" (field: Field, mentions: [Mention]) {
  credit = written(mentions)
  var entry = Entry { title: "Tide", artists: ["Ann"], length: "3:00" }
  match field {
    :title => entry.title.add(credit)
    :version => entry.version = credit
    :first_name => entry.artists[0].add(credit)
    :next_name => entry.artists.push(credit.trim())
    :after_semicolon => entry.artists[0].add(";{credit}")
  }

  made = entry.to_track(0)
  for mention in mentions {
    expect made.counts_toward(:artist(fixtures.name(mention.guest.written).key))
  }

  expect read_sheet(write_sheet([made])).tracks == [made]
}

test "a band's own name is left whole" {
  for band in ["Salt & Static", "Little Feat", "Ft. Worth Five", "Sunn O)))"] {
    expect artists_of("Tide", band) == [band]
  }

  expect credits.may_be_several("Salt & Static") and not credits.may_be_several("Sandy")
}

test "an entry needs a title, an artist and a length" {
  expect Entry { artists: ["Ann"], length: "3:00" }.to_track(1) fails Mistake.no_title
  expect Entry { title: "Tide", artists: [" ; "], length: "3:00" }.to_track(
    1
  ) fails Mistake.no_artist
  expect Entry { title: "Tide", artists: ["Ann"], length: "3" }.to_track(1) fails Mistake.bad_length
}

test "no text makes an entry or a sheet panic" (entry: Entry, text: Text) {
  _ = entry.to_track(1) catch _ {}
  _ = read_sheet(text) catch _ {}
}

test "an artist isn't taken for a guest because another comes first in a sheet" {
  typed = Entry { title: "Tide", artists: ["Ann", "Ft. Worth Five"], length: "3:00" }.to_track(0)
  expect read_sheet(write_sheet([typed])).tracks == [typed]
}

const scraps: List<Text> = [
  "Ann",
  "É",
  " Bo ",
  " ",
  "\u{a0}",
  " feat. ",
  "ft.",
  " featuring ",
  " feat ",
  "ft ",
  "(",
  ")",
  "[",
  "]",
  "（",
  "】",
  " - ",
  "-",
  ";",
  ",",
  " & ",
  "\"",
  "=",
]

type Scrap = Int where 0 <= it < scraps.size

fn jumble(picks: [Scrap]) -> Text { picks.map(pick => copy scraps[pick]).join("") }

test "a track comes back the same from a sheet or the form" (
  title: [Scrap],
  version: [Scrap],
  artists: List<List<Scrap>>,
) {
  entry = Entry {
    title: jumble(title),
    version: jumble(version),
    artists: artists.map(it => jumble(it)),
    length: "3:00",
  }

  made = entry.to_track(0) catch _ { return }
  expect read_sheet(write_sheet([made])).tracks == [made]
  expect Entry.of(made).to_track(0) == made
}

test "a guest in a version is read the same way twice, even if there's no other artist" {
  made = Entry { title: "Tide", version: "(ft feat. Ann", length: "3:00" }.to_track(0)
  expect Entry.of(made).to_track(0) == made
}
