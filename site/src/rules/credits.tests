import ./fixtures

// The title, and then each artist.
fn reading(title: Str, artist: Str) -> Text {
  found = Credits.of(title, "", [artist])
  ([found.title?.written else ""] + found.artists.map(name => copy name.written)).join(" | ")
}

fn title_reading(title: Str) -> Text { reading(title, "Ann") }
fn name_reading(artist: Str) -> Text { reading("Tide", artist) }

test title_reading {
  "Tide feat. Bo ft. Cy featuring Di"        => "Tide | Ann | Bo | Cy | Di"
  "Tide feat. feat. Bo"                      => "Tide | Ann | Bo"
  "Tide - feat. Bo - Live"                   => "Tide - Live | Ann | Bo"
  "Tide – feat. Bo – Live"                   => "Tide – Live | Ann | Bo"
  "Tide - (feat. Bo) Live"                   => "Tide - Live | Ann | Bo"
  "Tide-feat.Bo (Live)"                      => "Tide (Live) | Ann | Bo"
  "Tide, feat. Bo, ft. Cy"                   => "Tide | Ann | Bo | Cy"
  "Tide feat. (Bo)"                          => "Tide | Ann | Bo"
  "Tide featuring: Bo"                       => "Tide | Ann | Bo"
  "Tide ( feat. Bo; Cy"                      => "Tide | Ann | Bo | Cy"
  "Tide\u{a0}feat.\u{a0}Bo\u{a0}-\u{a0}Live" => "Tide - Live | Ann | Bo"
  "(feat. Bo) - Tide"                        => "Tide | Ann | Bo"
  "Tide () - (feat. Bo)"                     => "Tide () | Ann | Bo"
  "Tide (feat Bo) [FT Cy - Di]"              => "Tide | Ann | Bo | Cy - Di"
  "Tide feat. Bo ft Cy"                      => "Tide | Ann | Bo | Cy"
  "6 Ft. Deep"                               => "6 | Ann | Deep"
}

test name_reading {
  "Ann ft Bo Feat Cy"      => "Tide | Ann | Bo | Cy"
  "Little Feat feat. Bo"   => "Tide | Little Feat | Bo"
  "Ann (UK) feat. Bo"      => "Tide | Ann (UK) | Bo"
  "Ann feat. Bo (UK)"      => "Tide | Ann | Bo"
  "Ann feat. Bo - Topic"   => "Tide | Ann | Bo"
  "Ann feat. Sunn O)))"    => "Tide | Ann | Sunn O"
  "Ann (feat. Bo) Trio"    => "Tide | Ann Trio | Bo"
  "Ann feat. Bo (UK) & Cy" => "Tide | Ann (UK) & Cy | Bo"
  "Ann; feat. Bo (Live)"   => "Tide | Ann | Bo"
  "Ann; ft. Bo (UK) & Cy"  => "Tide | Ann | Bo | (UK) & Cy"
  "feat. Bo"               => "Tide | feat. Bo"
  "Ann; Ft. Worth Five"    => "Tide | Ann | Ft. Worth Five"
}

test "a marker has to begin a word, and have text before and after it" {
  text = each(
    "Left. Right",
    "Déft. Hands",
    "6ft. Deep",
    "Ft. Worth",
    "Six Ft.",
    "Six (Ft.)",
    "Six Ft. - Live",
    "Un featuringesque",
    "Tide (with Bo)",
    "Tide - ()",
  )
  expect reading(text, text) == "{text} | {text}"
}

test "a title can have a bare marker between its words" {
  expect title_reading("Tide feat Bo") == "Tide feat Bo | Ann"
  expect title_reading("Tide (Dub ft Bo)") == "Tide (Dub ft Bo) | Ann"
}

test "taking a plain name as it's written gives what a full reading would" (text: Text) {
  for name in [text, "Swift {text}", "{text}\u{a0}\u{2003}"] {
    if may_have_guests(name) { continue }
    expect without_guests(tidied(name)) == (tidied(name), [])
    expect split_at_bare_markers(tidied(name)) == credited(name, true)
  }
}

test "the README's ways round a misreading work" {
  expect reading("6 Ft Deep", "Ann; Sunn O)))") == "6 Ft Deep | Ann | Sunn O)))"
}

test "a name that may be several is given once, however it's spelled" {
  artists = ["Salt & Static", "Sandy", "AC/DC", "salt and static"].map(it => fixtures.name(it))
  expect doubtful(artists).map(name => copy name.written) == ["Salt & Static", "AC/DC"]
}
