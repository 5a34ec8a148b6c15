// The searches for a request and for logging.
import test_tabs { css, open_tab, role }
import ./steps { import_rows, import_songs }

with test_tabs

const rows: List<Text> = [
  "Don't Stop,Ann,3:00,no",
  "Tide feat. Bo,Ann,3:00,no",
  "Highway,AC/DC,3:00,no",
  "Empire,Jay-Z,3:00,no",
  "Must Be,!!!,3:00,no",
]

const searches: List<(Text, List<Text>)> = [
  ("dont stop", ["Don't Stop"]),
  ("Tide feat. Bo", ["Tide"]),
  ("acdc", ["Highway"]),
  ("jay z", ["Empire"]),
  ("jayz", ["Empire"]),
  ("Mara Voss - Neon Orchard", ["Neon Orchard"]),
  (`"Heron"`, ["Heron"]),
  ("Heron, Wren Adeyemi", ["Heron"]),
  ("!!!", ["Must Be"]),
  ("?", []),
  ("zzz", []),
]

test "both searches find a song, however it's punctuated" {
  set_time_limit(120s)

  field = each("Which song?", "Track")
  tab = open_tab("/")
  import_rows(tab, rows)
  tab.click(role(:tab, "Requests"))
  if field == "Track" {
    tab.click("11 songs have aired")
    tab.click("Log a song that aired")
  }

  // Logging lists each version, as in "Heron (Original) · Wren Adeyemi · 3:29".
  listed = css(if field == "Track" { "[role=option]" } else { "[role=option] b" })
  for (typed, titles) in searches {
    tab.type(field, typed)
    expect Set.of(tab.texts(listed).map(row => "{row.cut_text(" (").0}")).keys() == titles
  }
}

test "the songs that match as typed come first, and in each lot a title that begins so" {
  tab = open_tab("/")
  import_songs(tab, [
    ("Don't Stop", "Ann"), ("Dont Stop Me", "Bo"), ("Please Don't Stop", "Cy"),
    ("Ah Dont Stop", "Di"),
  ])
  tab.type("Which song?", "dont stop")
  expect tab.texts(css("[role=option] small")) == ["Bo", "Di", "Ann", "Cy"]
  tab.type("Which song?", "don't stop")
  expect tab.texts(css("[role=option] small")) == ["Ann", "Cy", "Bo", "Di"]
  tab.type("Which song?", "feat")
  expect tab.is_visible("That isn't in the library.")
}
