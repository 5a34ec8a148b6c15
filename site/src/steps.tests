// Steps that the page's tests share. Their answers were worked out by hand from sample/sample.stet,
// where it's 21:41:30 and “Window Seat” is on air until 21:42:50.
import test_tabs { BrowserTab, css, open_tab, role, wait }

pub fn ask(tab: BrowserTab, song: Str) {
  tab.type("Which song?", song)
  tab.press_in("Which song?", "enter")
}

pub fn open_with(song: Str) -> BrowserTab {
  tab = open_tab("/")
  ask(tab, song)
  tab
}

// The headline, the timing, and what it does to the queue.
pub fn answer(tab: BrowserTab) -> List<Text> { tab.texts(css(".answer > header > *")) }

// What's on air and still to come, as in "21:42:50 Sodium Light 4:08".
pub fn order(tab: BrowserTab) -> List<Text> {
  starts = tab.texts(css(".to-come .start"))
  names = tab.texts(css(".to-come .what b"))
  lengths = tab.texts(css(".to-come .length"))
  List.filled_by(starts.size, i => "{starts[i]} {names[i]} {lengths[i]}")
}

pub fn music(tab: BrowserTab) -> Text { tab.texts(css(".sum dd"))[0] }

// What each toast of a kind says, without its button.
pub fn said(tab: BrowserTab, kind: Str) -> List<Text> {
  tab.texts(css(".toast[data-kind={kind}]")).map(text => text.replace(" ×", ""))
}

// The titles of the songs that are marked as protected.
pub fn protected(tab: BrowserTab) -> List<Text> {
  tab.texts(css(".to-come .line:has(small.protected) .what b"))
}

// The swaps on offer, each as the dropped song, the request's start and the songs pushed later, and
// then any that start sooner. This one is given as "Song 02, 09:03:00, 1, 17 by 0:16":
//
//   Drop “Song 02”, due at 09:06:00
//   The request starts at 09:03:00, and 1 song is pushed later. 17 songs start 0:16 sooner.
pub fn offer(tab: BrowserTab) -> List<Text> {
  (songs, gains) = (tab.texts(css(".offer .swap b")), tab.texts(css(".offer .swap small")))
  List.filled_by(songs.size, i => {
    title = between(songs[i], "Drop “", "”")
    start = between(gains[i], "The request starts at ", ", and ")
    pushed = between(gains[i], ", and ", " song").replace("no", "0")
    sooner = match gains[i].cut_text(" pushed later. ").1?.words().list() {
      none => ""
      some([count, "song" | "songs", "starts" | "start", amount, "sooner."]) =>
        ", {count} by {amount}"
      else => panic("the offer ends in a way that this can't read")
    }

    "{title}, {start}, {pushed}{sooner}"
  })
}

fn between(text: Str, before: Str, after: Str) -> Text {
  rest = text.cut_text(before).1 else panic("the page doesn't say that")
  rest.cut_text(after).0
}

pub fn choose(tab: BrowserTab, position: Int) {
  tab.click(css(".offer .swap:nth-of-type({position + 2}) input"))
}

pub fn lock(tab: BrowserTab) { tab.click("No: Open time only") }

// Opens the form for a show. What isn't given stays as the form has it, which at first is two hours
// from 09:00.
pub fn fill_in_show(tab: BrowserTab, start: Str? = none, length: Str? = none) {
  tab.click(css(".tools button:last-child"))
  if start is some(time) { tab.type("Starts at", time) }
  if length is some(choice) { tab.type("Runs for", choice) }
}

pub fn start_show(tab: BrowserTab, start: Str? = none, length: Str? = none) {
  fill_in_show(tab, start: start, length: length)
  tab.click("Start")
}

// Starts a show at 09:00, which on a test's clock has just begun. Its weather, if it has any, is
// for 0:30 at half past each hour.
pub fn open_live(length: Str? = none, has_weather: Bool = false) -> BrowserTab {
  tab = open_tab("/")
  fill_in_show(tab, length: length)
  if has_weather {
    tab.click("Add an announcement")
    tab.type("Announcement 1: name", "Weather")
  }

  tab.click("Start")
  tab
}

// The Library's steps go to its screen first, and stay there unless they say otherwise.
fn go_to_library(tab: BrowserTab) {
  if tab.count(css(".library")) == 0 { tab.click(role(:tab, "Library")) }
}

pub fn import_sheet(tab: BrowserTab, text: Str) {
  go_to_library(tab)
  tab.add_file("tracks.csv", "text/csv", text.bytes)
  tab.type(css("input[type=file]"), "tracks.csv")
}

// Each row is written as in "Tide,Ann,3:00,no".
pub fn import_rows(tab: BrowserTab, rows: [Text]) {
  import_sheet(tab, "title,artists,length,explicit\n{rows.join("\n")}")
}

// Adds a clean song of 3:00 for each title and credit, and goes back to Requests.
pub fn import_songs(tab: BrowserTab, songs: [(Text, Text)]) {
  import_rows(tab, songs.map(((title, credit)) => "\"{title}\",\"{credit}\",3:00,no"))
  expect tab.is_visible("Added {songs.size.with_noun("track", "tracks")}.")
  tab.click(role(:tab, "Requests"))
}

pub fn search_library(tab: BrowserTab, text: Str) {
  go_to_library(tab)
  tab.type(css(".library input[type=search]"), text)
  wait(1s)  // The table waits for a pause in the typing.
}

pub fn queue_last(tab: BrowserTab, title: Str) {
  search_library(tab, title)
  tab.click("Queue {title} (Original)")
}

// Opens the form for a track.
pub fn edit_track(tab: BrowserTab, title: Str) {
  search_library(tab, title)
  tab.click("Edit {title} (Original)")
}

// A one-hour show from 09:00 that has the first of these songs queued, back to back from 09:03.
pub fn open_planned(songs: [(Text, Text)], queued: Int) -> BrowserTab {
  tab = open_live(length: "1 h")
  import_songs(tab, songs)
  for (title, _) in songs[..queued] { queue_last(tab, title) }
  tab.click(role(:tab, "Requests"))
  tab
}
