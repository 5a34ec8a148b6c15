// The next DJ sets up while the last show still has songs to air. A test begins at 09:00:00.
import test_tabs { BrowserTab, css, open_tab }
import ./steps { answer, ask, order }

with test_tabs

fn fill_in(tab: BrowserTab, start: Str, length: Str) {
  tab.click(css(".tools button:last-child"))
  tab.type("Starts at", start)
  tab.type("Runs for", length)
}

fn told(tab: BrowserTab) -> List<Text> { tab.texts(css(".handover")) }

// A one-hour show from 09:00, with “Heron” queued from 09:03:00 to 09:06:29.
fn open_with_heron() -> BrowserTab {
  tab = open_tab("/")
  fill_in(tab, "09:00", "1 h")
  tab.click("Start")
  ask(tab, "heron")
  tab.click("Queue it for 09:03:00")
  tab
}

test "a song that's still to air counts in the next show, until it's removed" {
  tab = open_with_heron()
  fill_in(tab, "10:00", "1 h")
  expect told(tab) == ["1 queued song is kept and none dropped."]
  tab.click("Start")
  for _ in 0..2 {
    expect order(tab) == ["09:03:00 Heron 3:29", "10:00:00 News 3:00", "10:03:00 Open time 57:00"]
    expect tab.texts(css(".sum dd")) == ["0:00", "3:00", "57:00", "1:00:00"]
    ask(tab, "heron")
    expect answer(tab)[0] == "Pass it on"
    tab.reload()
  }

  tab.click("Remove Heron")
  ask(tab, "heron")
  expect tab.is_visible("Queue it for 10:03:00")
}

test "a kept song holds a request back for just its limit's window" {
  tab = open_with_heron()
  fill_in(tab, "10:00", "3 h")
  tab.click("Start")
  ask(tab, "heron")
  expect tab.is_visible("Queue it for 12:03:00")
}

test "a song that would end after the next show starts is dropped, and doesn't count" {
  tab = open_with_heron()
  fill_in(tab, "09:05", "1 h")
  expect told(tab) == ["1 queued song is dropped and none kept."]
  tab.click("Start")
  expect order(tab)[0] == "09:05:00 Open time 55:00"
  ask(tab, "heron")
  expect tab.is_visible("Queue it for 09:05:00")
}

test "a kept song goes on air and then into the log, and outlasts a second new show" {
  set_time_limit(120s)

  tab = open_with_heron()
  for start in ["11:00", "10:00"] {
    fill_in(tab, start, "1 h")
    tab.click("Start")
  }

  expect tab.texts(css(".to-come .when small")) == ["Last show"]
  test_tabs.wait(3m)
  expect tab.texts(css(".on-air .what b")) == ["Heron"]
  test_tabs.wait(209s)
  expect order(tab)[0] == "10:00:00 News 3:00" and tab.is_visible("1 song has aired")
}

test "the sample's queue is never kept" {
  tab = open_tab("/")
  fill_in(tab, "23:00", "1 h")
  expect told(tab).is_empty()
  tab.click("Start")
  expect order(tab) == ["23:00:00 News 3:00", "23:03:00 Open time 57:00"]
}

test "the form's figures follow its start and the clock" {
  set_time_limit(120s)

  // These two run from 09:06:29 to 09:12:57.
  tab = open_with_heron()
  tab.click(test_tabs.role(:tab, "Library"))
  for title in ["Apricot Sky", "Cold Chips"] { tab.click("Queue {title} (Original)") }
  fill_in(tab, "09:11", "1 h")
  expect told(tab) == ["2 queued songs are kept and 1 dropped."]
  test_tabs.wait(3m)
  expect told(tab) == ["1 queued song is kept and 1 dropped."]
  tab.type("Starts at", "09:08")
  expect told(tab) == ["2 queued songs are dropped and none kept."]
  tab.click("Start")
  expect order(tab)[..2] == ["09:03:00 Heron 3:29", "09:08:00 Open time 52:00"]
  tab.click("New show")
  expect told(tab) == ["Nothing is queued, so no song is kept or dropped."]
}

test "a request and a hold move the new show's songs, and leave a kept one" {
  tab = open_with_heron()
  fill_in(tab, "10:00", "1 h")
  tab.click("Start")
  expect tab.is_disabled("Hold 15 s")
  for song in ["satsuma", "marigold"] {
    ask(tab, song)
    tab.click("Queue it for 10:03:00")
  }

  tab.click("Hold 15 s")
  expect order(tab)[..5] == [
    "09:03:00 Heron 3:29",
    "10:00:00 News 3:00",
    "10:03:00 Open time 0:15",
    "10:03:15 Marigold 3:35",
    "10:06:50 Satsuma 3:26",
  ]
  expect tab.is_visible("Move Marigold") and not tab.is_visible("Move Heron")
  expect tab.is_visible("Unprotect Marigold") and not tab.is_visible("Unprotect Heron")
}
