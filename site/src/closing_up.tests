// Closing up the gap that a swap leaves. An offer is written as `steps.offer` gives it.
import test_tabs { BrowserTab, css, open_tab, role }
import ./steps { ask, choose, music, offer, open_planned, order, protected }

with test_tabs

// The songs that are marked as moving, as in "Satsuma +2:18".
fn shifts(tab: BrowserTab) -> List<Text> {
  (songs, amounts) = (tab.texts(css(".line:has(.shift) .what b")), tab.texts(css(".shift")))
  List.filled_by(songs.size, i => "{songs[i]} {amounts[i]}")
}

fn plan(tab: BrowserTab) -> Text { tab.texts(css(".plan"))[0] }

fn open_time(tab: BrowserTab) -> List<Text> {
  order(tab).filter(line => line.contains("Open time"))
}

test "the songs after the gap are previewed sooner, as far as the next open time" {
  tab = open_tab("/")
  before = order(tab)
  ask(tab, "deadline")
  expect offer(tab) == [
    "Last Orders, 22:03:00, 1, 4 by 0:44",
    "Rent Day, 22:03:00, 4, 1 by 0:59",
    "Long Way Round, 22:36:26, 2",
  ]
  expect tab.texts(css(".offer .swap small"))[1]
    == "The request starts at 22:03:00, and 4 songs are pushed later. 1 song starts 0:59 sooner."

  choose(tab, 0)
  expect plan(tab)
    .ends_with("at 22:03:00. 1 queued song starts 2:18 later. 4 songs start 0:44 sooner.")
  shown = order(tab)
  request = shown.find("22:03:00 Deadline Extension 2:18") else panic("it isn't previewed")
  expect shown[request - 1].starts_with("22:00:00 News")
  expect shown[request + 1..request + 9].map(line => line.cut_last(' ').0) == [
    "22:05:18 Satsuma",
    "22:08:44 Night Swimming Club",
    "22:12:59 Static Bloom",
    "22:17:39 Rent Day",
    "22:20:56 Porch Light",
    "22:24:54 Open time",
    "22:30:00 Campus notices",
    "22:30:45 Long Way Round",
  ]
  expect shown.has("22:24:54 Open time 5:06") and music(tab) == "1:26:51"
  expect shifts(tab) == [
    "Satsuma +2:18",
    "Night Swimming Club −0:44",
    "Static Bloom −0:44",
    "Rent Day −0:44",
    "Porch Light −0:44",
  ]

  tab.click("Drop “Last Orders” and queue it for 22:03:00")
  expect order(tab) == shown and music(tab) == "1:26:51" and shifts(tab).is_empty()
  tab.click("Undo")
  expect order(tab) == before and tab.is_disabled("Undo")
}

test "open time before the request stays" {
  tab = steps.open_with("afterglow")
  expect offer(tab) == ["Pocket Money, 21:42:50, 3", "Last Orders, 22:07:27, 4"]
  choose(tab, 1)
  tab.click("Drop “Last Orders” and queue it for 22:07:27")
  expect order(tab).has("22:06:26 Open time 1:01")
  expect order(tab).has("22:07:27 Afterglow Avenue 3:37")
}

test "a full show closes up to its end, unless the queue is locked" {
  set_time_limit(180s)

  tab = open_planned(List.filled_by(19, i => ("Song {(i + 1).zero_pad(2)}", "Artist {i}")), 19)
  before = order(tab)
  ask(tab, "cold chips")
  choose(tab, 0)
  expect plan(tab).ends_with("at 09:03:00. No song is pushed later. 18 songs start 0:16 sooner.")
  choose(tab, 1)
  shown = order(tab)
  tab.click("Drop “Song 02” and queue it for 09:03:00")
  expect order(tab) == shown
  expect shown[1..4]
    == ["09:03:00 Cold Chips 2:44", "09:05:44 Song 01 3:00", "09:08:44 Song 03 3:00"]
  expect shown.has("09:56:44 Song 19 3:00") and open_time(tab) == ["09:59:44 Open time 0:16"]
  tab.click("Undo")
  expect order(tab) == before

  ask(tab, "cold chips")
  steps.lock(tab)
  choose(tab, 0)
  expect plan(tab).ends_with("Nothing else moves.") and shifts(tab).is_empty()
  tab.click("Drop “Song 01” and queue it for 09:03:00")
  expect order(tab)[2..4] == ["09:05:44 Open time 0:16", "09:06:00 Song 02 3:00"]
}

// Queues six songs by these artists from 09:03, protects “Four”, and allows one play of an artist
// in this many minutes. The library also has “Duet”, by Zed and Yan.
fn open_six(artists: Str = "Zed Ann Yan Bo Cy Di", minutes: Str = "15") -> BrowserTab {
  titles = ["One", "Two", "Three", "Four", "Five", "Six", "Duet"]
  credits = "{artists} Zed;Yan"
  tab = open_planned(List.filled_by(7, i => ("{titles[i]}", "{credits.words().list()[i]}")), 6)
  tab.click(role(:tab, "Limits"))
  for (field, number) in [("plays", "1"), ("minutes", minutes)] {
    tab.type("Same artist: {field}", number)
    tab.press("enter")
  }

  tab.click(role(:tab, "Requests"))
  tab.click("Protect Four")
  tab
}

test "songs close up as far as the request, and a protected one goes along" {
  set_time_limit(120s)

  tab = open_six()
  ask(tab, "duet")
  expect tab.is_visible("Queue it for 09:24:00")
  expect offer(tab) == ["Three, 09:18:00, 1, 2 by 3:00"]
  choose(tab, 0)
  expect plan(tab)
    .starts_with("“Three” goes, and the request follows “Five” and 3 min of open time")
  expect shifts(tab) == ["Four −3:00", "Five −3:00", "Six +3:00"]
  tab.click("Drop “Three” and queue it for 09:18:00")
  expect order(tab)[1..8] == [
    "09:03:00 One 3:00",
    "09:06:00 Two 3:00",
    "09:09:00 Four 3:00",
    "09:12:00 Five 3:00",
    "09:15:00 Open time 3:00",
    "09:18:00 Duet 3:00",
    "09:21:00 Six 3:00",
  ]
  expect protected(tab) == ["Four", "Duet"]
}

test "open time from before the dropped song was due stays" {
  set_time_limit(120s)

  tab = open_six()
  before = order(tab)
  tab.click("Remove Two")
  expect order(tab)[3..] == before[3..]
  ask(tab, "duet")
  expect offer(tab) == ["Three, 09:18:00, 1, 2 by 3:00"]
  choose(tab, 0)
  tab.click("Drop “Three” and queue it for 09:18:00")
  expect order(tab)[2..4] == ["09:06:00 Open time 3:00", "09:09:00 Four 3:00"]
}

test "nothing closes up if no song was due as the dropped one ended" {
  set_time_limit(120s)

  tab = open_six()
  tab.click("Remove Four")
  ask(tab, "duet")
  expect offer(tab) == ["Three, 09:18:00, 1"]
  choose(tab, 0)
  tab.click("Drop “Three” and queue it for 09:18:00")
  expect order(tab)[3..5] == ["09:09:00 Open time 6:00", "09:15:00 Five 3:00"]
}

test "the gap stays open, and the page says why, if closing it would put a song in breach" {
  set_time_limit(120s)

  // “Five” is by the artist of “One”, and just a window after it.
  tab = open_six(artists: "Ann Zed Yan Bo Ann Di", minutes: "12")
  ask(tab, "duet")
  expect offer(tab) == ["Three, 09:18:00, 1"]
  choose(tab, 0)
  expect plan(tab).ends_with("The gap stays open, since closing it would put “Five” in breach.")
  shown = order(tab)
  expect shown[3..6] == ["09:09:00 Open time 3:00", "09:12:00 Four 3:00", "09:15:00 Five 3:00"]
  tab.click("Drop “Three” and queue it for 09:18:00")
  expect order(tab) == shown and tab.count(css(".breach, .breaches")) == 0
}
