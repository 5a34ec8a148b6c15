// Closing up the gap that a swap leaves.
import test_tabs { BrowserTab, css, open_tab }
import ./steps { ask, choose, music, order }

with test_tabs

// The songs that are marked as moving, as in "Satsuma +2:18".
fn shifts(tab: BrowserTab) -> List<Text> {
  (songs, amounts) = (tab.texts(css(".line:has(.shift) .what b")), tab.texts(css(".shift")))
  List.filled_by(songs.size, i => "{songs[i]} {amounts[i]}")
}

test "the songs after the gap are previewed sooner, as far as the next open time" {
  tab = open_tab("/")
  before = order(tab)
  ask(tab, "deadline")
  choose(tab, 0)
  shown = order(tab)
  request = shown.find("22:03:00 Deadline Extension 2:18") else panic("it isn't previewed")
  expect shown[request - 1].starts_with("22:00:00 News")
  expect shown[request + 1..request + 9].map(line => line.cut_last(' ').0) == [
    "22:05:18 Satsuma",
    "22:08:44 Night Swimming Club",
    "22:12:59 Static Bloom",
    "22:17:39 Rent Day",
    "22:20:56 Porch Light",
    "22:24:54 Open time",
    "22:30:00 Campus notices",
    "22:30:45 Long Way Round",
  ]
  expect shown.has("22:24:54 Open time 5:06") and music(tab) == "1:26:51"
  expect shifts(tab) == [
    "Satsuma +2:18",
    "Night Swimming Club −0:44",
    "Static Bloom −0:44",
    "Rent Day −0:44",
    "Porch Light −0:44",
  ]

  tab.click("Drop “Last Orders” and queue it for 22:03:00")
  expect order(tab) == shown and music(tab) == "1:26:51" and shifts(tab).is_empty()
  tab.click("Undo")
  expect order(tab) == before and tab.is_disabled("Undo")
}
