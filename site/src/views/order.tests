import test_tabs { css, open_tab }
import ../steps { open_with, order }

with test_tabs

test "the running order adds up to the second" {
  tab = open_tab("/")
  expect order(tab)[..8] == [
    "21:38:56 Window Seat 3:54",
    "21:42:50 Sodium Light 4:08",
    "21:46:58 Pocket Money 2:51",
    "21:49:49 Northbound 4:31",
    "21:54:20 Small Hours 2:20",
    "21:56:40 Open time 3:20",
    "22:00:00 News 3:00",
    "22:03:00 Satsuma 3:26",
  ]
  expect tab.texts(css(".on-air .what b")) == ["Window Seat"]
  expect tab.is_visible("11 songs have aired")

  // The open time is 0:39 + 1:05 + 0:13 + 3:20 + 4:22 + 15:16.
  expect tab.texts(css(".sum dd")) == ["1:27:35", "7:30", "24:55", "2:00:00"]
}

test "a request is shown in its place, with each song that it would move" {
  tab = open_with("heron")
  expect order(tab)[..8] == [
    "21:38:56 Window Seat 3:54",
    "21:42:50 Heron 3:29",
    "21:46:19 Sodium Light 4:08",
    "21:50:27 Pocket Money 2:51",
    "21:53:18 Northbound 4:31",
    "21:57:49 Open time 2:11",
    "22:00:00 News 3:00",
    "22:03:00 Small Hours 2:20",
  ]
  expect tab.texts(css(".requested .what b")) == ["Heron"]
  expect tab.texts(css(".shift"))[..5] == ["+3:29", "+3:29", "+3:29", "+8:40", "+2:20"]
  expect tab.texts(css(".sum dd")) == ["1:31:04", "7:30", "21:26", "2:00:00"]
  expect tab.texts(css(".effect")) == [
    "10 queued songs start later, by up to 8:40. “Small Hours” has to wait until after an announcement.",
  ]
}

test "each place that was tried is marked with its reason" {
  tab = open_with("afterglow")
  expect tab.texts(css(".refusal")) == [
    "Puts “Pocket Money” in breach",
    "Puts “Pocket Money” in breach",
    "Too soon for The Lido Kids",
    "Too soon for The Lido Kids",
    "Runs into News",
    "Too soon for The Lido Kids",
    "Too soon for The Lido Kids",
  ]
}

test "a request that's far down the list is scrolled into sight" {
  tab = open_tab("/")
  tab.resize(1360, 800)
  steps.ask(tab, "seagull")
  (row, frame) = (tab.bounding_box(css(".line.requested")), tab.bounding_box(css(".scroller")))
  expect frame.y <= row.y and row.y + row.height <= frame.y + frame.height
}
