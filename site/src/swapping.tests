// Dropping a song to fit a request in. An offer is written as `steps.offer` gives it.
import test_tabs { BrowserTab, css, open_tab, role, wait }
import ./steps {
  answer, ask, choose, import_rows, lock, music, offer, open_live, open_planned, open_with, order,
  protected, queue_last,
}

with test_tabs

test "a swap is previewed, made as it was shown, and taken back by one Undo" {
  tab = open_tab("/")
  before = order(tab)
  ask(tab, "afterglow")
  (verdict, reasons) = (answer(tab), tab.texts(css(".reasons li")))
  expect tab.is_visible("Queue it for 22:09:28") and tab.is_checked("Drop nothing")
  expect offer(tab) == ["Pocket Money, 21:42:50, 3", "Last Orders, 22:07:27, 4"]
  expect tab.texts(css(".offer .swap"))[0]
    == "Drop “Pocket Money”, due at 21:46:58 The request starts at 21:42:50, and 3 songs are pushed later."

  choose(tab, 0)
  shown = order(tab)
  expect shown[1..5] == [
    "21:42:50 Afterglow Avenue 3:37",
    "21:46:27 Sodium Light 4:08",
    "21:50:35 Northbound 4:31",
    "21:55:06 Small Hours 2:20",
  ]
  expect music(tab) == "1:28:21" and tab.texts(css(".dropped del")) == ["Pocket Money"]
  expect tab.texts(css(".plan")) == [
    "“Pocket Money” goes, and the request follows “Window Seat”, at 21:42:50. 3 queued songs start later, by up to 3:37.",
  ]
  expect answer(tab) == verdict and tab.texts(css(".reasons li")) == reasons
  expect tab.count(css(".refusal")) == 0 and tab.is_disabled("Undo")
  expect order(open_tab("/")) == before

  tab.click("Drop “Pocket Money” and queue it for 21:42:50")
  expect order(tab) == shown and music(tab) == "1:28:21" and protected(tab) == ["Afterglow Avenue"]
  expect tab.count(css(".dropped")) == 0 and tab.count(css(".passed")) == 0
  tab.click("Undo")
  expect order(tab) == before and music(tab) == "1:27:35" and tab.is_disabled("Undo")

  tab.click("Protect Pocket Money")
  tab.reload()
  ask(tab, "afterglow")
  expect offer(tab) == ["Last Orders, 22:07:27, 4"]
}

test "picking another version clears the choice, and then a yes drops nothing" {
  tab = open_with("bad influence")
  expect tab.is_visible("Queue it for 22:36:57")
  expect offer(tab)
    == ["Rent Day, 22:03:00, 5", "Last Orders, 22:03:00, 5", "Long Way Round, 22:36:26, 2"]
  choose(tab, 0)
  expect tab.texts(css(".plan"))[0]
    .starts_with("“Rent Day” goes, and the request follows the 22:00 news,")
  tab.click("Radio edit")
  expect answer(tab)[0] == "Play it now" and tab.count(css(".offer, .no-swap")) == 0
  tab.click("Play it next")
  expect music(tab) == "1:30:47"
}

test "a full show has swaps for a request that's passed on, unless it's longer than every song" {
  set_time_limit(120s)

  tab = open_planned(List.filled_by(19, i => ("Song {(i + 1).zero_pad(2)}", "Artist {i}")), 19)
  ask(tab, "cold chips")
  expect answer(tab)[0] == "Pass it on" and not tab.is_visible("No swap would help.")
  expect offer(tab) == [
    "Song 01, 09:03:00, 0, 18 by 0:16",
    "Song 02, 09:03:00, 1, 17 by 0:16",
    "Song 03, 09:03:00, 2, 16 by 0:16",
  ]
  lock(tab)
  expect offer(tab) == ["Song 01, 09:03:00, 0", "Song 02, 09:06:00, 0", "Song 03, 09:09:00, 0"]
  ask(tab, "heron")
  for queue in ["No: Open time only", "Yes: Songs can shift"] {
    tab.click(queue)
    expect answer(tab)[0] == "Pass it on" and tab.is_visible("No swap would help.")
  }

  // A swap takes the request off the passed-on list, and doesn't put the dropped song there.
  ask(tab, "cold chips")
  tab.type("Who asked?", "Sam")
  choose(tab, 1)
  tab.click("Pass to the next DJ")
  expect music(tab) == "57:00"
  tab.click("Check Cold Chips again")
  choose(tab, 1)
  tab.click("Drop “Song 02” and queue it for 09:03:00")
  expect order(tab)[1..5] == [
    "09:03:00 Cold Chips 2:44",
    "09:05:44 Song 01 3:00",
    "09:08:44 Song 03 3:00",
    "09:11:44 Song 04 3:00",
  ]
  expect tab.is_visible("Bus Replacement Service · for Sam") and tab.count(css(".passed")) == 0
  ask(tab, "song 02")
  expect answer(tab)[0] == "Pass it on"
  tab.click("Undo")
  expect music(tab) == "57:00" and tab.count(css(".passed li")) == 1
}

test "an accepted request is only offered up once it's unprotected" {
  tab = open_with("bicycle")
  tab.click("Play it next")
  ask(tab, "afterglow")
  tab.click("Radio edit")
  lock(tab)
  expect tab.is_visible("Queue it for 22:25:38")
  expect offer(tab)
    == ["Sodium Light, 21:45:55, 0", "Northbound, 21:52:54, 0", "Satsuma, 22:03:00, 0"]
  tab.click("Unprotect Borrowed Bicycle")
  expect offer(tab)
    == ["Borrowed Bicycle, 21:42:50, 0", "Sodium Light, 21:45:55, 0", "Northbound, 21:52:54, 0"]
}

test "a choice lasts until its song starts, and doesn't pass to the next" {
  set_time_limit(120s)

  tab = open_with("bicycle")
  lock(tab)
  expect tab.is_visible("Queue it for 21:56:40")
  expect offer(tab)
    == ["Sodium Light, 21:42:50, 0", "Northbound, 21:49:49, 0", "Small Hours, 21:54:20, 0"]
  choose(tab, 0)
  tab.click("Run the clock")
  wait(79s)
  expect tab.texts(css(".clock")) == ["21:42:49"]
  expect tab.is_visible("Drop “Sodium Light” and queue it for 21:42:50")
  wait(1s)
  expect offer(tab) == ["Northbound, 21:49:49, 0", "Small Hours, 21:54:20, 0"]
  expect tab.is_checked("Drop nothing") and tab.is_visible("Queue it for 21:56:40")
  tab.click("Wind back")
  expect offer(tab).size == 3 and tab.is_checked("Drop nothing")
}

test "no swap is offered for a song that's queued, on air, or held back by what has aired" {
  tab = open_tab("/")
  for song in ["porch light", "window seat"] {
    ask(tab, song)
    expect offer(tab).is_empty() and tab.is_visible("No swap would help.")
  }

  ask(tab, "seagull")
  expect tab.is_visible("Queue it for 22:52:10") and tab.count(css(".offer, .no-swap")) == 0
}

test "a swap doesn't bring back a breach that dropping its song would clear" {
  tab = open_tab("/")
  tab.click(role(:tab, "Limits"))
  tab.type("Explicit lyrics: plays", "1")
  tab.press("enter")
  tab.click(role(:tab, "Requests"))
  ask(tab, "deadline")
  lock(tab)
  expect tab.is_visible("Queue it for 22:48:23") and offer(tab) == ["Rent Day, 22:44:44, 0"]
  expect tab.is_visible("1 song is in breach of a limit.")
  choose(tab, 0)
  expect tab.count(css(".breach, .breaches")) == 0
}

test "a kept song is never dropped, and is said to be coming up" {
  tab = open_planned([("One", "Zed"), ("Two", "Zed"), ("Three", "Zed")], 2)
  steps.start_show(tab, start: "09:10", length: "1 h")
  ask(tab, "three")
  expect tab.is_visible("Queue it for 10:03:00") and offer(tab).is_empty()
  ask(tab, "two")
  expect answer(tab)[..2] == ["Pass it on", "It's already coming up: “Two” (Original) at 09:06:00."]
}

type Change = back | song | version | queue | protected | removed | limits | other_tab

test "a choice that's cleared stays so when its swap is back on offer" {
  set_time_limit(120s)

  tab = open_with("afterglow")
  (plain, swaps) = (order(tab), offer(tab))
  choose(tab, 0)
  match Change.all[each(0..8)] {
    :back => tab.click("Drop nothing")
    :song => for song in ["heron", "afterglow"] { ask(tab, song) }
    :version => for name in ["Live", "Album version"] { tab.click(name) }
    :queue => for name in ["No: Open time only", "Yes: Songs can shift"] { tab.click(name) }
    :protected => for name in ["Protect Pocket Money", "Undo"] { tab.click(name) }
    :removed => for name in ["Remove Paper Lanterns", "Undo"] {
      if name != "Undo" { tab.click("11 songs have aired") }
      tab.click(name)
    }
    :limits => {
      tab.click(role(:tab, "Limits"))
      for plays in ["3", "2"] {
        tab.type("Same artist: plays", plays)
        tab.press("enter")
      }

      tab.click(role(:tab, "Requests"))
    }
    :other_tab => {
      other = open_tab("/")
      for name in ["Remove Pocket Money", "Undo"] { other.click(name) }
    }
  }

  expect offer(tab) == swaps and tab.is_checked("Drop nothing") and order(tab) == plain
}

test "a choice follows its song while the offer changes round it" {
  tab = open_with("bad influence")
  choose(tab, 1)
  tab.type("Who asked?", "Callum")
  tab.click("Protect Rent Day")
  expect offer(tab)[0] == "Last Orders, 22:03:00, 5"
  expect tab.is_checked(css(".offer .swap:nth-of-type(2) input"))
  expect tab.is_visible("Drop “Last Orders” and queue it for 22:03:00")
}

test "a swap can be made by the keys alone, on a small phone" {
  tab = open_with("afterglow")
  tab.resize(360, 740)
  tab.press_in("Drop nothing", "down")
  tab.press("down")
  expect tab.texts(css(".plan"))[0]
    .starts_with("“Last Orders” goes, and the request follows “Satsuma” and 1 min 1 s of open time")
  expect not tab.overflows_horizontally(css("html"))
  for key in ["tab", "tab", "enter"] { tab.press(key) }
  expect order(tab).has("22:07:27 Afterglow Avenue 3:37") and tab.is_focused("Which song?")
}

test "the headline and a swap's plan call an announcement by its name, and the news by its hour" {
  set_time_limit(120s)

  tab = open_live(has_weather: true)
  import_rows(tab, ["Opener,Ann,25:00,no", "Later,Bo,28:00,no", "Tide,Cy,3:00,no"])
  for title in ["Opener", "Later"] { queue_last(tab, title) }
  tab.click(role(:tab, "Requests"))
  wait(4m)
  ask(tab, "tide cy")
  expect answer(tab)[0] == "Play it after Weather" and tab.is_visible("Queue it for 09:30:30")
  lock(tab)
  expect answer(tab)[0] == "Play it after the 10:00 news" and offer(tab) == ["Later, 09:30:30, 0"]
  choose(tab, 0)
  expect tab.texts(css(".plan"))
    == ["“Later” goes, and the request follows Weather, at 09:30:30. Nothing else moves."]
}
