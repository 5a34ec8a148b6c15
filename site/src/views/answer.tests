import test_tabs { css, open_tab }
import ../steps { answer, ask, open_with, order }

with test_tabs

test "saying yes gives the running order that was shown, and it outlasts a reload" {
  tab = open_with("afterglow")
  shown = order(tab)
  tab.type("Who asked?", " Priya ")
  tab.click("Queue it for 22:09:28")
  expect tab.count(css(".requested")) == 0 and tab.value("Which song?") == ""
  tab.reload()
  expect order(tab) == shown and shown.has("22:09:28 Afterglow Avenue 3:37")
  expect tab.is_visible("Tomo Reyes & The Lido Kids · Album version · for Priya")
}

test "a request that's made twice is only played once" {
  tab = open_with("heron")
  tab.double_click("Play it next")
  expect order(tab).count(line => line.contains("Heron")) == 1
  ask(tab, "heron")
  expect answer(tab)[0] == "Pass it on"
}

test "Undo puts every song back" {
  tab = open_tab("/")
  before = order(tab)
  expect tab.is_disabled("Undo")
  ask(tab, "heron")
  tab.click("Play it next")
  expect order(tab) != before
  tab.click("Undo")
  expect order(tab) == before and tab.is_disabled("Undo")
}

test "a locked queue says what unlocking it would gain, if anything" {
  tab = open_with("heron")
  tab.click("No: Open time only")
  expect answer(tab)[0] == "Play it after “Porch Light”"
  expect tab.texts(css(".hint"))
    == ["If the queue could move, it would go on at 21:42:50. Let it move"]
  ask(tab, "seagull")
  expect tab.count(css(".hint")) == 0
  ask(tab, "heron")
  tab.click("Let it move")
  expect answer(tab)[0] == "Play it now"
}

test "a request that's passed on is listed once, and leaves the list when it's played" {
  tab = open_tab("/")
  for _ in 0..2 {
    ask(tab, "heron")
    tab.type("Who asked?", "Sam")
    tab.click("Pass to the next DJ")
  }

  expect tab.texts(css(".passed li > span")) == ["“Heron” by Wren Adeyemi (Original), for Sam"]
  tab.click("Copy as a note")
  expect tab.copied() == "Requests passed on:\n- “Heron” by Wren Adeyemi (Original), for Sam"
  tab.click("Check Heron again")
  expect tab.value("Who asked?") == "Sam"
  tab.click("Play it next")
  expect tab.count(css(".passed")) == 0
}

test "two tabs can't both queue the same request" {
  (first, second) = (open_with("deadline"), open_with("deadline"))
  first.click("Queue it for 22:36:57")
  expect answer(second)[0] == "Pass it on"
  second.click("Pass to the next DJ")

  // An Undo in the first would now erase the second's work.
  expect first.is_disabled("Undo")
}

test "forgetting a passed request leaves another listener's for the same song" {
  tab = open_tab("/")
  for listener in ["Sam", "Kit"] {
    ask(tab, "heron")
    tab.type("Who asked?", listener)
    tab.click("Pass to the next DJ")
  }

  tab.click(css(".passed li:first-child [aria-label='Forget Heron']"))
  expect tab.texts(css(".passed li > span")) == ["“Heron” by Wren Adeyemi (Original), for Kit"]
}

fn clear_desk(tab: test_tabs.BrowserTab) {
  tab.type("Which song?", "")
  tab.press("escape")
}

// No claim covers what's drawn, so this reads the answer back against the running order beside it.
test "through a run of requests, each answer matches the running order, and Undo retraces them" {
  set_time_limit(120s)

  tab = open_tab("/")
  ask(tab, "heron")
  tab.click(each("Yes: Songs can shift", "No: Open time only"))
  clear_desk(tab)
  var earlier = List<List<Text>>(), kinds = Set<Text>()
  for song in ["bicycle", "afterglow", "neon orchard", "winter", "deadline", "heron", "seagull"] {
    before = order(tab)
    ask(tab, song)
    headline = answer(tab)[0]
    _ = kinds.add(headline.first_chars(9))
    if headline == "Pass it on" {
      expect order(tab) == before
      clear_desk(tab)
      continue
    }

    // The line before the request, leaving out open time.
    shown = order(tab)
    start = tab.texts(css(".requested .start"))[0]
    ahead = tab.texts(css(".to-come .what b"))[..shown.count(line => line < start)]
    last = ahead.last_where(name => name != "Open time") else panic("a song is on air")
    if headline == "Play it now" {
      expect ahead == ["Window Seat"]
      tab.click("Play it next")
    } else {
      expect headline
        == if last == "News" {
          "Play it after the 22:00 news"
        } else if last == "Campus notices" {
          "Play it after {last}"
        } else {
          "Play it after “{last}”"
        }

      tab.click("Queue it for {start}")
    }

    expect order(tab) == shown and tab.count(css(".breach")) == 0
    expect tab.texts(css(".to-come .fixed .start")) == ["22:00:00", "22:30:00"]
    earlier.push(before)
  }

  expect kinds.has("Play it a") and kinds.has("Pass it o") and earlier.size >= 3
  while earlier.pop() is some(before) {
    tab.click("Undo")
    expect order(tab) == before
  }

  expect tab.is_disabled("Undo")
}

test "a queued song is said to be coming up, and the one on air isn't" {
  tab = open_with("porch light")
  expect answer(tab)[..2]
    == ["Pass it on", "It's already coming up: “Porch Light” (Original) at 22:21:40."]
  ask(tab, "window seat")
  expect answer(tab)[0] == "Pass it on" and tab.count(css(".coming")) == 0
}

test "what's coming up is the first such song as it's queued, and not as it's previewed" {
  tab = open_tab("/")
  tab.click(test_tabs.role(:tab, "Limits"))
  for limit in ["Same song", "Same artist"] {
    tab.type("{limit}: plays", "9")
    tab.press("enter")
  }

  tab.click(test_tabs.role(:tab, "Requests"))
  for version in ["Album version", "Radio edit"] {
    ask(tab, "afterglow")
    tab.click(version)
    tab.click("Play it next")
  }

  ask(tab, "afterglow")
  tab.click("Radio edit")
  expect order(tab)[2] == "21:45:48 Afterglow Avenue 2:58"
  expect answer(tab)[..2]
    == ["Play it now", "It's already coming up: “Afterglow Avenue” (Radio edit) at 21:42:50."]
}
