import test_tabs { BrowserTab, css }
import ../steps { answer, open_with }

with test_tabs

fn log(tab: BrowserTab, song: Str, start: Str) {
  tab.click("Log a song that aired")
  tab.type("Track", song)
  tab.press("enter")
  tab.type("Started at", start)
  tab.click("Log it")
}

test "a song from the show before counts once it's logged, and not once it's removed" {
  tab = open_with("heron")
  tab.click("11 songs have aired")
  log(tab, "heron", "19:10:05")
  expect answer(tab)[0] == "Play it after “Night Swimming Club”"
  expect tab.texts(css(".aired .start"))[0] == "19:10:05"
  tab.click("Remove Heron")
  expect answer(tab)[0] == "Play it now"
}

test "two songs can't have aired at once" {
  tab = open_with("heron")
  tab.click("11 songs have aired")
  log(tab, "heron", "20:50:00")
  expect tab.texts(css(".alert")) == ["Something else was on air for part of that time."]
  tab.type("Track", "her")
  tab.press("escape")
  tab.click("Log it")
  expect tab.texts(css(".alert")) == ["Pick a track from the list, and say when it started."]
}

test "a start that's just ahead of the clock isn't taken for yesterday's without a word" {
  tab = open_with("heron")
  tab.click("11 songs have aired")
  log(tab, "heron", "21:41:35")
  expect tab.is_visible("“Heron” is logged as 23 h 59 min 55 s ago. If that's wrong, press Undo.")
}

test "the DJ is told how long ago a song was logged, just when its time is nearer ahead than behind" {
  set_time_limit(120s)

  // It's 21:41:30.
  (start, ago) = each(
    ("21:41:31", "23 h 59 min 59 s"),
    ("00:00:00", "21 h 41 min 30 s"),
    ("09:41:29", "12 h 1 s"),
    ("09:41:30", ""),
    ("20:00:00", ""),
  )
  tab = test_tabs.open_tab("/")
  tab.click("11 songs have aired")
  log(tab, "heron", start)
  expect tab.texts(css(".aired .start"))[0] == start
  told = tab.texts(css(".toast")).map(text => "{text.cut_text(" ago.").0}")
  expect told == if ago.is_empty() { [] } else { ["“Heron” is logged as {ago}"] }
}
