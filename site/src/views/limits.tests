import test_tabs { BrowserTab, css, role }
import ../steps { answer, open_with }

with test_tabs

fn set(tab: BrowserTab, field: Str, text: Str) {
  tab.click(role(:tab, "Limits"))
  tab.type(field, text)
  tab.click(role(:tab, "Requests"))
}

test "each limit changes the answer, and is kept" {
  tab = open_with("afterglow")
  set(tab, "Same artist: minutes", "56")
  expect answer(tab)[0] == "Play it after “Satsuma”"
  set(tab, "Same artist: plays", "3")
  expect answer(tab)[0] == "Play it now"
  set(tab, "Same album: plays", "1")
  expect answer(tab)[0] == "Pass it on"
  tab.reload()
  tab.click(role(:tab, "Limits"))
  expect tab.value("Same artist: minutes") == "56" and tab.value("Same album: plays") == "1"
  tab.click("Reset")
  expect tab.is_visible("Go back to the example limits?")
  tab.click("Cancel")
  expect tab.value("Same artist: minutes") == "56"
  tab.click("Reset")
  tab.click("Reset them")
  expect tab.value("Same artist: minutes") == "60"
}

test "each field sets its own number, and no other" {
  tab = test_tabs.open_tab("/")
  tab.click(role(:tab, "Limits"))
  fields = ["Same artist", "Same album", "Same song", "Explicit lyrics"].flat_map(name => [
    "{name}: plays",
    "{name}: minutes",
  ])
  for i, field in fields { tab.type(field, "{11 + i}") }
  tab.press("enter")
  tab.reload()
  tab.click(role(:tab, "Limits"))
  expect fields.map(field => tab.value(field)) == ["11", "12", "13", "14", "15", "16", "17", "18"]
}

test "the song limit can be loosened" {
  tab = open_with("kettle logic")
  set(tab, "Same artist: plays", "9")
  set(tab, "Same album: plays", "9")
  expect answer(tab)[0] == "Pass it on"
  set(tab, "Same song: minutes", "30")
  expect answer(tab)[0] == "Play it now"
}

test "the clean hours can be moved or turned off" {
  tab = open_with("bad influence")
  set(tab, "Explicit lyrics: plays", "3")
  expect answer(tab)[0] == "Play it after the 22:00 news"
  set(tab, "Clean until", "21:45")
  expect answer(tab)[0] == "Play it after “Sodium Light”"
  tab.click(role(:tab, "Limits"))
  tab.click("Clean hours")
  tab.click(role(:tab, "Requests"))
  expect answer(tab)[0] == "Play it now"
}

test "the clean hours can begin later, and then a song has to end before they do" {
  tab = open_with("bad influence")
  set(tab, "Explicit lyrics: plays", "3")
  set(tab, "Clean from", "21:47")
  expect answer(tab)[0] == "Play it now"
  set(tab, "Clean from", "21:46")
  expect answer(tab)[0] == "Play it after the 22:00 news"
}

test "the station's clean hours come back when they're turned on again, even after a reload" {
  tab = test_tabs.open_tab("/")
  set(tab, "Clean until", "23:30")
  for _ in 0..2 {
    tab.reload()
    tab.click(role(:tab, "Limits"))
    tab.click("Clean hours")
  }

  expect (tab.value("Clean from"), tab.value("Clean until")) == ("06:00", "23:30")
}

test "a tighter limit marks the songs that break it" {
  tab = test_tabs.open_tab("/")
  set(tab, "Explicit lyrics: plays", "1")
  expect tab.texts(css(".breach"))
    == ["In breach: over the limit for explicit lyrics (1 in 30 minutes)"]
}

test "a window of no minutes isn't taken" {
  tab = open_with("afterglow")
  set(tab, "Same artist: minutes", "0")
  tab.click(role(:tab, "Limits"))
  expect tab.value("Same artist: minutes") == "60"
}
