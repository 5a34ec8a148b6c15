import test_tabs { BrowserTab, css, open_tab, wait }
import ../steps { answer, ask, open_with, start_show }

with test_tabs

fn strip(tab: BrowserTab) -> List<Text> {
  tab.texts(css(".on-air-strip :is(.clock, .title, .left)"))
}

test "the sample's clock stands still until it's run, and stops when it's paused" {
  tab = open_tab("/")
  wait(10s)
  expect strip(tab) == ["21:41:30", "“Window Seat” by Tomo Reyes", "1:20 left"]
  tab.click("Run the clock")
  wait(80s)
  expect strip(tab) == ["21:42:50", "“Sodium Light” by Halcyon Drive", "4:08 left"]
  tab.click("Pause the clock")
  wait(10s)
  tab.reload()
  expect strip(tab)[0] == "21:42:50"
}

test "the answer follows the clock" {
  tab = open_with("borrowed bicycle")
  tab.click("Skip ahead")
  expect answer(tab)[1] == "It's next. Start it as “Sodium Light” ends, at 21:46:58."
  for _ in 0..4 { tab.click("Skip ahead") }
  expect strip(tab) == ["21:56:40", "Open time", "3:20 left"]
  expect answer(tab)[..2] == ["Play it now", "Nothing is on air, so it can start this second."]

  // It's 3:05 long, so 21:56:55 is its last chance before the news.
  tab.click("Run the clock")
  wait(15s)
  expect answer(tab)[0] == "Play it now"
  wait(1s)
  expect answer(tab)[0] == "Play it after the 22:00 news"
}

test "winding back goes to the start of what's on air, and then to what came before" {
  tab = open_tab("/")
  tab.click("Wind back")
  expect strip(tab)[0] == "21:38:56"
  tab.click("Wind back")
  expect strip(tab)[0] == "21:33:54"
}

test "before a show starts, the strip counts down to it and the answer gives a time" {
  tab = open_tab("/")
  start_show(tab, start: "09:30", length: "1 h")
  expect tab.texts(css(".sign")) == ["Off air"] and strip(tab) == ["09:00:00", "Starts in 30 min"]
  ask(tab, "marigold")
  expect answer(tab)[..2] == ["Play it at 09:30:00", "That's 30 min from now."]
}

test "once the show is over, every request is passed on" {
  tab = open_with("heron")
  while not tab.is_disabled("Skip ahead") { tab.click("Skip ahead") }
  expect strip(tab) == ["23:00:00", "The show is over"]
  expect answer(tab) == ["Pass it on", "This show is over."]
}

test "the bar shows how much of the song has played" {
  tab = open_tab("/")
  expect tab.attribute(css("progress"), "max") == "234"
  expect tab.attribute(css("progress"), "value") == "154"
}
