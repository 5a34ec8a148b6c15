// The device's clock changes while a live show's doesn't.
import clock { FakeClock }
import test_tabs { BrowserTab, css, open_blank_tab, role, wait }
import ./steps { answer, ask }

// It's 20:00 on 13 March 2027 in New York, where the clocks go forward that night.
with test_tabs, Clock = FakeClock { ms: 1_804_986_000_000 }

fn warnings(tab: BrowserTab) -> List<Text> { tab.texts(css(".clock-warning")) }

fn open_in(zone: Str) -> BrowserTab {
  tab = open_blank_tab()
  tab.set_time_zone(zone)
  tab.visit("/")
  tab
}

fn start_show(tab: BrowserTab, start: Str) {
  tab.click(css(".tools button:last-child"))
  tab.type("Starts at", start)
  tab.click("Start")
}

// The tab is closed for that time, so that its clock needn't tick through it.
fn reopened(tab: BrowserTab, zone: Str, time: Duration) -> BrowserTab {
  tab.close()
  wait(time)
  open_in(zone)
}

test "a show whose clock is an hour out says so, until a new one is started" {
  var tab = open_in("America/New_York")
  start_show(tab, "05:00")
  expect tab.texts(css(".clock")) == ["20:00:00"] and warnings(tab).is_empty()
  tab = reopened(tab, "America/New_York", 9h + 10m)
  expect tab.texts(css(".clock")) == ["05:10:00"]
  for name in ["Library", "Limits", "Requests"] {
    tab.click(role(:tab, name))
    expect warnings(tab) == [
      "This device's clock reads 06:10, and the show's doesn't, so the news and the clean hours may be at the wrong times. Start a new show to put that right.",
    ]
  }

  start_show(tab, "06:00")
  expect tab.texts(css(".clock")) == ["06:10:00"] and warnings(tab).is_empty()
  ask(tab, "deadline extension")
  expect answer(tab)[0] == "Pass it on"
}
