// The device's clock changes while a live show's doesn't.
import clock { FakeClock }
import test_tabs { BrowserTab, css, open_blank_tab, role, wait }
import time
import ./steps { answer, ask, start_show }

// The usual clock starts a little past the second, and this one starts on it.
with test_tabs, Clock = FakeClock {}

fn warnings(tab: BrowserTab) -> List<Text> { tab.texts(css(".clock-warning")) }

// The time before that moment passes with no page open, so that no clock has to tick through it.
fn open_at(moment: Str, zone: Str, early: Duration = 0s) -> BrowserTab {
  tab = open_blank_tab()
  tab.set_time_zone(zone)
  wait((time.parse(moment) else panic("that's no moment")) - early - Clock.now())
  tab.visit("/")
  tab
}

test "a show whose clock is an hour out says so, until a new one is started" {
  evening = open_at("2027-03-13T20:00:00-05:00", "America/New_York")
  start_show(evening, start: "05:00")
  expect evening.texts(css(".clock")) == ["20:00:00"] and warnings(evening).is_empty()
  evening.close()

  tab = open_at("2027-03-14T06:10:00-04:00", "America/New_York")
  expect tab.texts(css(".clock")) == ["05:10:00"]
  for name in ["Library", "Limits", "Requests"] {
    tab.click(role(:tab, name))
    expect warnings(tab) == [
      "This device's clock reads 06:10, and the show's doesn't, so the news and the clean hours may be at the wrong times. Start a new show to put that right.",
    ]
  }

  start_show(tab, start: "06:00")
  expect tab.texts(css(".clock")) == ["06:10:00"] and warnings(tab).is_empty()
  ask(tab, "deadline extension")
  expect answer(tab)[0] == "Pass it on"
}

// A moment in UTC, with what the zone's clocks would read then if they didn't change, and what they
// do read.
table Change | zone: Str             | moment: Str            | steady: Str | device: Str {
  forward    | "America/New_York"    | "2027-03-14T07:00:00Z" | "02:00"     | "03:00"
  back       | "America/New_York"    | "2027-11-07T06:00:00Z" | "02:00"     | "01:00"
  half_hour  | "Australia/Lord_Howe" | "2027-04-03T15:00:00Z" | "02:00"     | "01:30"
  midnight   | "America/Santiago"    | "2027-04-04T03:00:00Z" | "00:00"     | "23:00"
  unchanged  | "Asia/Kolkata"        | "2027-03-14T07:00:00Z" | "12:30"     | "12:30"
}

test "an open page warns from the second that the clocks differ, and its own never jumps" {
  change = each(Change.forward, Change.back, Change.half_hour, Change.midnight, Change.unchanged)
  tab = open_at(change.moment, change.zone, early: 3s)
  start_show(tab, start: change.steady)
  wait(2s)
  expect tab.texts(css(".clock"))[0].ends_with(":59") and warnings(tab).is_empty()
  wait(1s)
  expect tab.texts(css(".clock")) == ["{change.steady}:00"]
  expect warnings(tab).map(text => "{text.cut(',').0}")
    == if change.device == change.steady {
      []
    } else {
      ["This device's clock reads {change.device}"]
    }
}

test "the sample has no such warning, even while its clock runs" {
  tab = open_at(Change.forward.moment, Change.forward.zone, early: 3s)
  tab.click("Run the clock")
  wait(5s)
  expect warnings(tab).is_empty()
}
