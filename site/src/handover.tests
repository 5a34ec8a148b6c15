// The next DJ sets up while the last show still has songs to air: which of those are kept, and what
// can be done to them then. A test begins at 09:00:00.
import test_tabs { BrowserTab, css, open_tab, role, wait }
import ./steps {
  answer, ask, edit_track, fill_in_show, import_rows, open_live, order, queue_last, start_show,
}

with test_tabs

fn told(tab: BrowserTab) -> List<Text> { tab.texts(css(".handover")) }

// A one-hour show from 09:00, with “Heron” queued from 09:03:00 to 09:06:29.
fn open_with_heron() -> BrowserTab {
  tab = open_live(length: "1 h")
  ask(tab, "heron")
  tab.click("Queue it for 09:03:00")
  tab
}

test "a song that's still to air counts in the next show, until it's removed" {
  tab = open_with_heron()
  fill_in_show(tab, start: "10:00", length: "1 h")
  expect told(tab) == ["1 queued song is kept and none dropped."]
  tab.click("Start")
  for _ in 0..2 {
    expect order(tab) == ["09:03:00 Heron 3:29", "10:00:00 News 3:00", "10:03:00 Open time 57:00"]
    expect tab.texts(css(".sum dd")) == ["0:00", "3:00", "57:00", "1:00:00"]
    ask(tab, "heron")
    expect answer(tab)[0] == "Pass it on"
    tab.reload()
  }

  tab.click("Remove Heron")
  ask(tab, "heron")
  expect tab.is_visible("Queue it for 10:03:00")
}

test "a kept song holds a request back for just its limit's window" {
  tab = open_with_heron()
  start_show(tab, start: "10:00", length: "3 h")
  ask(tab, "heron")
  expect tab.is_visible("Queue it for 12:03:00")
}

test "a song that would end after the next show starts is dropped, and doesn't count" {
  tab = open_with_heron()
  fill_in_show(tab, start: "09:05", length: "1 h")
  expect told(tab) == ["1 queued song is dropped and none kept."]
  tab.click("Start")
  expect order(tab)[0] == "09:05:00 Open time 55:00"
  ask(tab, "heron")
  expect tab.is_visible("Queue it for 09:05:00")
}

test "a kept song goes on air and then into the log, and outlasts a second new show" {
  set_time_limit(120s)

  tab = open_with_heron()
  for start in ["11:00", "10:00"] { start_show(tab, start: start, length: "1 h") }
  expect tab.texts(css(".to-come .when small")) == ["Last show"]
  wait(3m)
  expect tab.texts(css(".on-air .what b")) == ["Heron"]
  wait(209s)
  expect order(tab)[0] == "10:00:00 News 3:00" and tab.is_visible("1 song has aired")
}

test "a song on air that runs into the new show is from the last, and its part in this one counts" {
  set_time_limit(120s)

  tab = open_live()
  import_rows(tab, ["Opener,Ann,40:00,no"])
  queue_last(tab, "Opener")
  tab.click(role(:tab, "Requests"))
  wait(4m)
  fill_in_show(tab, start: "09:30", length: "1 h")
  expect told(tab) == ["Nothing is queued, so no song is kept or dropped."]
  tab.click("Start")
  expect order(tab)[0] == "09:03:00 Opener 40:00"
  expect tab.texts(css(".to-come .when small")) == ["On air", "Last show"]
  ask(tab, "marigold")
  expect answer(tab)[0] == "Play it after “Opener”" and tab.is_visible("Queue it for 09:43:00")
  expect tab.texts(css(".sum dd")) == ["16:35", "3:00", "40:25", "1:00:00"]
}

test "the sample's queue is never kept" {
  tab = open_tab("/")
  fill_in_show(tab, start: "23:00", length: "1 h")
  expect told(tab).is_empty()
  tab.click("Start")
  expect order(tab) == ["23:00:00 News 3:00", "23:03:00 Open time 57:00"]
}

test "the form's figures follow its start and the clock" {
  set_time_limit(120s)

  // These two run from 09:06:29 to 09:12:57.
  tab = open_with_heron()
  tab.click(role(:tab, "Library"))
  for title in ["Apricot Sky", "Cold Chips"] { tab.click("Queue {title} (Original)") }
  fill_in_show(tab, start: "09:11", length: "1 h")
  expect told(tab) == ["2 queued songs are kept and 1 dropped."]
  wait(3m)
  expect told(tab) == ["1 queued song is kept and 1 dropped."]
  tab.type("Starts at", "09:08")
  expect told(tab) == ["2 queued songs are dropped and none kept."]
  tab.click("Start")
  expect order(tab)[..2] == ["09:03:00 Heron 3:29", "09:08:00 Open time 52:00"]
  tab.click("New show")
  expect told(tab) == ["Nothing is queued, so no song is kept or dropped."]
}

test "a request and a hold move the new show's songs, and leave a kept one" {
  tab = open_with_heron()
  start_show(tab, start: "10:00", length: "1 h")
  expect tab.is_disabled("Hold 15 s")
  for song in ["satsuma", "marigold"] {
    ask(tab, song)
    tab.click("Queue it for 10:03:00")
  }

  tab.click("Hold 15 s")
  expect order(tab)[..5] == [
    "09:03:00 Heron 3:29",
    "10:00:00 News 3:00",
    "10:03:00 Open time 0:15",
    "10:03:15 Marigold 3:35",
    "10:06:50 Satsuma 3:26",
  ]
  expect tab.is_visible("Move Marigold") and not tab.is_visible("Move Heron")
  expect tab.is_visible("Unprotect Marigold") and not tab.is_visible("Unprotect Heron")
}

// A two-hour show from 09:00, whose three songs end a minute before the news, or before the weather
// at 09:30. A show for 11:00 has been set up since, with no weather.
fn open_handed_over(has_weather: Bool = false) -> BrowserTab {
  tab = open_live(has_weather: has_weather)
  opener = "Opener,Ann,{if has_weather { 20 } else { 50 }}:00,no"
  import_rows(tab, [opener, "Middle,Bo,3:00,no", "Closer,Cy,3:00,no"])
  for title in ["Opener", "Middle", "Closer"] { queue_last(tab, title) }
  fill_in_show(tab, start: "11:00", length: "1 h")
  if has_weather { tab.click("Remove announcement 1") }
  tab.click("Start")
  tab.reload()
  tab
}

fn correct_length(tab: BrowserTab, title: Str, length: Str) {
  edit_track(tab, title)
  tab.type("Length", length)
  tab.click("Save")
}

test "a kept song may end on the new show's first second, and can't be pushed past it" {
  set_time_limit(120s)

  tab = open_live()
  import_rows(tab, ["Opener,Ann,24:00,no", "Closer,Cy,3:00,no"])
  for title in ["Opener", "Closer"] { queue_last(tab, title) }
  start_show(tab, start: "09:30", length: "1 h")
  expect order(tab)[..2] == ["09:03:00 Opener 24:00", "09:27:00 Closer 3:00"]
  expect tab.texts(css(".to-come .when small")) == ["Last show", "Last show"]
  expect tab.count(css(".protect")) == 0 and tab.is_disabled("Hold 15 s")
  correct_length(tab, "Opener", "24:01")
  expect tab.texts(css("dialog .alert")) == [
    "It's in the queue, and can't be that long. A song from the last show wouldn't end before this one starts.",
  ]
  tab.click("Cancel")
  correct_length(tab, "Opener", "23:00")
  expect order(tab)[..2] == ["09:03:00 Opener 23:00", "09:27:00 Closer 3:00"]
}

test "a correction is refused if a kept song would run into an announcement of its own show" {
  set_time_limit(120s)

  (has_weather, fixed, tens) =
    each((false, "the 10:00 news", "09:5"), (true, "Weather at 09:30", "09:2"))
  tab = open_handed_over(has_weather: has_weather)
  if each(false, true) { start_show(tab, start: "12:00", length: "1 h") }
  for title in ["Middle", "Closer"] {
    correct_length(tab, title, "4:01")
    expect tab.texts(css("dialog .alert")) == [
      "It's in the queue, and can't be that long. A song from the last show would run into {fixed}.",
    ]
    tab.click("Cancel")
    expect order(tab)[1..3] == ["{tens}3:00 Middle 3:00", "{tens}6:00 Closer 3:00"]
    expect tab.has_text(css(".library tbody"), "3:00")
  }

  correct_length(tab, "Middle", "4:00")
  expect order(tab)[1..3] == ["{tens}3:00 Middle 4:00", "{tens}7:00 Closer 3:00"]
}

test "a logged song is refused if it would push a kept one into the news" {
  set_time_limit(120s)

  earlier = open_handed_over()
  earlier.click("Remove Opener")
  earlier.close()
  wait(52m + 27s)

  tab = open_tab("/")
  expect tab.texts(css(".clock")) == ["09:52:30"]
  tab.click("0 songs have aired")
  tab.click("Log a song that aired")
  tab.type("Track", "Marigold")
  tab.press("enter")
  tab.type("Started at", "09:52:00")
  tab.click("Log it")
  expect tab.texts(css("dialog .alert"))
    == ["A song from the last show would run into the 10:00 news."]
  expect order(tab)[..2] == ["09:53:00 Middle 3:00", "09:56:00 Closer 3:00"]
  tab.type("Started at", "09:50:00")
  tab.click("Log it")
  expect order(tab)[..3]
    == ["09:50:00 Marigold 3:35", "09:53:35 Middle 3:00", "09:56:35 Closer 3:00"]
}

// As the page wrote it before kept songs had announcements: a show for 11:00, and a song at 09:56.
const old_session = `{"show":{"name":"My show","start":1803898800,"end":1803902400,"announcements":[{"name":"News","start":1803898800,"seconds":180,"is_news":true}],"plays":[{"id":1,"track":{"id":1,"title":"Marigold","version":"Original","artists":["Inés Okafor"],"seconds":215,"is_explicit":false},"start":1803894960,"protection":false}],"next_id":2},"clock":{"live":0},"passed":[]}`

test "an old save opens, and its kept songs can be pushed as they could before" {
  tab = test_tabs.open_blank_tab()
  tab.store(:local, "session", old_session)
  tab.visit("/")
  expect order(tab)[0] == "09:56:00 Marigold 3:35"
  correct_length(tab, "Marigold", "4:01")
  expect order(tab)[0] == "09:56:00 Marigold 4:01"
}
