// A song that's kept from the last show stays off that show's announcements. A test begins at
// 09:00:00.
import test_tabs { BrowserTab, css, open_tab, role, wait }
import ./steps { import_file, order, queue_last, start_hour }

with test_tabs

// A two-hour show from 09:00, whose three songs end a minute before the news, or before the weather
// at 09:30. A show for 11:00 has been set up since, with no weather.
fn open_handed_over(has_weather: Bool = false) -> BrowserTab {
  tab = open_tab("/")
  tab.click("Start your show")
  if has_weather {
    tab.click("Add an announcement")
    tab.type("Announcement 1: name", "Weather")
  }

  tab.click("Start")
  tab.click(role(:tab, "Library"))
  opener = "Opener,Ann,{if has_weather { 20 } else { 50 }}:00,no"
  import_file(tab, "title,artists,length,explicit\n{opener}\nMiddle,Bo,3:00,no\nCloser,Cy,3:00,no")
  for title in ["Opener", "Middle", "Closer"] { queue_last(tab, title) }
  tab.click("New show")
  if has_weather { tab.click("Remove announcement 1") }
  tab.type("Starts at", "11:00")
  tab.type("Runs for", "1 h")
  tab.click("Start")
  tab.reload()
  tab
}

fn correct(tab: BrowserTab, title: Str, length: Str) {
  tab.click(role(:tab, "Library"))
  tab.type(css(".library input[type=search]"), title)
  wait(1s)
  tab.click("Edit {title} (Original)")
  tab.type("Length", length)
  tab.click("Save")
}

test "a correction is refused if a kept song would run into an announcement of its own show" {
  set_time_limit(120s)

  (has_weather, fixed, tens) =
    each((false, "the 10:00 news", "09:5"), (true, "Weather at 09:30", "09:2"))
  tab = open_handed_over(has_weather: has_weather)
  if each(false, true) { start_hour(tab, "12:00") }
  for title in ["Middle", "Closer"] {
    correct(tab, title, "4:01")
    expect tab.texts(css("dialog .alert")) == [
      "It's in the queue, and can't be that long. A song from the last show would run into {fixed}.",
    ]
    tab.click("Cancel")
    expect order(tab)[1..3] == ["{tens}3:00 Middle 3:00", "{tens}6:00 Closer 3:00"]
    expect tab.has_text(css(".library tbody"), "3:00")
  }

  correct(tab, "Middle", "4:00")
  expect order(tab)[1..3] == ["{tens}3:00 Middle 4:00", "{tens}7:00 Closer 3:00"]
}

test "a logged song is refused if it would push a kept one into the news" {
  set_time_limit(120s)

  earlier = open_handed_over()
  earlier.click("Remove Opener")
  earlier.close()
  wait(52m + 27s)

  tab = open_tab("/")
  expect tab.texts(css(".clock")) == ["09:52:30"]
  tab.click("0 songs have aired")
  tab.click("Log a song that aired")
  tab.type("Track", "Marigold")
  tab.press("enter")
  tab.type("Started at", "09:52:00")
  tab.click("Log it")
  expect tab.texts(css("dialog .alert"))
    == ["A song from the last show would run into the 10:00 news."]
  expect order(tab)[..2] == ["09:53:00 Middle 3:00", "09:56:00 Closer 3:00"]
  tab.type("Started at", "09:50:00")
  tab.click("Log it")
  expect order(tab)[..3]
    == ["09:50:00 Marigold 3:35", "09:53:35 Middle 3:00", "09:56:35 Closer 3:00"]
}

// As the page wrote it before kept songs had announcements: a show for 11:00, and a song at 09:56.
const old_session = `{"show":{"name":"My show","start":1803898800,"end":1803902400,"announcements":[{"name":"News","start":1803898800,"seconds":180,"is_news":true}],"plays":[{"id":1,"track":{"id":1,"title":"Marigold","version":"Original","artists":["Inés Okafor"],"seconds":215,"is_explicit":false},"start":1803894960,"protection":false}],"next_id":2},"clock":{"live":0},"passed":[]}`

test "an old save opens, and its kept songs can be pushed as they could before" {
  tab = test_tabs.open_blank_tab()
  tab.store(:local, "session", old_session)
  tab.visit("/")
  expect order(tab)[0] == "09:56:00 Marigold 3:35"
  correct(tab, "Marigold", "4:01")
  expect order(tab)[0] == "09:56:00 Marigold 4:01"
}
