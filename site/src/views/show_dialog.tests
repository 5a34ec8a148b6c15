import test_tabs { css, open_blank_tab, open_tab, wait }
import ../steps { answer, ask, open_live, order }

with test_tabs

test "a new show has its announcements every hour, and remembers its format" {
  tab = open_tab("/")
  tab.click("Start your show")
  tab.type("Name", "Breakfast")
  tab.type("Runs for", "1 h 30 min")
  tab.type("Length of the news", "2:10")
  tab.click("Add an announcement")
  tab.type("Announcement 1: name", "Weather")
  tab.type("Announcement 1: minutes past", "20")
  tab.click("Start")
  expect order(tab) == [
    "09:00:00 News 2:10",
    "09:02:10 Open time 17:50",
    "09:20:00 Weather 0:30",
    "09:20:30 Open time 39:30",
    "10:00:00 News 2:10",
    "10:02:10 Open time 17:50",
    "10:20:00 Weather 0:30",
    "10:20:30 Open time 9:30",
  ]
  expect tab.is_visible("0 songs have aired") and tab.count(css(".transport")) == 0
  tab.reload()
  tab.click("New show")
  expect tab.value("Name") == "Breakfast" and tab.value("Announcement 1: name") == "Weather"
}

test "a show that can't work is refused, and the sample is left as it was" {
  tab = open_tab("/")
  tab.click("Start your show")
  tab.click("Add an announcement")
  tab.click("Start")
  expect tab.texts(css(".alert")) == ["Give each announcement a name."]
  tab.click("Remove announcement 1")
  tab.type("Starts at", "09:01")
  tab.click("Start")
  expect tab.texts(css(".alert"))
    == ["The show would start or end in the middle of an announcement."]
  tab.click("Cancel")
  expect order(tab)[0] == "21:38:56 Window Seat 3:54"
}

test "a length that can't be read is refused, by the name of its announcement" {
  tab = open_tab("/")
  tab.click("Start your show")
  tab.type("Length of the news", "3")
  tab.click("Start")
  expect tab.texts(css(".alert")) == ["Give the length of News in minutes and seconds, as in 3:00."]
  tab.type("Length of the news", "3:00")
  tab.click("Add an announcement")
  tab.type("Announcement 1: name", "Weather")
  tab.type("Announcement 1: length", "30")
  tab.click("Start")
  expect tab.texts(css(".alert"))
    == ["Give the length of Weather in minutes and seconds, as in 3:00."]
}

test "the news is on the device's hour, in a zone that's half an hour out" {
  tab = open_blank_tab()
  tab.set_time_zone("Asia/Kolkata")
  tab.visit("/")
  tab.click("Start your show")
  tab.click("Start")
  expect tab.texts(css(".clock"))[0].starts_with("14:30:")
  expect order(tab)[..2] == ["14:03:00 Open time 57:00", "15:00:00 News 3:00"]
}

test "what aired in one show counts in the next, which also gets what was passed on" {
  set_time_limit(120s)
  tab = open_live()
  ask(tab, "heron")
  expect answer(tab)[0] == "Play it after the 09:00 news"
  tab.click("Queue it for 09:03:00")
  wait(4m)
  ask(tab, "heron")
  tab.click("Pass to the next DJ")
  tab.click("New show")
  tab.type("Starts at", "11:00")
  tab.click("Start")
  tab.click("Check Heron again")
  expect answer(tab)[0] == "Play it after the 12:00 news"
  expect tab.is_visible("Queue it for 12:03:00")
}

test "Undo can't take back a song that a live show has since aired" {
  set_time_limit(120s)
  tab = open_live()
  ask(tab, "heron")
  tab.click("Queue it for 09:03:00")
  wait(4m)
  tab.click("Undo")
  expect tab.is_visible("It's too late to undo that, since it would change what has aired.")
  expect order(tab)[0] == "09:03:00 Heron 3:29"
}

test "the sample comes back only if the DJ agrees, even with an empty library" {
  tab = open_live()
  tab.click(test_tabs.role(:tab, "Library"))
  tab.click("Delete all")
  tab.click("Delete them")
  tab.click("Open the sample show")
  tab.click("Cancel")
  expect order(tab)[0] == "09:00:00 News 3:00"
  tab.click("Open the sample show")
  tab.click("Replace it")
  expect order(tab)[0] == "21:38:56 Window Seat 3:54"
}

test "a song that was started on the spot can be undone for ten seconds, and no longer" {
  set_time_limit(120s)
  tab = open_live()
  wait(3m)
  for (pause, remaining) in [(10s, 0), (11s, 1)] {
    ask(tab, "heron")
    tab.click("Play it next")
    wait(pause)
    tab.click("Undo")
    expect order(tab).count(line => line.contains("Heron")) == remaining
  }
}

test "Undo is cleared by a new show, and by a step that it's too late to undo" {
  set_time_limit(120s)
  tab = open_tab("/")
  tab.click("Remove Northbound")
  expect tab.is_enabled("Undo")
  tab.click("Start your show")
  tab.click("Start")
  expect tab.is_disabled("Undo")

  ask(tab, "satsuma")
  tab.click("Pass to the next DJ")
  ask(tab, "heron")
  tab.click("Queue it for 09:03:00")
  wait(3m)
  tab.click("Undo")
  expect tab.is_disabled("Undo") and tab.count(css(".passed li")) == 1
}
