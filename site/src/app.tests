import test_tabs { css }
import ./steps { answer, ask, open_with }

with test_tabs

test "the example in README.md runs as it's shown there" {
  tab = test_tabs.open_tab("/")
  expect tab.texts(css(".clock")) == ["21:41:30"]
  tab.click("Take Priya's call")
  expect answer(tab) == [
    "Play it after “Last Orders”",
    "It starts at 22:09:28, which is 27 min 58 s from now.",
    "4 queued songs start later, by up to 3:37.",
  ]
  expect tab.texts(css(".reasons h3")) == ["Why not sooner?"]
  expect tab.texts(css(".reasons p"))[0]
    == "“Pocket Money”, queued for 21:46, would then be over the limit for The Lido Kids (2 in 60 minutes)."
  tab.click("Radio edit")
  expect answer(tab)[..2]
    == ["Play it now", "It's next. Start it as “Window Seat” ends, at 21:42:50."]
  tab.click("Play it next")
  expect steps.said(tab, "success") == ["“Afterglow Avenue” goes on at 21:42:50."]
  expect steps.order(tab)[1] == "21:42:50 Afterglow Avenue 2:58"
}

test "a song that breaks nothing plays now" {
  tab = open_with("borrowed bicycle")
  expect answer(tab) == [
    "Play it now",
    "It's next. Start it as “Window Seat” ends, at 21:42:50.",
    "4 queued songs start later, by up to 3:05.",
  ]
}

test "a request that's clear shows how much of each limit it uses" {
  tab = open_with("afterglow")
  tab.click("Radio edit")
  expect tab.texts(css(".all-clear li")) == [
    "Play 1 for this song (the limit is 1 in 180 minutes).",
    "Play 2 for Tomo Reyes (the limit is 2 in 60 minutes).",
    "It puts no queued song in breach, and touches no announcement.",
  ]
}

test "a guest artist holds a request back, looking forward and then back" {
  tab = open_with("afterglow")
  expect answer(tab)[..2]
    == ["Play it after “Last Orders”", "It starts at 22:09:28, which is 27 min 58 s from now."]
  expect tab.texts(css(".reasons b"))
    == ["Puts “Pocket Money” in breach", "Too soon for The Lido Kids", "Runs into News"]
  expect tab.texts(css(".reasons small"))
    == ["2 places, 21:42:50 to 21:46:58", "4 places, 21:49:49 to 22:06:26", "at 21:56:40"]
  expect tab.texts(css(".reasons p")) == [
    "“Pocket Money”, queued for 21:46, would then be over the limit for The Lido Kids (2 in 60 minutes).",
    "The limit is 2 in 60 minutes. It would come after “Paper Lanterns” at 21:07 and “Pocket Money” at 21:46.",
    "It would run 0:17 past 22:00:00, and an announcement never moves.",
  ]
}

test "each version has its own answer" {
  tab = open_with("bad influence")
  expect tab.texts(css(".version .pill")) == ["22:36", "Now"]
  expect answer(tab)[0] == "Play it after “Long Way Round”"
  expect tab.is_visible("This version is explicit, and the station is clean from 06:00 to 22:00.")
  tab.click("Radio edit")
  expect answer(tab)[0] == "Play it now"
}

test "a locked queue leaves only open time" {
  tab = open_with("borrowed bicycle")
  tab.click("No: Open time only")
  expect answer(tab) == [
    "Play it after “Small Hours”",
    "It starts at 21:56:40, which is 15 min 10 s from now.",
    "Nothing else moves.",
  ]
}

test "an album's window reaches back into the show before" {
  tab = open_with("seagull")
  expect answer(tab)[..2] == [
    "Play it after “Goodnight, Car Park”",
    "Not straight after: fill 7 min 26 s first, and start it at 22:52:10.",
  ]
}

test "another version of a song that has aired is passed on" {
  tab = open_with("neon orchard")
  tab.click("Acoustic")
  expect answer(tab) == ["Pass it on", "There's no place for it before the show ends at 23:00."]
  expect tab.texts(css(".reasons p"))[0]
    == "The limit is 1 in 180 minutes. It would come after “Neon Orchard” at 21:03."
}

test "typing another name takes the old answer away" {
  tab = open_with("borrowed bicycle")
  tab.type("Which song?", "zzz")
  expect answer(tab)[0] == "Can I play this request?"
  expect tab.is_visible("That isn't in the library.")
  ask(tab, "heron")
  expect answer(tab)[0] == "Play it now"
}

test "the sample's callers get the three kinds of answer" {
  tab = test_tabs.open_tab("/")
  var headlines = List<Text>()
  for listener in ["Priya", "Callum", "Noor", "Jonah"] {
    tab.click("Take {listener}'s call")
    expect tab.value("Who asked?") == listener
    headlines.push(answer(tab)[0])
    tab.click("Pass to the next DJ")
  }

  expect headlines == [
    "Play it after “Last Orders”",
    "Play it after “Long Way Round”",
    "Play it now",
    "Pass it on",
  ]
}

test "every screen fits a small phone" {
  tab = open_with("afterglow")
  tab.resize(360, 740)
  for name in ["Requests", "Library", "Limits"] {
    tab.click(test_tabs.role(:tab, name))
    expect not tab.overflows_horizontally(css("html"))
  }
}

test "no run of random steps makes the page panic" {
  set_time_limit(120s)
  open_with("afterglow").run_random_steps(120)
}

test "a show that the first release saved still opens" {
  tab = test_tabs.open_blank_tab()
  heron = `{"id":13,"title":"Heron","version":"Original","artists":["Wren Adeyemi"],"album":"Field Notes","seconds":209,"is_explicit":false}`
  news = `{"name":"News","start":1803891600,"seconds":180,"is_news":true}`
  tab.store(
    :local,
    "session",
    [
      `{"show":{"name":"My show","start":1803891600,"end":1803895200,"announcements":[`,
      news,
      `],"plays":[{"id":1,"track":`,
      heron,
      `,"start":1803891780}],"next_id":2},"clock":{"live":0},`,
      `"passed":[{"track":`,
      heron,
      `,"listener":"Sam","can_move_queue":true}]}`,
    ].join(""),
  )
  tab.visit("/")
  expect steps.order(tab)
    == ["09:00:00 News 3:00", "09:03:00 Heron 3:29", "09:06:29 Open time 53:31"]
  expect tab.texts(css(".passed li > span")) == ["“Heron” by Wren Adeyemi (Original), for Sam"]
}
