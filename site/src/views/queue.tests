import test_tabs { css, open_tab }
import ../steps { answer, ask, open_with, order }

with test_tabs

test "removing a song leaves open time, which a locked queue can use or the DJ can close up" {
  tab = open_tab("/")
  tab.click("Remove Northbound")
  expect order(tab)[3..5] == ["21:49:49 Open time 4:31", "21:54:20 Small Hours 2:20"]
  ask(tab, "heron")
  tab.click("No: Open time only")
  expect answer(tab)[0] == "Play it after “Pocket Money”"
  tab.type("Which song?", "")
  tab.press("escape")
  tab.click("Close up at 21:49:49")
  expect order(tab)[3..6]
    == ["21:49:49 Small Hours 2:20", "21:52:09 Open time 7:51", "22:00:00 News 3:00"]
}

test "removing the song that was in the way changes the answer" {
  tab = open_with("afterglow")
  tab.click("Remove Pocket Money")
  expect answer(tab)[0] == "Play it now"
}

test "a hold starts the queue later, and leaves the news and what follows it" {
  tab = open_tab("/")
  tab.click("Hold 15 s")
  tab.click("Hold 15 s")
  expect order(tab)[1..3] == ["21:42:50 Open time 0:30", "21:43:20 Sodium Light 4:08"]
  expect order(tab)[6..9]
    == ["21:57:10 Open time 2:50", "22:00:00 News 3:00", "22:03:00 Satsuma 3:26"]
}

test "a song can be dragged, and one that ends up in breach is marked" {
  tab = open_tab("/")
  tab.resize(1360, 1000)
  expect tab.count(css(".breach")) == 0
  tab.drag(css("b", text: "Last Orders"), css("b", text: "Sodium Light"))
  expect order(tab)[1..3] == ["21:42:50 Last Orders 3:02", "21:45:52 Sodium Light 4:08"]
  expect tab.texts(css(".breach")) == ["In breach: explicit in the clean hours"]
  expect tab.is_visible("That puts “Last Orders” in breach.")
  expect tab.is_visible("1 song is in breach of a limit.")
  tab.click("Undo")
  expect tab.count(css(".breach")) == 0
}

test "the keys move a song to the end of its run, and Escape leaves it where it was" {
  tab = open_tab("/")
  before = order(tab)
  for last_key in ["escape", "space"] {
    expect order(tab) == before
    tab.press_in("Move Northbound", "space")
    tab.press("down")
    tab.press(last_key)
  }

  expect order(tab)[3..6]
    == ["21:49:49 Small Hours 2:20", "21:52:09 Northbound 4:31", "21:56:40 Open time 3:20"]
}
