// Dropping a song to fit a request in. An offer is written as in "Pocket Money, 21:42:50, 3", which
// is the dropped song, the request's start and the songs moved.
import test_tabs { BrowserTab, css, open_tab, role }
import ./steps { answer, ask, choose, offer, open_with, order, protected }

with test_tabs

fn music(tab: BrowserTab) -> Text { tab.texts(css(".sum dd"))[0] }

test "a swap is previewed, made as it was shown, and taken back by one Undo" {
  tab = open_tab("/")
  before = order(tab)
  ask(tab, "afterglow")
  (verdict, reasons) = (answer(tab), tab.texts(css(".reasons li")))
  expect tab.is_visible("Queue it for 22:09:28") and tab.is_checked("Drop nothing")
  expect offer(tab) == ["Pocket Money, 21:42:50, 3", "Last Orders, 22:07:27, 4"]
  expect tab.texts(css(".offer .swap"))[0]
    == "Drop “Pocket Money”, due at 21:46:58 The request starts at 21:42:50, and 3 other songs move."

  choose(tab, 0)
  shown = order(tab)
  expect shown[1..5] == [
    "21:42:50 Afterglow Avenue 3:37",
    "21:46:27 Sodium Light 4:08",
    "21:50:35 Northbound 4:31",
    "21:55:06 Small Hours 2:20",
  ]
  expect music(tab) == "1:28:21" and tab.texts(css(".dropped del")) == ["Pocket Money"]
  expect tab.texts(css(".plan")) == [
    "“Pocket Money” goes, and the request follows “Window Seat”, at 21:42:50. 3 queued songs start later, by up to 3:37.",
  ]
  expect answer(tab) == verdict and tab.texts(css(".reasons li")) == reasons
  expect tab.count(css(".refusal")) == 0 and tab.is_disabled("Undo")
  expect order(open_tab("/")) == before

  tab.click("Drop “Pocket Money” and queue it for 21:42:50")
  expect order(tab) == shown and music(tab) == "1:28:21" and protected(tab) == ["Afterglow Avenue"]
  expect tab.count(css(".dropped")) == 0 and tab.count(css(".passed")) == 0
  tab.click("Undo")
  expect order(tab) == before and music(tab) == "1:27:35" and tab.is_disabled("Undo")

  tab.click("Protect Pocket Money")
  tab.reload()
  ask(tab, "afterglow")
  expect offer(tab) == ["Last Orders, 22:07:27, 4"]
}

test "picking another version clears the choice, and then a yes drops nothing" {
  tab = open_with("bad influence")
  expect tab.is_visible("Queue it for 22:36:57")
  expect offer(tab)
    == ["Rent Day, 22:03:00, 5", "Last Orders, 22:03:00, 5", "Long Way Round, 22:36:26, 2"]
  choose(tab, 0)
  tab.click("Radio edit")
  expect answer(tab)[0] == "Play it now" and tab.count(css(".offer, .no-swap")) == 0
  tab.click("Play it next")
  expect music(tab) == "1:30:47"
}
