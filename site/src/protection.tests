// The mark that stops a swap from dropping a song.
import test_tabs { css, open_blank_tab, open_tab, role }
import ./steps { ask, edit_track, open_with, order, protected }

with test_tabs

test "a mark is set and cleared in the running order, and is saved and undone" {
  tab = open_tab("/")
  before = order(tab)
  expect protected(tab).is_empty() and not tab.is_visible("Protect Window Seat")
  tab.click("Protect Northbound")
  tab.click("Protect Satsuma")
  tab.click("Undo")
  tab.reload()
  expect protected(tab) == ["Northbound"] and order(tab) == before
  tab.press_in("Unprotect Northbound", "enter")
  expect protected(tab).is_empty() and tab.is_focused("Protect Northbound")
  tab.click("Undo")
  expect protected(tab) == ["Northbound"]
}

test "a request starts out protected, with or without a name, and a song from the Library doesn't" {
  tab = open_with("heron")
  tab.type("Who asked?", each("", "Sam"))
  tab.click("Play it next")
  tab.click(role(:tab, "Library"))
  tab.click("Queue Borrowed Bicycle (Original)")
  expect protected(tab) == ["Heron"] and tab.is_visible("Protect Borrowed Bicycle")
}

test "a protected song can be pushed, moved, corrected and removed, and keeps its mark" {
  tab = open_tab("/")
  tab.click("Protect Sodium Light")
  ask(tab, "bicycle")
  tab.click("Play it next")
  tab.click("Hold 15 s")
  tab.press_in("Move Sodium Light", "space")
  tab.press("down")
  tab.press("space")
  edit_track(tab, "Sodium Light")
  tab.type("Title", "Neon Light")
  tab.click("Save")
  expect order(tab)[4] == "21:49:01 Neon Light 4:08"
  expect protected(tab) == ["Borrowed Bicycle", "Neon Light"]
  tab.click("Remove Neon Light")
  expect protected(tab) == ["Borrowed Bicycle"]
}

fn old_play(id: Int, title: Str, rest: Str) -> Text {
  track =
    `{"id":1,"title":"?","version":"Original","artists":["?"],"seconds":180,"is_explicit":false}`
  "\{\"id\":{id},\"track\":{track.replace("?", title)},\"start\":{id * 180}{rest}}"
}

test "in a show that was saved before there were marks, just the songs with a name are protected" {
  plays = [old_play(1, "Tide", ""), old_play(2, "Shore", `,"requested_by":"Sam"`)].join(",")
  show = `{"name":"Old","start":0,"end":3600,"announcements":[],"plays":[?],"next_id":3}`
  tab = open_blank_tab()
  tab.store(
    :local,
    "session",
    `{"show":?,"clock":{"paused":0}}`.replace("?", show.replace("?", plays)),
  )
  tab.visit("/")
  expect protected(tab) == ["Shore"] and tab.is_visible("Protect Tide")

  // The name doesn't bring the mark back.
  tab.click("Unprotect Shore")
  tab.reload()
  expect protected(tab).is_empty() and tab.is_visible("Shore · for Sam")
}
