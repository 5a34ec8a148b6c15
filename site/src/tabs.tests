// Two tabs on the same show. A tab hears of another's save a moment after it's made, and may act in
// between.
import test_tabs { BrowserTab, role, css, open_tab, role }
import ./steps { answer, ask, open_with, order }

with test_tabs

// Has a tab of another browser take these steps on the sample, and saves what that leaves where
// `tab` keeps its show, without `tab` hearing of it. Returns the other tab's running order.
fn change_unheard(tab: BrowserTab, take_steps: fn(BrowserTab)) -> List<Text> {
  other = open_tab("/", browser: "other")
  other.store(:local, "session", tab.stored(:local, "session"))
  take_steps(other)
  tab.store(:local, "session", other.stored(:local, "session"), is_heard: false)
  order(other)
}

test "a yes isn't applied to a running order that the DJ wasn't shown" {
  tab = open_with("heron")
  theirs = change_unheard(tab, other => other.click("Remove Northbound"))
  tab.click("Play it next")
  expect tab.is_visible("The show has just changed. Here's the new answer.")

  // The answer that's up now is for the new running order, and can be taken.
  shown = order(tab)
  expect shown.has("21:42:50 Heron 3:29") and not shown.any(line => line.contains("Northbound"))
  expect open_tab("/").count(css(".to-come .line")) == theirs.size
  tab.click("Play it next")
  expect order(open_tab("/")) == shown
}

test "Undo never erases what another tab has just done" {
  tab = open_tab("/")
  tab.click("Remove Small Hours")
  theirs = change_unheard(tab, other => other.click("Remove Northbound"))
  tab.click("Undo")
  expect tab.is_visible("Another tab has changed the show since, so that can't be undone.")
  expect order(open_tab("/")) == theirs
}

test "undoing a change leaves what another tab did just before it" {
  tab = open_tab("/")
  theirs = change_unheard(tab, other => other.click("Remove Northbound"))
  tab.click("Remove Small Hours")
  tab.click("Undo")
  expect order(open_tab("/")) == theirs
}

test "Undo can't bring back a song without the artist that another tab has since added" {
  (first, second) = (open_tab("/"), open_tab("/"))
  first.click("Remove Sodium Light")
  expect first.is_enabled("Undo")
  second.click(role(:tab, "Library"))
  second.type(css(".library input[type=search]"), "sodium")
  test_tabs.wait(1s)
  second.click("Edit Sodium Light (Original)")
  second.type("Artists", "Tomo Reyes,")
  second.click("Save")
  expect first.is_disabled("Undo")
}
