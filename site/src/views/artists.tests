// Who the track form credits, as names are typed and picked in Artists.
import json
import test_tabs { BrowserTab, css, open_blank_tab, open_tab, role, wait }
import ../rules/fixtures { track }
import ../rules/libraries { Library }
import ../steps { import_songs, open_live, order, queue_last }

with test_tabs

fn suggestions(tab: BrowserTab) -> List<Text> { tab.texts(css("dialog [role=option]")) }

fn begin_song(tab: BrowserTab, title: Str, artist: Str) {
  tab.type("Which song?", title)
  tab.press("escape")
  tab.click("Add a new song")
  tab.type("Length", "3:00")
  tab.type("Artists", artist)
}

// Presses Enter in Artists, saves the song, and gives its length and its artists.
fn enter_and_save(tab: BrowserTab) -> List<Text> {
  tab.press("enter")
  tab.click("Save")
  tab.texts(css(".version small"))
}

test "Enter credits Queen, and not a band whose name has that in it" {
  set_time_limit(120s)

  tab = open_live()
  import_songs(tab, [("Go", "Queens of the Stone Age"), ("One", "Queen"), ("Two", "Queen")])
  for title in ["One", "Two"] { queue_last(tab, title) }
  tab.click(role(:tab, "Requests"))
  wait(7m - 2s)
  begin_song(tab, "Three", "Queen")
  expect enter_and_save(tab) == ["3:00 · Queen"]
  expect order(tab).has("10:03:00 Three 3:00")
}

test "Enter credits a new artist as typed, and the arrows pick one from the library" {
  tab = open_tab("/")
  begin_song(tab, "First", "Yes")
  expect enter_and_save(tab) == ["3:00 · Yes"]
  begin_song(tab, "Second", "Mara")
  tab.press("down")
  expect enter_and_save(tab) == ["3:00 · Mara Voss"]
  expect order(tab).has("22:03:00 Second 3:00")
}

test "an artist whose whole name is typed is offered, however many others have it in theirs" {
  tab = open_tab("/")
  artists = ["Hannah", "Joanna", "Annie", "Danny", "Suzanne", "Manny", "Ann"]
  import_songs(tab, artists.map(artist => ("Tide", "{artist}")))
  begin_song(tab, "Third", "Ann")
  expect suggestions(tab).has("Ann")
  expect enter_and_save(tab) == ["3:00 · Ann"]
}

test "Enter keeps a name that's entered twice, or that's put back in the field" {
  tab = open_tab("/")
  begin_song(tab, "First", "Yes,Mara,")
  tab.type("Artists", "Yes")
  expect suggestions(tab) == ["Yes (as typed)", "Tomo Reyes"]
  for key in ["enter", "backspace"] { tab.press(key) }
  expect tab.value("Artists") == "Mara"
  expect enter_and_save(tab) == ["3:00 · Yes & Mara"]
}

// Each of these is in an earlier one, so the first match is always someone else.
const shelved: List<Text> = ["Joanna Lee", "The Annas", "Joanna", "Anna", "Ann"]

const spellings: List<Text> = ["Ann", "ANNA", " joanna ", "Annas", "Lee", "an", "Ánn", "Zed"]

// What the DJ does once a name is typed. Just the last two pick from the list.
type Ending = enter | comma | leave | point_and_enter | arrow_and_retype | arrow_and_enter | click

// Returns the name that the DJ meant.
fn end_name(tab: BrowserTab, typed: Str, ending: Ending) -> Text {
  last = css("dialog [role=option]:last-child")
  var meant: Text = typed
  match if suggestions(tab).is_empty() { Ending.enter } else { ending } {
    :enter => tab.press("enter")
    :comma => tab.press(",")
    :leave => tab.press("tab")
    :point_and_enter => {
      for x in [10.0, 30.0] { tab.point_at(last, x, 8.0) }
      tab.press("enter")
    }
    :arrow_and_retype => for key in ["down", "x", "backspace", "enter"] { tab.press(key) }
    :arrow_and_enter => {
      tab.press("down")
      meant = tab.texts(css("dialog [role=option][aria-selected=true]"))[0]
      tab.press("enter")
    }
    :click => {
      meant = tab.texts(last)[0]
      tab.click(last)
    }
  }

  meant.replace("(as typed)", "").trim()
}

test "the form credits just the names that were typed or picked" {
  set_time_limit(120s)

  ending = Ending.all[each(0..Ending.all.size)]
  var library = Library(), meant = Set<Text>()
  _ = library.add_new(shelved.map(artist => track("Tide", artist)))
  tab = open_blank_tab()
  tab.store(:local, "library", json.encode(library))
  tab.visit("/")
  tab.click("Add a new song")

  // The second time round, a name may be credited already.
  for typed in spellings + spellings {
    tab.type("Artists", typed)
    _ = meant.add(end_name(tab, typed, ending).lower_ascii())
    expect tab.texts(css("dialog .chip")).map(chip => chip.replace(" ×", "").lower_ascii())
      == meant.keys()
  }
}
