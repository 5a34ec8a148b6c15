import test_tabs { BrowserTab, css, open_tab, role }
import ../steps { answer, ask, open_with }

with test_tabs

fn credit(tab: BrowserTab, artist: Str) { tab.type("Artists", "{artist},") }

test "a song that isn't in the library is added and answered, and its guest counts" {
  tab = open_tab("/")
  tab.type("Which song?", "Brand New")
  tab.press("escape")
  tab.click("Add a new song")
  expect tab.value("Title") == "Brand New"
  credit(tab, "Nobody Yet")
  credit(tab, "MARA voss")
  tab.type("Length", "2:30")
  tab.click("Save")

  // Mara Voss aired at 21:03:00, and as a guest at 21:22:00.
  expect answer(tab)[0] == "Play it after the 22:00 news"
  expect tab.texts(css(".reasons b")) == ["Too soon for Mara Voss"]
  tab.reload()
  ask(tab, "brand new")
  expect tab.texts(css(".version small")) == ["2:30 · Nobody Yet & Mara Voss"]
}

test "an artist that's typed without a comma still counts" {
  tab = open_tab("/")
  tab.click("Add a new song")
  tab.type("Title", "Brand New")
  tab.type("Length", "2:30")
  tab.type("Artists", "Saltmarsh")
  tab.click("Save")
  expect tab.texts(css(".reasons b")) == ["Too soon for Saltmarsh"]
}

test "a half-filled form says what's missing, and Cancel adds nothing" {
  tab = open_tab("/")
  tab.click("Add a new song")
  tab.type("Title", "Brand New")
  tab.click("Save")
  expect tab.texts(css(".alert")) == ["Credit at least one artist."]
  credit(tab, "Salt & Static")
  expect tab.is_visible(
    "“Salt & Static” counts as one artist. If it's several, enter them one at a time."
  )
  tab.type("Length", "3")
  tab.click("Save")
  expect tab.texts(css(".alert")) == ["Give the length in minutes and seconds, as in 3:45."]
  tab.click("Cancel")
  tab.type("Which song?", "brand new")
  expect tab.is_visible("That isn't in the library.")
}

test "another version needs a name of its own" {
  tab = open_with("heron")
  tab.click("Add another version")
  tab.type("Length", "2:00")
  tab.click("Save")
  expect tab.texts(css(".alert"))
    == ["The library already has that version. Give this one another name."]
  tab.type("Version", "Demo")
  tab.click("Save")
  expect tab.texts(css(".version b")) == ["Original", "Extended mix", "Demo"]
  expect tab.is_checked(role(:radio, "Demo"))
}

test "a warning goes when its name does" {
  tab = open_tab("/")
  tab.click("Add a new song")
  tab.type("Artists", "Salt & Static")
  expect tab.count(css("dialog .warning")) == 1
  tab.press_in("Artists", "enter")
  expect tab.count(css("dialog .warning")) == 1
  tab.click(css(".chip-remove"))
  expect tab.count(css("dialog .warning")) == 0
}
