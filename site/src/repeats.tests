// One song under other titles and credits, in the sample show. Tomo Reyes's “Window Seat” is on
// air, and Inés Okafor's “Marigold” aired at 21:26:12.
import test_tabs { css, open_tab, role }
import ./steps { answer, ask, edit_track, import_songs }

with test_tabs

test "a note after a title doesn't make it another song" {
  titles: List<Text> = ["Window Seat (Live)", "Window Seat - 2011 Remaster"]
  tab = open_tab("/")
  import_songs(tab, titles.map(title => (copy title, "Tomo Reyes")))
  for title in titles {
    ask(tab, title)
    expect tab.value("Which song?") == title and tab.count(css(".version")) == 1
    expect answer(tab)[0] == "Pass it on"
    expect tab.texts(css(".reasons b"))[0] == "Too soon for this song"
    expect tab.texts(css(".reasons p"))[0]
      == "The limit is 1 in 180 minutes. It would come after “Window Seat” at 21:38."
  }
}

test "a song counts for each artist who's credited on it, and for no other" {
  tab = open_tab("/")
  import_songs(tab, [
    ("Marigold", "Zed; Inés Okafor"), ("Marigold", "Yan"), ("Marigold Days", "Inés Okafor"),
  ])
  ask(tab, "marigold zed")
  expect answer(tab)[0] == "Pass it on"
  expect tab.texts(css(".reasons b"))[0] == "Too soon for this song by Inés Okafor"
  expect tab.texts(css(".limit .name b"))[0] == "This song by Inés Okafor"
  ask(tab, "marigold yan")
  expect answer(tab)[0] == "Play it now"
  ask(tab, "marigold days")
  expect answer(tab)[0] == "Play it now"
}

test "a bracket at the start of a title is part of it" {
  tab = open_tab("/")
  import_songs(tab, [
    ("(I Can't) Stop", "Zed"),
    ("(I Can't) Go", "Zed"),
    ("(I Can't) Stop [Live]", "Zed"),
  ])
  ask(tab, "(I Can't) Stop")
  tab.click("Play it next")
  expect steps.order(tab)[1] == "21:42:50 (I Can't) Stop 3:00"
  ask(tab, "(I Can't) Go")
  expect answer(tab)[0] == "Play it now"
  ask(tab, "(I Can't) Stop [Live]")
  expect answer(tab)[0] == "Pass it on"
}

test "a request can't put a queued song in breach under another title" {
  tab = open_tab("/")
  import_songs(tab, [("Satsuma (Dub)", "Zed; Juno Park")])
  ask(tab, "satsuma dub")
  expect answer(tab)[0] == "Pass it on"
  expect tab.texts(css(".reasons p"))[0]
    == "“Satsuma”, queued for 22:03, would then be over the limit for this song (1 in 180 minutes)."
}

test "two titles of one song are still two tracks, to correct, to pass on and to export" {
  tab = open_tab("/")
  import_songs(tab, [("Window Seat (Live)", "Tomo Reyes")])
  for title in ["window seat departures", "window seat live"] {
    ask(tab, title)
    tab.click("Pass to the next DJ")
  }

  edit_track(tab, "Window Seat (Live)")
  tab.type("Artists", "Zed,")
  tab.click("Save")
  expect tab.texts(css(".to-come .credit"))[0] == "Tomo Reyes"
  tab.click("Export")
  expect tab.downloads()[0].text().contains(`"Window Seat (Live)","Original","Tomo Reyes; Zed"`)
  tab.click(role(:tab, "Requests"))
  expect tab.texts(css(".passed li > span")) == [
    "“Window Seat” by Tomo Reyes (Original)",
    "“Window Seat (Live)” by Tomo Reyes & Zed (Original)",
  ]
}

test "a play that's already saved counts by its title's stem, with no editing" {
  tab = open_tab("/")
  tab.click("Hold 15 s")
  saved = tab.stored(:local, "session") else panic("the hold wasn't saved")
  tab.store(:local, "session", saved.replace("Marigold", "Apricot Sky (Demo)"))
  tab.reload()
  expect tab.texts(css(".breach")) == ["In breach: over the limit for this song (1 in 180 minutes)"]
}
