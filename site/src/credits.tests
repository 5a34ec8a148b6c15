// Credits as they come from file tags, typed or imported into the sample show. Mara Voss aired at
// 21:03:00 and 21:22:00, so she can't air again before 22:03:00.
import json
import test_tabs { BrowserTab, css, open_tab, role }
import ./rules/fixtures
import ./rules/tracks { Track }
import ./steps { answer, ask, edit_track, import_songs }

with test_tabs

type Route = typed | imported

fn open_form(title: Str, artist: Str) -> BrowserTab {
  tab = open_tab("/")
  tab.click("Add a new song")
  tab.type("Title", title)
  tab.type("Length", "3:00")
  tab.type("Artists", artist)
  tab
}

// Adds a track, and leaves a request for it on the desk.
fn request_new(route: Route, title: Str, artist: Str) -> BrowserTab {
  if route == :typed {
    tab = open_form(title, artist)
    tab.press_in("Length", "enter")
    return tab
  }

  tab = open_tab("/")
  import_songs(tab, [(title, artist)])
  ask(tab, title.first_chars(8))
  tab
}

test "a guest in a title or a name waits for the artist limit" {
  set_time_limit(120s)

  (title, artist, read_title, credit) = each(
    ("Tideline feat. Mara Voss", "Ann Lake", "Tideline", "Ann Lake & Mara Voss"),
    ("Tideline FT. Mara Voss", "Ann Lake", "Tideline", "Ann Lake & Mara Voss"),
    ("Tideline - featuring Mara Voss", "Ann Lake", "Tideline", "Ann Lake & Mara Voss"),
    ("Tideline feat.Mara Voss", "Ann Lake", "Tideline", "Ann Lake & Mara Voss"),
    ("Tideline", "Ann Lake feat.Mara Voss", "Tideline", "Ann Lake & Mara Voss"),
    ("Tideline (Remix feat. Mara Voss)", "Ann Lake", "Tideline (Remix)", "Ann Lake & Mara Voss"),
    ("Tideline ft. Mara Voss (Live)", "Ann Lake", "Tideline (Live)", "Ann Lake & Mara Voss"),
    ("Tideline (feat. Bo) (feat. Mara Voss)", "Ann Lake", "Tideline", "Ann Lake, Bo & Mara Voss"),
  )
  tab = request_new(each(Route.typed, Route.imported), title, artist)
  expect answer(tab)[..2]
    == ["Play it after the 22:00 news", "It starts at 22:03:00, which is 21 min 30 s from now."]
  expect tab.value("Which song?") == read_title
  expect tab.texts(css(".version small")) == ["3:00 · {credit}"]
}

test "a guest after a comma, or in wide brackets, waits for the artist limit" {
  set_time_limit(120s)

  (title, artist) = each(
    ("Tideline", "Ann Lake, feat. Mara Voss"),
    ("Tideline", "Ann Lake; ft. Mara Voss"),
    ("Tideline（feat. Mara Voss）", "Ann Lake"),
  )
  tab = request_new(each(Route.typed, Route.imported), title, artist)
  expect answer(tab)[0] == "Play it after the 22:00 news"
  expect tab.value("Which song?") == "Tideline"
  expect tab.texts(css(".version small")) == ["3:00 · Ann Lake & Mara Voss"]
}

test "a guest in a version's name waits for the artist limit" {
  tab = steps.open_with("heron")
  tab.click("Add another version")
  tab.type("Version", "Remix feat. Mara Voss")
  tab.type("Length", "3:00")
  tab.click("Save")
  expect answer(tab)[0] == "Play it after the 22:00 news"
  expect tab.texts(css(".version b"))[2] == "Remix feat. Mara Voss"
  expect tab.texts(css(".version small"))[2] == "3:00 · Wren Adeyemi & Mara Voss"
}

test "a name that only differs by what can't be seen waits for the artist limit" {
  tab = request_new(:imported, "Tideline", each("Mara\u{200b} Voss", "Mara\u{2009}Voss"))
  expect answer(tab)[0] == "Play it after the 22:00 news"
}

test "a queued guest holds back a later request" {
  tab = request_new(:typed, "Tideline ft. Tomo Reyes", "Ann Lake")
  expect answer(tab)[..2]
    == ["Play it now", "It's next. Start it as “Window Seat” ends, at 21:42:50."]
  tab.click("Play it next")
  ask(tab, "afterglow")
  tab.click("Radio edit")
  expect answer(tab)[0] == "Play it after “Apricot Sky”"
  expect tab.is_visible("Queue it for 22:40:41")
}

test "words that only look like a marker stay whole" {
  set_time_limit(120s)

  (title, artist) = each(
    ("A Feat of Clay", "Ann Lake"),
    ("Six Ft Under", "Ann Lake"),
    ("Left. Right", "Ann Lake"),
    ("Ft. Worth Blues", "Ann Lake"),
    ("Tideline", "Little Feat"),
    ("Tideline", "Ft. Worth Five"),
  )
  tab = request_new(each(Route.typed, Route.imported), title, artist)
  expect answer(tab)[0] == "Play it now"
  expect tab.value("Which song?") == title
  expect tab.texts(css(".version small")) == ["3:00 · {artist}"]
  expect not tab.screen().contains("as one artist")
}

// The names that the form, or else the answer, says count as one artist.
fn warned_of(tab: BrowserTab, place: Str) -> List<Text> {
  tab.texts(css("{place} .warning")).map(text => "{text.cut_text(" counts as one artist.").0}")
}

test "an import lists each name that may be several, and so does the answer until it's parted" {
  tab = open_tab("/")
  import_songs(tab, [
    ("One", "Salt & Vinegar"),
    ("Two", "Ann Lake & Mara Voss"),
    ("Three", "Ann Lake,Mara Voss"),
    ("Four", "Ann Lake/Mara Voss"),
    ("Five", "Salt & Vinegar"),
  ])
  tab.click(role(:tab, "Library"))
  expect tab.has_text(css(".toasts"), "Added 4 names that may be several artists.")
  expect tab.texts(css(".doubtful li"))
    == ["Salt & Vinegar", "Ann Lake & Mara Voss", "Ann Lake,Mara Voss", "Ann Lake/Mara Voss"]

  tab.reload()
  ask(tab, "two")
  expect answer(tab)[0] == "Play it now"
  expect warned_of(tab, ".answer") == ["“Ann Lake & Mara Voss”"]

  edit_track(tab, "Two")
  tab.click(css(".chip-remove"))
  tab.type("Artists", "Ann Lake,Mara Voss,")
  tab.click("Save")
  tab.click(role(:tab, "Requests"))
  expect tab.is_visible("Queue it for 22:03:00") and warned_of(tab, ".answer").is_empty()
}

test "the form warns of every such name before it's saved, even one that's still being typed" {
  tab = open_form(
    "Tideline (feat. Bo Finch & Mara Voss)",
    each("Salt & Vinegar,", "Salt & Vinegar"),
  )
  expect warned_of(tab, "dialog") == ["“Salt & Vinegar”", "“Bo Finch & Mara Voss”"]
  tab.click("Save")
  expect warned_of(tab, ".answer") == ["“Salt & Vinegar”", "“Bo Finch & Mara Voss”"]
}

test "artists that were entered separately get no warning" {
  tab = steps.open_with("afterglow")
  expect answer(tab)[0] == "Play it after “Last Orders”"
  expect tab.is_visible("Queue it for 22:09:28") and warned_of(tab, ".answer").is_empty()
}

table Joint   | written: Str | is_doubtful: Bool {
  ampersand   | " & "        | true
  word_and    | " AND "      | true
  times       | " x "        | true
  word_with   | " with "     | true
  comma       | ", "         | true
  tight_comma | ","          | true
  slash       | "/"          | true
  plus        | " + "        | true
  versus      | " vs "       | true
  versus_stop | " Vs. "      | true
  space       | " "          | false
  in_word     | "x and"      | false
}

type Place = artist | guest_in_name | guest_in_title

test "the DJ is told of just the names that may be several, wherever they're credited" {
  set_time_limit(120s)

  place = each(Place.artist, Place.guest_in_name, Place.guest_in_title)
  route = each(Route.typed, Route.imported)
  var title = "Tideline", artists = "Ann Lake", doubtful = List<Text>()
  for i, joint in Joint.all {
    name = "Bo{joint.written}Cy{i}"
    if joint.is_doubtful { doubtful.push(name) }

    // A comma in the form's Artists field parts two names, so it can only be typed in a title.
    match if route == :typed and name.has(',') { Place.guest_in_title } else { place } {
      :artist => artists.add("; {name}")
      :guest_in_name => artists.add(" ft. {name}")
      :guest_in_title => title.add(" (feat. {name})")
    }
  }

  quoted = doubtful.map(name => "“{name}”").sorted()
  tab = if route == :typed { open_form(title, artists) } else { open_tab("/") }
  if route == :typed {
    expect warned_of(tab, "dialog").sorted() == quoted
    tab.press_in("Length", "enter")
  } else {
    import_songs(tab, [(title, artists)])
    tab.click(role(:tab, "Library"))
    expect tab.texts(css(".doubtful li")).sorted() == doubtful.sorted()
    tab.click(role(:tab, "Requests"))
    ask(tab, "tideline")
  }

  expect answer(tab)[0] == "Play it now"
  expect warned_of(tab, ".answer").sorted() == quoted
}

// A library with one track that's saved just as it's given here.
fn open_saved(title: Str, artist: Str) -> BrowserTab {
  track = Track { ..fixtures.track(title, artist), id: 100, version: "Original" }
  tab = test_tabs.open_blank_tab()
  tab.store(:local, "library", "\{\"tracks\":{json.encode([track])},\"next_id\":101}")
  tab.visit("/")
  tab
}

test "a saved track stays as it is until it's edited" {
  tab = open_saved("Tideline feat. Mara Voss", "Ann Lake")
  ask(tab, "tideline")
  expect tab.value("Which song?") == "Tideline feat. Mara Voss" and answer(tab)[0] == "Play it now"
  tab.click(role(:tab, "Library"))
  tab.click("Edit Tideline feat. Mara Voss (Original)")
  tab.click("Save")
  expect tab.texts(css(".library .title b")) == ["Tideline"]
  tab.click(role(:tab, "Requests"))
  expect tab.is_visible("Queue it for 22:03:00")
}

test "a saved name that may be several is warned of when it's queued from the library" {
  tab = open_saved("Tideline", "Ann Lake/Mara Voss")
  tab.click(role(:tab, "Library"))
  tab.click("Queue Tideline (Original)")
  expect tab.has_text(css(".toasts"), "“Tideline” goes on at 22:44:44.")
  expect tab.has_text(css(".toasts"), "“Ann Lake/Mara Voss” counts as one artist.")
}

test "a saved name that may be several is warned of when it's logged" {
  tab = open_saved("Tideline", "Ann Lake/Mara Voss")
  tab.click("11 songs have aired")
  tab.click("Log a song that aired")
  tab.type("Track", "tideline")
  tab.press("enter")
  tab.type("Started at", "20:45:00")
  tab.click("Log it")
  expect tab.has_text(css(".toasts"), "“Ann Lake/Mara Voss” counts as one artist.")
}
