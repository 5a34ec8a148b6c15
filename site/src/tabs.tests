// Two tabs on the same show. A tab hears of another's save a moment after it's made, and may act in
// between.
import json
import test_tabs { BrowserTab, css, open_tab, role }
import ./rules/fixtures
import ./rules/limits { CleanHours, Limit, Limits, usual_limits }
import ./rules/planning { Format }
import ./rules/requests { Question, Request }
import ./rules/sessions { Session }
import ./steps { answer, ask, edit_track, open_with, order, start_show }

with test_tabs

// Has a tab of another browser take these steps on the sample, and saves what that leaves where
// `tab` keeps its show, without `tab` hearing of it. Returns the other tab's running order.
fn change_unheard(tab: BrowserTab, take_steps: fn(BrowserTab)) -> List<Text> {
  other = open_tab("/", browser: "other")
  other.store(:local, "session", tab.stored(:local, "session"))
  take_steps(other)
  tab.store(:local, "session", other.stored(:local, "session"), is_heard: false)
  order(other)
}

test "a yes isn't applied to a running order that the DJ wasn't shown" {
  tab = open_with("heron")
  theirs = change_unheard(tab, other => other.click("Remove Northbound"))
  tab.click("Play it next")
  expect tab.is_visible("The show has just changed. Here's the new answer.")

  // The answer that's up now is for the new running order, and can be taken.
  shown = order(tab)
  expect shown.has("21:42:50 Heron 3:29") and not shown.any(line => line.contains("Northbound"))
  expect open_tab("/").count(css(".to-come .line")) == theirs.size
  tab.click("Play it next")
  expect order(open_tab("/")) == shown
}

test "a swap drops nothing if another tab has just protected its song" {
  tab = open_with("afterglow")
  steps.choose(tab, 0)
  theirs = change_unheard(tab, other => other.click("Protect Pocket Money"))
  tab.click("Drop “Pocket Money” and queue it for 21:42:50")
  expect tab.is_visible("The show has just changed. Here's the new answer.")
  expect steps.offer(tab) == ["Last Orders, 22:07:27, 4"] and tab.is_checked("Drop nothing")
  expect order(open_tab("/")) == theirs
}

test "a choice doesn't pass to a song that another tab has queued under the same id" {
  // With “Heron” in it, a show that ends at 09:10 has no room for the request.
  tab = open_tab("/")
  tab.store(:local, "session", json.encode(live_session(format: Format { seconds: 600 })))
  tab.click("Remove Tide")
  steps.queue_last(tab, "Heron")
  tab.click(role(:tab, "Requests"))
  ask(tab, "northbound")
  steps.choose(tab, 0)
  expect tab.is_visible("Drop “Heron” and queue it for 09:03:00")
  _ = change_unheard(tab, other => {
    other.click("Remove Heron")
    steps.queue_last(other, "Satsuma")
  })

  tab.click("Drop “Heron” and queue it for 09:03:00")
  expect steps.offer(tab) == ["Satsuma, 09:03:00, 0"] and tab.is_checked("Drop nothing")
}

test "Undo never erases what another tab has just done" {
  tab = open_tab("/")
  tab.click("Remove Small Hours")
  theirs = change_unheard(tab, other => other.click("Remove Northbound"))
  tab.click("Undo")
  expect tab.is_visible("Another tab has changed the show since, so that can't be undone.")
  expect order(open_tab("/")) == theirs
}

test "undoing a change leaves what another tab did just before it" {
  tab = open_tab("/")
  theirs = change_unheard(tab, other => other.click("Remove Northbound"))
  tab.click("Remove Small Hours")
  tab.click("Undo")
  expect order(open_tab("/")) == theirs
}

fn add_guest_in_another_tab() {
  other = open_tab("/")
  edit_track(other, "Sodium Light")
  other.type("Artists", "Tomo Reyes,")
  other.click("Save")
}

test "Undo can't bring back a song without the artist that another tab has since added" {
  tab = open_tab("/")
  tab.click("Remove Sodium Light")
  expect tab.is_enabled("Undo")
  add_guest_in_another_tab()
  expect tab.is_disabled("Undo")
}

test "a form that was left open can't take away the artist that another tab has since added" {
  tab = open_tab("/")
  edit_track(tab, "Sodium Light")
  add_guest_in_another_tab()
  tab.type("Length", "4:18")
  tab.click("Save")
  expect tab.texts(css(".to-come .credit"))[1] == "Halcyon Drive & Tomo Reyes"
  expect tab.texts(css("dialog .alert"))
    == ["Another tab has changed or deleted this track. Cancel, and open it again."]
}

test "a song is logged with the artist that another tab added after it was picked" {
  tab = open_tab("/")
  tab.click("11 songs have aired")
  tab.click("Log a song that aired")
  tab.type("Track", "sodium")
  tab.press("enter")
  tab.type("Started at", "18:00:00")
  add_guest_in_another_tab()
  tab.click("Log it")
  expect tab.texts(css(".aired .credit"))[0] == "Halcyon Drive & Tomo Reyes"
}

test "the sample asks before it replaces a show that another tab has just started" {
  tab = open_tab("/")
  theirs = change_unheard(tab, other => start_show(other))
  tab.click("Reset the sample show")
  expect order(open_tab("/")) == theirs
  expect tab.is_visible("Replace your show with the sample?")
}

test "a new show keeps what another tab has just passed on" {
  tab = steps.open_live()
  tab.click("New show")
  _ = change_unheard(tab, other => {
    ask(other, "heron")
    other.click("Pass to the next DJ")
  })

  tab.click("Start")
  expect tab.texts(css(".passed li > span")) == ["“Heron” by Wren Adeyemi (Original)"]
}

test "changing one limit leaves another that a second tab has just changed" {
  (tab, other) = (open_tab("/"), open_tab("/", browser: "other"))
  for each_tab in [tab, other] { each_tab.click(role(:tab, "Limits")) }
  other.type("Same album: plays", "1")
  other.press("enter")
  tab.store(:local, "limits", other.stored(:local, "limits"), is_heard: false)
  tab.type("Same artist: plays", "3")
  tab.press("enter")
  expect (tab.value("Same album: plays"), tab.value("Same artist: plays")) == ("1", "3")
}

// A live show that begins as a test does, with one song queued and one passed on.
fn live_session(format: Format = Format {}) -> Session {
  now = 1_803_891_600
  var session = Session.rehearsal(fixtures.show_of([]), 0)
      .next(format, now % 86_400, now, 0) catch _ {
    panic("it's the usual format")
  }

  request = Request { track: fixtures.track("Tide", "Ann") }
  asked = Question { request, show: session.show, limits: usual_limits, now }
  session.insert(asked, now + 180, none) catch _ { panic("there's room after the news") }
  session.pass_on(request)
  session
}

type Act = hold | pass_on | new_show | sample | set_limit(Str) | clean_hours | clean_from

fn carry_out(tab: BrowserTab, act: Act) {
  if act is :set_limit(_) | :clean_hours | :clean_from { tab.click(role(:tab, "Limits")) }
  match act {
    :hold => tab.click("Hold 15 s")
    :pass_on => {
      ask(tab, "marigold")
      tab.click("Pass to the next DJ")
    }
    :new_show => start_show(tab)
    :sample => tab.click(css(".colophon button"))
    :set_limit(name) => {
      tab.type("{name}: plays", "7")
      tab.press("enter")
    }
    :clean_hours => tab.click("Clean hours")
    :clean_from => {
      tab.type("Clean from", "05:00")
      tab.press("tab")
    }
  }
}

test "what a tab saves doesn't depend on whether it has heard of another's saves" {
  set_time_limit(120s)

  act = each(
    Act.hold,
    Act.pass_on,
    Act.new_show,
    Act.sample,
    Act.set_limit("Same artist"),
    Act.set_limit("Same album"),
    Act.set_limit("Same song"),
    Act.set_limit("Explicit lyrics"),
    Act.clean_hours,
    Act.clean_from,
  )

  limit = Limit { plays: 5, minutes: 77 }
  clean_hours = CleanHours { from: 3600, until: 7200 }
  limits = Limits { song: limit, artist: limit, album: limit, explicit: limit, clean_hours }

  var saved = List<Text?>()
  for is_heard in [true, false] {
    tab = open_tab("/", browser: "heard: {is_heard}")
    tab.store(:local, "session", json.encode(live_session()), is_heard: is_heard)
    tab.store(:local, "limits", json.encode(limits), is_heard: is_heard)
    carry_out(tab, act)
    for key in ["session", "limits"] { saved.push(tab.stored(:local, key)) }
  }

  expect saved[..2] == saved[2..]
}
