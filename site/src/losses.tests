// Saved data that can't be read, and what the page says about it.
import test_tabs { BrowserTab, css, open_tab, role }
import ./steps

with test_tabs

fn notices(tab: BrowserTab) -> List<Text> { tab.texts(css(".losses p")) }

const lost_limits = "The saved limits couldn't be read, so the example limits stand in."

test "limits that can't be read are reported on every screen, until that's dismissed" {
  tab = open_tab("/")
  expect notices(tab).is_empty()
  tab.store(:local, "limits", "oops")
  tab.reload()
  for name in ["Requests", "Library", "Limits"] {
    tab.click(role(:tab, name))
    expect notices(tab) == [lost_limits]
  }

  tab.click("Dismiss this notice")
  tab.click(role(:tab, "Requests"))
  expect notices(tab).is_empty()
}

table Part | key: Str  | notice: Str {
  show     | "session" | "The saved show couldn't be read, so the sample show stands in."
  library  | "library" | "The saved library couldn't be read, so the sample's library stands in."
  limits   | "limits"  | lost_limits
}

// Each of these saves over what was there.
fn change(tab: BrowserTab, part: Part) {
  match part {
    :show => tab.click("Hold 15 s")
    :library => steps.import_rows(tab, ["Tide,Ann,3:00,no"])
    :limits => {
      tab.click(role(:tab, "Limits"))
      tab.click("Clean hours")
    }
  }
}

type Fate = kept | never_saved | cut_short | replaced(Junk)

table Junk | text: Str {
  nothing  | ""
  null     | "null"
  list     | "[1]"
}

test "the notice names just the parts that were saved and can't be read" (
  show: Fate,
  library: Fate,
  limits: Fate,
) {
  set_time_limit(120s)

  tab = open_tab("/")
  for part in Part.all { change(tab, part) }
  var expected = List<Text>()
  for (part, fate) in [(Part.show, show), (Part.library, library), (Part.limits, limits)] {
    saved = tab.stored(:local, part.key) else panic("it wasn't saved")
    match fate {
      :kept => {}
      :never_saved => tab.store(:local, part.key, none, is_heard: false)
      :cut_short => tab.store(:local, part.key, saved[..saved.size - 1], is_heard: false)
      :replaced(junk) => tab.store(:local, part.key, junk.text, is_heard: false)
    }

    if fate is :cut_short | :replaced(_) { expected.push(part.notice) }
  }

  tab.reload()
  expect notices(tab) == expected
}

type Arrival = before_opening | heard | unheard

test "saving over what was lost doesn't hide the loss, whenever it happened" {
  set_time_limit(120s)

  part = each(Part.show, Part.library, Part.limits)
  arrival = each(Arrival.before_opening, Arrival.heard, Arrival.unheard)
  tab = open_tab("/")
  tab.store(:local, part.key, "oops", is_heard: arrival == :heard)
  if arrival == :before_opening { tab.reload() }
  if arrival != :unheard { expect notices(tab) == [part.notice] }
  change(tab, part)
  expect notices(tab) == [part.notice]
  tab.reload()
  expect notices(tab) == [part.notice]
  tab.click("Dismiss this notice")
  tab.reload()
  expect notices(tab).is_empty()
}

test "a dismissed notice comes back with the page, if the data still can't be read" {
  tab = open_tab("/")
  tab.store(:local, "limits", "oops")
  tab.click("Dismiss this notice")
  tab.reload()
  expect notices(tab) == [lost_limits]
}

test "a dismissed notice doesn't come back when the DJ enters the limits again" {
  tab = open_tab("/")
  tab.store(:local, "limits", "oops")
  tab.click("Dismiss this notice")
  change(tab, :limits)
  expect notices(tab).is_empty()
}

test "a loss is reported, and can be dismissed, in a browser that can't save" {
  tab = test_tabs.open_blank_tab()
  tab.store(:local, "limits", "oops")
  tab.set_storage_full(true)
  tab.visit("/")
  expect notices(tab) == [lost_limits]
  change(tab, :limits)
  expect notices(tab) == [lost_limits]
  tab.click("Dismiss this notice")
  expect notices(tab).is_empty()
}
