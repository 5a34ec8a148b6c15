// The sample's timeline runs from 20:52:10 to 23:00:00, which is 7,670 seconds.
import test_tabs { BrowserTab, css, open_tab }
import ../rules/fixtures { at }
import ../steps { open_with }

with test_tabs

// Whether an element's edges are drawn at these times, to within a pixel or so.
fn spans(tab: BrowserTab, selector: Str, from: Str, until: Str) -> Bool {
  (whole, part) = (tab.bounding_box(css(".strip")), tab.bounding_box(css(selector)))
  left = whole.x + whole.width * F64(at(from) - at("20:52:10")) / 7670.0
  right = whole.x + whole.width * F64(at(until) - at("20:52:10")) / 7670.0
  (part.x - left).abs() < 1.0 and (part.x + part.width - right).abs() < 2.5
}

test "each credited artist has a lane, with the times that are closed to them" {
  tab = open_with("afterglow")
  expect tab.texts(css(".limit .name b")) == ["Tomo Reyes", "The Lido Kids", "Album: Departures"]
  expect tab.texts(css(".limit .title"))
    == ["Window Seat", "Paper Lanterns", "Pocket Money", "Window Seat"]
  expect tab.count(css(".closed")) == 2 and tab.count(css(".tried .no")) == 7
  expect spans(tab, ".closed.ahead", "21:41:30", "21:46:58")
  expect spans(tab, ".closed.behind", "21:46:58", "22:07:27")
  expect spans(tab, ".block.requested", "22:09:28", "22:13:05")
  expect spans(tab, ".markers .place", "22:09:28", "22:09:28")
  expect spans(tab, ".markers .now", "21:41:30", "21:41:30")
  expect spans(tab, ".block.fixed[data-tip^='22:00']", "22:00:00", "22:03:00")
}

test "a chosen swap is drawn in place of the plain answer" {
  tab = open_with("afterglow")
  steps.choose(tab, 0)
  test_tabs.wait(1s)
  expect tab.texts(css(".limit .title")) == ["Window Seat", "Paper Lanterns", "Window Seat"]
  expect tab.count(css(".block[data-tip*='Pocket Money']")) == 0
    and tab.count(css(".tried .no")) == 0
  expect spans(tab, ".block.requested", "21:42:50", "21:46:27")
  expect spans(tab, ".markers .place", "21:42:50", "21:42:50")
}

test "an explicit version shows the clean hours" {
  tab = open_with("bad influence")
  expect spans(tab, ".closed.clean_hours", "20:52:10", "22:00:00")
  expect spans(tab, ".closed.behind", "22:18:23", "22:36:26")
}

test "with no request, it lists the artists who couldn't be played next" {
  tab = open_tab("/")
  tab.type("Which song?", "")
  expect tab.texts(css(".limit .name b")) == [
    "Saltmarsh",
    "Mara Voss",
    "The Lido Kids",
    "Bus Replacement Service",
    "Kid Meridian",
    "Velvet Antler",
    "Halcyon Drive",
    "Ada Quill",
    "Oru",
    "Juno Park",
  ]
}
