// A double-click on a row's × removes that row, and no other.
import test_tabs { BrowserTab, css, open_tab, wait }
import ./steps { ask }

with test_tabs

fn pass_on(tab: BrowserTab, song: Str, listener: Str) {
  ask(tab, song)
  tab.type("Who asked?", listener)
  tab.click("Pass to the next DJ")
}

fn listeners(tab: BrowserTab) -> List<Text> {
  tab.texts(css(".passed li > span")).map(note => "{note.cut_last(' ').1 else note}")
}

test "a double-click on Forget takes just that request" {
  tab = open_tab("/")
  pass_on(tab, "Neon Orchard", "Jonah")
  pass_on(tab, "Heron", "Priya")
  pass_on(tab, "Seagull Summer", "Noor")
  tab.double_click("Forget Neon Orchard")
  expect listeners(tab) == ["Priya", "Noor"]
  wait(1s)
  tab.click("Forget Heron")
  expect listeners(tab) == ["Noor"]
}

// Every list whose rows go at a click, with no question asked.
type Listed = passed | announcements | queue | aired | artists

// Some share a song, and some a listener.
const requests: List<(Text, Text)> = [
  ("Heron", "Sam"),
  ("Heron", "Kit"),
  ("Heron", ""),
  ("Fog Machine", ""),
  ("Marigold", "Kit"),
  ("Marigold", "Sam"),
]

// Shows the list, with at least six rows.
fn Listed.fill(self, tab: BrowserTab) {
  match self {
    :passed => for (song, listener) in requests { pass_on(tab, song, listener) }
    :announcements => {
      tab.click("Start your show")
      for number in 1..=6 {
        tab.click("Add an announcement")
        tab.type("Announcement {number}: name", "Spot {number}")
      }
    }
    :queue => {}
    :aired => tab.click("11 songs have aired")
    :artists => {
      tab.click("Add a new song")
      tab.type("Artists", "Z1,Z2,Z3,Z4,Z5,Z6,")
    }
  }
}

fn Listed.rows(self, tab: BrowserTab) -> List<Text> {
  match self {
    :passed => tab.texts(css(".passed li > span"))
    :announcements =>
      List.filled_by(tab.count(css(".spot button")), i => tab.value("Announcement {i + 1}: name"))
    :queue => tab.texts(css(".to-come .song .what b"))
    :aired => tab.texts(css(".aired .what b"))
    :artists => tab.texts(css(".chip")).map(chip => chip.replace(" ×", ""))
  }
}

fn Listed.remover(self, position: Int, row: Str) -> Text {
  match self {
    :passed => css(".passed li:nth-child({position + 1}) [data-tip=Forget]")
    :announcements => "Remove announcement {position + 1}"
    :queue | :aired => "Remove {row}"
    :artists => "Remove: {row}"
  }
}

test "a double-click takes just its own row from any list, on a large screen or a small one" {
  set_time_limit(120s)

  list = Listed.all[each(0..Listed.all.size)]
  (width, height) = each((1280, 800), (390, 500))
  tab = open_tab("/")
  list.fill(tab)
  tab.resize(width, height)
  var rows = list.rows(tab)
  for position in [0, 1, 3, 1] {
    wait(6s)  // A toast could cover the button.
    tab.double_click(list.remover(position, rows.remove(position)))
    expect list.rows(tab) == rows
  }
}
