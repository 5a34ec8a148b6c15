// A double-click on a row's × removes that row, and no other.
import test_tabs { BrowserTab, css, open_tab, wait }
import ./steps { ask }

with test_tabs

fn pass_on(tab: BrowserTab, song: Str, listener: Str) {
  ask(tab, song)
  tab.type("Who asked?", listener)
  tab.click("Pass to the next DJ")
}

fn listeners(tab: BrowserTab) -> List<Text> {
  tab.texts(css(".passed li > span")).map(note => "{note.cut_last(' ').1 else note}")
}

test "a double-click on Forget takes just that request" {
  tab = open_tab("/")
  pass_on(tab, "Neon Orchard", "Jonah")
  pass_on(tab, "Heron", "Priya")
  pass_on(tab, "Seagull Summer", "Noor")
  tab.double_click("Forget Neon Orchard")
  expect listeners(tab) == ["Priya", "Noor"]
  wait(1s)
  tab.click("Forget Heron")
  expect listeners(tab) == ["Noor"]
}
