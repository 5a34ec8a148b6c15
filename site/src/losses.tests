// Saved data that can't be read, and what the page says about it.
import test_tabs { BrowserTab, css, open_tab, role }

with test_tabs

fn notices(tab: BrowserTab) -> List<Text> { tab.texts(css(".losses p")) }

const lost_limits = "The saved limits couldn't be read, so the example limits stand in."

test "limits that can't be read are reported on every screen, until that's dismissed" {
  tab = open_tab("/")
  expect notices(tab).is_empty()
  tab.store(:local, "limits", "oops")
  tab.reload()
  for name in ["Requests", "Library", "Limits"] {
    tab.click(role(:tab, name))
    expect notices(tab) == [lost_limits]
  }

  tab.click("Dismiss this notice")
  tab.click(role(:tab, "Requests"))
  expect notices(tab).is_empty()
}
