// A reload never changes the wagon, the line or the verdict that a tab shows.
import test_tabs { BrowserTab, css, open_tab }
import ./fleet { Model }
import ./rules/examples { spur_table, wide }
import ./steps { fixed_link, own_link, paste_rows, table_of }

with test_tabs

const pony_link = fixed_link(:docks, Model.pony.wagon())

// Back has to find the earlier page in the back/forward cache, as it does for people.
fn open_in_chromium(address: Str) -> BrowserTab {
  tab = open_tab(address)
  _ = tab.bounding_box("Undo")  // Asking for layout moves the test to a real browser.
  tab
}

fn verdict(tab: BrowserTab) -> List<Text> {
  tab.texts(css(".top-bar [aria-pressed=true], .headline, .summary dd"))[..3]
}

test "after Back from a link to an own line, a reload keeps the spur" {
  tab = open_in_chromium(pony_link)
  tab.click("Undo")
  paste_rows(tab, spur_table)
  tab.visit(own_link(wide, Model.long.wagon()))
  expect verdict(tab) == ["Own line", "Cleared for the whole line", "67.2 t"]
  tab.back()
  expect verdict(tab) == ["Own line", "2 of 3 sections excluded", "55.2 t"]
  tab.reload()
  expect verdict(tab) == ["Own line", "2 of 3 sections excluded", "55.2 t"]
  expect table_of(tab) == spur_table
}

test "after Back from a link to a fixed line, a reload keeps the wagon" {
  tab = open_in_chromium("/")
  tab.click("Fleet")
  tab.click("Try Heavy 80")
  heavy = verdict(tab)
  expect (heavy[0], heavy[2]) == ("Alder Valley", "92.4 t")
  tab.visit(pony_link)
  expect verdict(tab)[0] == "Saltmarsh Docks"
  tab.back()
  expect verdict(tab) == heavy
  tab.reload()
  expect verdict(tab) == heavy
}
