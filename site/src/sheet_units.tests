import test_tabs { BrowserTab, css, open_tab }
import ./fleet { Model }
import ./steps { open_screen, reading, slide }

with test_tabs

// The sheet's quote, and the room at the middle and the ends in its second section.
fn figures(tab: BrowserTab) -> List<Text> {
  tab.click("Offer sheet")
  tab.texts(css(".sheet .figure")) + tab.texts(css(".sheet tbody tr:nth-child(2) td"))[2..4]
}

test "Undo passes over a switch, and a reload keeps the units" {
  tab = open_screen(Model.standard.wagon(), "Offer sheet", line: :docks)
  slide(tab, "Bogie spacing", 12_000)
  tab.click("US")
  tab.click("Undo")
  expect reading(tab, "Bogie spacing") == "13.6 m" and tab.is_disabled("Undo")
  expect figures(tab) == ["77.8 tons", "4.6 in", "3.0 in"]
  tab.reload()
  expect figures(tab) == ["77.8 tons", "4.6 in", "3.0 in"]
  tab.click("Metric")
  expect figures(tab) == ["70.6 t", "118 mm", "77 mm"]
  tab.reload()
  expect figures(tab) == ["70.6 t", "118 mm", "77 mm"]
}

test "switching leaves what can be redone, and what's saved" {
  tab = open_screen(Model.standard.wagon(), "Offer sheet", line: :docks)
  slide(tab, "Bogie spacing", 12_000)
  tab.click("Undo")
  (saved, sheet) = (tab.stored(:local, "proposal"), tab.texts(css(".sheet")))
  for label in ["US", "Metric"] {
    tab.click(label)
    expect tab.is_disabled("Undo") and tab.stored(:local, "proposal") == saved
  }

  expect tab.texts(css(".sheet")) == sheet
  tab.click("Redo")
  expect reading(tab, "Bogie spacing") == "12.0 m"
}

test "each tab has its own units, and a new one starts in metric" {
  first = open_screen(Model.standard.wagon(), "Offer sheet", line: :docks)
  first.click("US")
  second = open_tab("/")
  expect figures(second)[0] == "70.6 t"
  for label in ["US", "Metric"] { second.click(label) }
  first.reload()
  expect figures(first)[0] == "77.8 tons" and figures(second)[0] == "70.6 t"
}

test "the switch works when nothing can be saved" {
  tab = open_screen(Model.standard.wagon(), "Offer sheet", line: :docks)
  tab.set_storage_full(true)
  tab.click("US")
  expect figures(tab)[0] == "77.8 tons" and tab.stored(:session, "sheet_units") is none
}
