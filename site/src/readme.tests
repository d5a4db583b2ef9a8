// The examples in README.md, step by step.
import test_tabs { css, open_tab }
import ./rules/examples { tabbed }
import ./steps { chosen_line, paste_rows, reading }
import ./views/sheet_steps { cause, row }

with test_tabs

test "an offer on a fixed line" {
  tab = open_tab("/")
  expect chosen_line(tab) == ["Alder Valley"] and tab.is_visible("2 of 8 sections excluded")
  expect tab.texts(css(".signpost strong")) == ["Horseshoe Cut"]
  expect tab.is_visible("Middle −78 mm") and reading(tab, "Bogie spacing") == "20.4 m"

  tab.click("Use best spacing")
  expect reading(tab, "Bogie spacing") == "17.8 m" and tab.is_visible("Cleared for the whole line")

  tab.click("Offer sheet")
  expect tab.texts(css(".figure")) == ["57.2 t"] and cause(tab).contains("set by Alder Viaduct,")
  expect row(tab, "5. Horseshoe Cut").contains("110 m right | 35 mm | 34 mm |")
}

test "an offer on a pasted line" {
  tab = open_tab("/")
  tab.click("Fleet")
  tab.click("Try Standard 60")
  paste_rows(tab, tabbed([
    "Name|Turn|Radius|Axle limit|Left|Left height|Right|Right height|Roof|Arch|Shoulder",
    "Gate|straight||22.5|1700|4500|1650|4500|4200",
    "Mill Curve|left|100|21.0|1750|3000|1600|915",
    "Bore|right|150|19.5||||||2100|2700",
  ]))

  tab.click("Offer sheet")
  expect tab.texts(css(".standing, .figure")) == ["Cleared for the whole line", "58.6 t"]
  expect cause(tab).contains("set by Bore,")

  tab.click("Edit line")
  tab.type("Turn of section 2", "right")
  tab.click("Offer sheet")
  expect tab.texts(css(".exclusions li")) == ["Mill Curve: the middle needs 36 mm more."]
  tab.click("Undo")
  expect tab.texts(css(".standing")) == ["Cleared for the whole line"]
}
