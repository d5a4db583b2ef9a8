import test_tabs { BrowserTab, css }
import ../fleet { Model }
import ../rules/examples { coil, spur_table, tabbed }
import ../steps { fill, open_own_line, table_of }
import ./editor_steps { open_editor, quote }

with test_tabs

fn names(tab: BrowserTab) -> List<Text> { line_table.read(table_of(tab)).map(it => Text(it.name)) }

test "a section that's added can be made just like another" {
  tab = open_editor()
  tab.click("Add a section")
  expect tab.is_focused("Name of section 4")
  for (label, text) in [
    ("Name", "Bore"), ("Turn", "right"), ("Radius", "150"), ("Axle limit", "19.0"),
    ("Structure", "tunnel"), ("Arch", "2100"), ("Shoulder", "2700"),
  ] {
    fill(tab, "{label} of section 4", text)
  }

  expect table_of(tab) == tabbed([spur_table, "Bore|right|150|19.0||||||2100|2700"])
  expect quote(tab) == "56.6 t" and tab.texts(css(".headline")) == ["1 of 4 sections excluded"]
}

test "a line's only section can't be removed" {
  tab = open_editor()
  fill(tab, "Radius of section 3", "59")
  tab.click("Remove section 2")
  expect tab.is_focused("Remove section 2") and tab.value("Radius of section 2") == "59"
  expect names(tab) == ["Gate", "Bore"]
  tab.click("Remove section 2")
  expect tab.is_focused("Add a section") and tab.is_disabled("Remove section 1")
  for _ in 0..2 { tab.click("Undo") }
  expect table_of(tab) == spur_table and tab.count(css(".refused")) == 0
}

test "sections are put in order by the keyboard, in one step to undo" {
  tab = open_editor()
  tab.focus("Name of section 1")
  for key in ["shift+tab", "space", "down", "down", "space"] { tab.press(key) }
  tab.press("tab")
  expect tab.is_focused("Name of section 3") and names(tab) == ["Mill Curve", "Bore", "Gate"]
  tab.press("ctrl+z")
  expect table_of(tab) == spur_table and tab.is_disabled("Undo")
}

test "a section can be moved on a phone, by tapping its handle and then its new place" {
  tab = open_editor()
  tab.resize(360, 740)
  tab.tap(css(".entries > li:nth-child(3) button:not(.entry *)"))
  tab.tap(css(".entries > li:nth-child(2) .entry > strong"))
  expect names(tab) == ["Gate", "Bore", "Mill Curve"]
}

test "the longest line takes no more sections, and fits a phone on every screen" {
  set_time_limit(2m)
  tab = open_own_line(coil, Model.long.wagon(), "Edit line")
  tab.resize(360, 740)
  expect tab.is_disabled("Add a section")
  for box in tab.bounding_boxes(css(".editor :is(input, select, button)")) {
    expect box.x >= 0.0 and box.x + box.width <= 348.0 and box.width >= 24.0
  }

  for screen in ["Trial run", "Loading", "Fleet", "Offer sheet", "Edit line"] {
    tab.click(screen)
    expect not tab.overflows_horizontally(css("html"))
  }
}
