// Typing in the own line's fields.
import test_tabs { css, open_tab }
import ../rules/examples { spur_table, tabbed }
import ../steps { fill, table_of }
import ./editor_steps { open_editor, quote }

with test_tabs

test "each field changes its own figure" {
  tab = open_editor()
  for (label, text) in [
    ("Name", " Yard "), ("Radius", "61"), ("Axle limit", "14.2"), ("Left", "1403"),
    ("Left height", "104"), ("Right", "1405"), ("Right height", "106"), ("Roof", "3007"),
  ] {
    fill(tab, "{label} of section 2", text)
  }

  fill(tab, "Roof of section 1", "")
  fill(tab, "Arch of section 3", "1508")
  fill(tab, "Shoulder of section 3", "1009.0")
  expect tab.value("Shoulder of section 3") == "1009"
  expect table_of(tab).lines()[1..].join("\n") == tabbed([
    "Gate|straight||22.5|1700|4500|1650|4500|||",
    "Yard|left|61|14.2|1403|104|1405|106|3007||",
    "Bore|right|150|19.5||||||1508|1009",
  ])
}

test "the line can be renamed, but not to nothing" {
  tab = open_editor()
  fill(tab, "Name of the line", " Mill spur ")
  fill(tab, "Name of the line", " ")
  expect tab.texts(css(".refused")) == [
    "Name must be 1 to 40 characters, with no tab or line break. Until then, it stays Mill spur.",
  ]
  tab.click("Offer sheet")
  expect tab.texts(css(".top-bar [aria-pressed=true], .sheet h2"))
    == ["Mill spur", "Lease offer for Mill spur"]
}

test "typing in a field is one step to undo, and is saved before the field is left" {
  tab = open_editor()
  for text in ["1", "12", "120", "1200"] { tab.type("Radius of section 2", text) }
  expect tab.is_enabled("Undo") and table_of(open_tab("/")).contains("\t1200\t")
  tab.click("Undo")
  expect tab.value("Radius of section 2") == "100" and tab.is_disabled("Undo")
  tab.click("Redo")
  expect tab.value("Radius of section 2") == "1200"
}

test "accepted text shows as it was typed, until the field or the screen is left" {
  field = "Axle limit of section 3"
  tab = open_editor()
  tab.type(field, "18.")
  tab.fire_event("Three axles", "click")  // This leaves the focus in the field, as a touch may.
  expect tab.value(field) == "18."
  for screen in ["Fleet", "Edit line"] { tab.fire_event(screen, "click") }
  expect tab.value(field) == "18.0"
}

test "a refused field says what's allowed, and leaves nothing that was typed on the way" {
  tab = open_editor()
  for text in ["1", "18", "18.", "18.5"] { tab.type("Axle limit of section 3", text) }
  expect quote(tab) == "54.6 t" and tab.count(css(".refused")) == 0
  fill(tab, "Axle limit of section 3", "18.55")
  expect tab.texts(css(".refused")) == [
    "Axle limit must be from 14.0 to 25.0 t, in tenths, in plain digits. Until then, it stays 19.5.",
  ]
  expect tab.value("Axle limit of section 3") == "18.55" and quote(tab) == "58.6 t"
  expect table_of(tab) == spur_table
    and table_of(open_tab("/")) == spur_table
    and tab.is_disabled("Undo")

  fill(tab, "Axle limit of section 1", "19")
  expect quote(tab) == "56.6 t" and tab.count(css(".refused")) == 1
  tab.press_in("Axle limit of section 3", "escape")
  expect tab.value("Axle limit of section 3") == "19.5"
    and tab.count(css(".refused")) == 0
    and quote(tab) == "56.6 t"
}
