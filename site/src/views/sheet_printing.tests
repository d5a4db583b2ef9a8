// The offer sheet on paper.
import test_tabs { css }
import ../fleet { Model }
import ../lines
import ../rules/container { Container }
import ../rules/examples { carrying, coil }
import ../rules/frame { Frame }
import ../steps { open_own_line, open_screen, slide }
import ./sheet_steps { open_sheet, range_terms, ranges, row, tons_note }

with test_tabs

test "a printout has the sheet and none of the controls" {
  tab = open_sheet()
  expect tab.is_visible(css("aside")) and tab.is_visible("Print") and tab.is_visible("Undo")
  tab.set_printing(true)
  expect tab.is_visible("Lease offer for Alder Valley")
  expect not tab.is_visible(css("aside"))
    and not tab.is_visible("Print")
    and not tab.is_visible("Undo")
}

const empty_terms = "The deck is empty, so this payload is for a centered load, and only the deck has been checked for clearance."

test "a printed offer for an empty deck says that no container has been cleared" {
  tab = open_sheet()
  tab.click("Take off B")
  expect not tab.is_visible(empty_terms)
  tab.click("Take off A")
  slide(tab, "Bogie spacing", 17_800)
  tab.click("Greyfell Pass")
  tab.set_printing(true)
  expect tab.texts(css(".standing, .figure")) == ["Cleared for the whole line", "41.2 t"]
  expect tab.is_visible(empty_terms) and not tab.is_visible(range_terms)
}

// Inside a browser's usual margins, A4 paper is 717 pixels wide, and US Letter is 979 high.
test "the sheet prints on one page, with four containers and every section excluded" {
  set_time_limit(2m)
  full = Container { kind: :tank_20, station: -6, weight: 36_000 }
  empty = Container { kind: :tank_20, station: 6, weight: 3_700 }
  wagon = carrying(
    [full, Container { ..full, station: -2 }, Container { ..empty, station: 2 }, empty],
    Frame { length: 26_000, height: 1_300, spacing: 13_000 },
  )
  tab = open_screen(wagon, "Offer sheet")
  tab.click(each("Metric", "US"))
  tab.resize(717, 979)
  for route in lines.fixed_routes {
    tab.click(route.name)
    tab.set_printing(true)
    expect tab.is_visible(range_terms) and ranges(tab).size == 4
    expect tab.count(css(".exclusions li")) == route.sections.size
    expect tab.bounding_box(css("body")).height <= 979.0
    expect tab.bounding_boxes(css(".sheet td")).all(it => it.x + it.width <= 717.5)
    tab.set_printing(false)
  }
}

test "a printout is in the chosen units, without the switch" {
  tab = open_screen(Model.long.wagon(), "Offer sheet", line: :pass)
  tab.click("US")
  tab.resize(717, 979)
  expect tab.is_visible("Metric") and tab.is_visible("US")
  tab.set_printing(true)
  expect not tab.is_visible("Metric") and not tab.is_visible("US")
  expect tab.is_visible("45.4 tons") and tab.is_visible(tons_note)
  expect tab.bounding_box(css("body")).height <= 979.0
  words = tab.screen().replace(",", " ").replace(".", " ").replace(";", " ").words().list()
  expect words.has("tons") and not ["t", "m", "mm", "kg"].any(it => words.has(it))
}

test "the longest line's print has every row and column" {
  set_time_limit(2m)
  (label, quote, last_row) = each(
    ("Metric", "33.2 t", "60 m left | −881 mm | −359 mm | −1,096 mm | 14.0 t | 33.2 t"),
    ("US", "36.5 tons", "197 ft left | −34.7 in | −14.2 in | −43.2 in | 15.4 tons | 36.5 tons"),
  )
  tab = open_own_line(coil, Model.long.wagon(), "Offer sheet")
  tab.click(label)
  tab.resize(717, 979)
  tab.set_printing(true)
  names = List.filled_by(30, it => "{it + 1}. {coil.entries[it].name}")
  expect tab.texts(css(".section-name")) == names
    and tab.texts(css(".entered td:first-child")) == names
  expect tab.texts(css(".standing, .figure")) == ["30 of 30 sections excluded", quote]
  expect tab.count(css(".exclusions li")) == 30
  expect row(tab, names[29]) == "{names[29]} | {last_row} | Excluded"

  paper = tab.bounding_box(css("body"))
  for box in tab.bounding_boxes(css(".sheet :is(h2, li, th, td)")) {
    expect box.x + box.width <= 717.5 and box.y + box.height <= paper.y + paper.height
  }
}
