import test_tabs { css, open_tab }
import ../rules/examples { coil, gate, spur_table, tabbed }
import ../steps { chosen_line, paste_rows, reading, table_of }

with test_tabs

const first_table = line_table.write(lines.unedited.entries)

test "a paste replaces the sections and chooses the own line, in one step to undo" {
  tab = open_tab("/")
  paste_rows(tab, spur_table)
  expect chosen_line(tab) == ["Own line"] and table_of(tab) == spur_table
  tab.click("Trial run")
  expect tab.texts(css(".section-strip .name")) == ["Gate", "Mill Curve", "Bore"]
  tab.click("Undo")
  expect table_of(tab) == first_table and tab.is_disabled("Undo")
  tab.click("Redo")
  expect table_of(tab) == spur_table
}

test "a paste with mistakes changes nothing, keeps its text, and lists them all" {
  tab = open_tab("/")
  mistaken = spur_table
    .replace("22.5", "22.55")
    .replace("\t100\t", "\t59\t")
    .replace("1750", "1,750")
    .replace("\t2100", "4200\t2100")
  paste_rows(tab, mistaken)
  expect tab.texts(css(".paste-faults li")) == [
    "Row 2, Axle limit: must be from 14.0 to 25.0 t, in tenths, in plain digits.",
    "Row 3, Radius: must be a whole number from 60 to 2000 m, in plain digits.",
    "Row 3, Left: must be a whole number from 1400 to 5000 mm, in plain digits.",
    "Row 4, Roof: must be blank, since a tunnel has just an arch and a shoulder.",
  ]
  tab.click("Fleet")
  expect table_of(tab) == first_table and tab.value("Rows from a spreadsheet") == mistaken

  for (rows, count) in [(line_table.write(coil.entries + [gate]), 31), ("", 0)] {
    paste_rows(tab, rows)
    expect tab.texts(css(".paste-faults li"))
      == ["A line has 1 to 30 sections, and this has {count}."]
  }

  expect table_of(tab) == first_table
    and tab.is_disabled("Undo")
    and chosen_line(tab) == ["Alder Valley"]
  paste_rows(tab, spur_table)
  expect tab.count(css(".paste-faults")) == 0
}

test "a copy of a fixed line is judged as that line is, and is one step to undo" {
  name = each("Saltmarsh Docks", "Greyfell Pass")
  figures = css(".payload, .exclusions, .sheet tr:has(.section-name)")
  tab = open_tab("/")
  tab.click("Edit line")
  tab.click("Copy {name}")
  tab.click("Offer sheet")
  expect tab.is_visible("Lease offer for Own line")
  copied = tab.texts(figures)
  tab.click(name)
  expect tab.texts(figures) == copied
  tab.click("Undo")
  expect table_of(tab) == first_table
    and tab.is_disabled("Undo")
    and chosen_line(tab) == ["Own line"]
}

test "a fixed line's sheet is the same after the own line has changed" {
  tab = open_tab("/")
  tab.click("Offer sheet")
  before = tab.texts(css(".sheet"))
  paste_rows(tab, spur_table)
  tab.click("Alder Valley")
  tab.click("Offer sheet")
  expect tab.texts(css(".sheet")) == before
}

test "renaming the own line chooses it, and Undo takes back just the name" {
  note =
    "The verdict above is for Alder Valley, which is fixed. An edit here chooses your own line."
  tab = open_tab("/")
  tab.click("Use best spacing")
  tab.click("Edit line")
  expect tab.is_visible(note)
  tab.type("Name of the line", "Quarry")
  tab.press("enter")
  expect not tab.is_visible(note) and chosen_line(tab) == ["Quarry"]
  expect tab.texts(css(".headline, .summary dd"))[..2] == ["Cleared for the whole line", "57.2 t"]
  tab.click("Undo")
  expect chosen_line(tab) == ["Own line"] and reading(tab, "Bogie spacing") == "17.8 m"
}

test "a pasted cell that has to be blank says why" {
  tab = open_tab("/")
  paste_rows(tab, tabbed(["Gate|straight|200|22.5|1700|4500|1650|4500||2100||note"]))
  expect tab.is_disabled("Undo")
  expect tab.texts(css(".paste-faults li")) == [
    "Row 1, Radius: must be blank, since the track is straight.",
    "Row 1, Arch: must be blank, since a section has either walls or an arch.",
    "Row 1, column 12: must be blank, since Shoulder is the last column.",
  ]
}
