// Only keeping, undoing or redoing an edit can replace the own line that a new tab opens with.
import json
import test_tabs { BrowserTab, css, open_tab }
import ./fleet { Model }
import ./rules/examples { spur_table, wide }
import ./lines
import ./rules/line_table
import ./rules/own_line { OwnLine }
import ./steps { fill, open_in_chromium, open_own_line, own_link, paste_rows, table_of }

with test_tabs

const wide_link = own_link(wide, Model.long.wagon())
const axle_limit = "Axle limit of section 1"

fn save_spur() {
  tab = open_tab("/")
  paste_rows(tab, spur_table)
  tab.close()
}

fn table_in_new_tab() -> Text {
  tab = open_tab("/")
  rows = table_of(tab)
  tab.close()
  rows
}

test "typing that's refused or given up leaves the line that another tab saved" {
  tab = open_tab(each("/", wide_link))
  save_spur()
  tab.click("Edit line")
  tab.type(axle_limit, "21.55")
  expect table_in_new_tab() == spur_table
  tab.press("escape")
  expect table_in_new_tab() == spur_table
  tab.type(axle_limit, "21")
  tab.press("escape")
  expect table_in_new_tab() == spur_table
}

test "undoing and redoing a link leaves the line that another tab saved" {
  tab = open_in_chromium("/")
  tab.click("Edit line")
  tab.click("Copy Saltmarsh Docks")
  copied = table_of(tab)
  save_spur()
  tab.visit(wide_link)
  tab.click("Undo")
  expect table_of(tab) == copied and table_in_new_tab() == spur_table
  tab.click("Redo")
  expect table_of(tab) == line_table.write(wide.entries) and table_in_new_tab() == spur_table
}

test "an edit to a link's line replaces the saved one, until it and the link are undone" {
  save_spur()
  tab = open_tab(wide_link)
  tab.click("Edit line")
  fill(tab, axle_limit, "21")
  later = open_tab("/")
  expect table_of(later) == line_table.write(wide.entries).replace("25.0", "21.0")
  expect later.texts(css(".summary dd"))[0] == "61.2 t"
  for _ in 0..2 { tab.click("Undo") }
  expect table_in_new_tab() == spur_table
}

fn saved_own(tab: BrowserTab) -> OwnLine {
  json.decode<OwnLine>(tab.stored(:local, "own_line") else return lines.unedited)
}

fn shown_own(tab: BrowserTab) -> OwnLine {
  json.decode<OwnLine>(tab.stored(:session, "shown_own_line") else panic("a tab keeps its line"))
}

type Ending = tab_key | enter | other_screen | escape | refused | refused_then_escape | typed_back

// The other tab saves nothing new, or another line, or the very one that's typed here on the way.
test "typing replaces the saved line just when it's kept, whatever another tab has saved" {
  set_time_limit(3m)
  ending = each(Ending.all)
  (others, is_meanwhile) = each(("25", false), ("19", false), ("21", false), ("21", true))
  tab = open_own_line(wide, Model.pony.wagon(), "Edit line")
  other = open_tab("/")
  other.click("Edit line")
  if is_meanwhile { tab.type(axle_limit, "20") }
  fill(other, axle_limit, others)
  before = shown_own(other)

  tab.type(axle_limit, "21.5")
  match ending {
    :tab_key => tab.press("tab")
    :enter => tab.press("enter")
    :other_screen => tab.click("Fleet")
    :escape => tab.press("escape")
    :refused => fill(tab, axle_limit, "21.55")
    :refused_then_escape => {
      tab.type(axle_limit, "21.55")
      tab.press("escape")
    }
    :typed_back => fill(tab, axle_limit, "25")
  }

  if ending is :tab_key | :enter | :other_screen {
    expect saved_own(tab) == shown_own(tab) and saved_own(tab).entries[0].axle_tenths == 215
  } else {
    expect saved_own(tab) == before and shown_own(tab) == wide
  }
}
