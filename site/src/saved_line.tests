// Only keeping, undoing or redoing an edit can replace the own line that a new tab opens with.
import test_tabs { BrowserTab, open_tab }
import ./fleet { Model }
import ./rules/examples { spur_table, wide }
import ./steps { own_link, paste_rows, table_of }

with test_tabs

const wide_link = own_link(wide, Model.long.wagon())
const axle_limit = "Axle limit of section 1"

fn save_spur() {
  tab = open_tab("/")
  paste_rows(tab, spur_table)
  tab.close()
}

fn table_in_new_tab() -> Text {
  tab = open_tab("/")
  rows = table_of(tab)
  tab.close()
  rows
}

test "typing that's refused or given up leaves the line that another tab saved" {
  tab = open_tab(each("/", wide_link))
  save_spur()
  tab.click("Edit line")
  tab.type(axle_limit, "21.55")
  expect table_in_new_tab() == spur_table
  tab.press("escape")
  expect table_in_new_tab() == spur_table
  tab.type(axle_limit, "21")
  tab.press("escape")
  expect table_in_new_tab() == spur_table
}
