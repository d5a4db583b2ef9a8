import json
import test_tabs { TabStorageArea, css, open_blank_tab, open_tab }
import ./fleet { Model }
import ./rules/examples { spur, tabbed }
import ./rules/line_table
import ./rules/offer { Offer }
import ./steps { chosen_line, open_own_line }

test "a copy of Alder Valley has its walls on the left and the right" {
  expect line_table.write(unedited.entries).lines()[1]
    == tabbed(["Millbrook Halt|right|220|22.5|2000|915|1680|915|||"])
}

test "a copy of a fixed line, pasted back from its table, makes the same offers" {
  original = each(fixed).route()
  entries = line_table.read(line_table.write(entries_of(original)))
  expect entries == entries_of(original)
  for model in Model.all {
    (before, after) = (
      Offer(model.wagon(), original),
      Offer(model.wagon(), OwnLine { ..unedited, entries }.route()),
    )
    expect after.payload == before.payload
    expect after.findings.map(it => (it.section.name, it.faults, it.clearance, it.allowed_payload))
      == before.findings.map(it => (it.section.name, it.faults, it.clearance, it.allowed_payload))
  }
}

test "the fourth line starts as a copy of Alder Valley" with test_tabs {
  tab = open_tab("/")
  on_valley = tab.texts(css(".summary, .section-strip li"))
  tab.click("Own line")
  expect chosen_line(tab) == ["Own line"]
  expect tab.texts(css(".summary, .section-strip li")) == on_valley
}

test "the sheet and the fleet are for the own line that's saved" with test_tabs {
  tab = open_own_line(spur, Model.standard.wagon(), "Offer sheet")
  expect tab.texts(css(".standing, .payload p")) == [
    "Cleared for the whole line",
    "58.6 t",
    "The lowest on the line, set by Bore, and rounded down.",
    "The 57.0 t on board leaves 1.6 t to spare, if it's added in proportion.",
  ]
  expect tab.texts(css(".ranges li"))[0] == "A may weigh 2.2 t to 19.8 t."
  tab.click("Fleet")
  expect tab.is_visible("3 of 6 wagons in stock can run all of Own line")
  expect tab.texts(css(".fleet li:not(:has(.fails)) h3")) == ["Pony 40", "Low 45", "Standard 60"]
}

test "a saved line that breaks a limit isn't used, and the page says so" with test_tabs {
  (area, key) = each((TabStorageArea.local, "own_line"), (TabStorageArea.session, "shown_own_line"))
  tab = open_blank_tab()
  tab.store(area, key, json.encode(spur).replace("1750", "1399"))
  tab.visit("/")
  tab.click("Own line")
  expect tab.is_visible("The line that was saved in this browser can't be read, so it isn't shown.")
  expect tab.count(css(".section-strip li")) == 8
}
