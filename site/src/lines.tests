import test_tabs { css, open_tab }
import ./fleet { Model }
import ./rules/examples { spur, tabbed }
import ./rules/line_table
import ./rules/offer { Offer }
import ./steps { chosen_line }

test "the routes that can be copied are those of every line but the own one" {
  expect fixed_routes == Line.all.filter(it => it != :own).map(it => it.route(spur))
}

test "a copy of Alder Valley has its walls on the left and the right" {
  expect line_table.write(unedited.entries).lines()[1]
    == tabbed(["Millbrook Halt|right|220|22.5|2000|915|1680|915|||"])
}

test "a copy of a fixed line, pasted back from its table, makes the same offers" {
  original = each(fixed_routes)
  entries = line_table.read(line_table.write(entries_of(original)))
  expect entries == entries_of(original)
  for model in Model.all {
    (before, after) = (
      Offer(model.wagon(), original),
      Offer(model.wagon(), OwnLine { ..unedited, entries }.route()),
    )
    expect after.quote == before.quote
    expect after.findings.map(it => (it.section.name, it.faults, it.clearance, it.allowed_payload))
      == before.findings.map(it => (it.section.name, it.faults, it.clearance, it.allowed_payload))
  }
}

test "the fourth line starts as a copy of Alder Valley" with test_tabs {
  tab = open_tab("/")
  on_valley = tab.texts(css(".summary, .section-strip li"))
  tab.click("Own line")
  expect chosen_line(tab) == ["Own line"]
  expect tab.texts(css(".summary, .section-strip li")) == on_valley
}
