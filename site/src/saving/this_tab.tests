// A reload never changes the wagon, the line or the verdict that a tab shows.
import random
import test_tabs { BrowserTab, css, open_tab }
import ../fleet { Model }
import ../lines { Line }
import ../rules/examples { spur_table, wide }
import ../rules/own_line { OwnLine }
import ../steps { fill, fixed_link, in_chromium, own_link, paste_rows, reading, slide, table_of }

with test_tabs

const pony_link = fixed_link(:docks, Model.pony.wagon())

fn verdict(tab: BrowserTab) -> List<Text> {
  tab.texts(css(".top-bar [aria-pressed=true], .headline, .summary dd"))[..3]
}

test "the wagon and the line are still there after a reload" {
  tab = open_tab("/")
  tab.click("Greyfell Pass")
  tab.click("Take off B")
  slide(tab, "Deck height", 980)
  slide(tab, "Bogie spacing", 15_000)
  tab.click("Undo")
  before = tab.texts(css("aside strong, .summary dd, .section-strip li"))
  tab.reload()
  expect tab.texts(css("aside strong, .summary dd, .section-strip li")) == before
  expect open_tab("/").texts(css("aside strong, .summary dd, .section-strip li")) == before
}

test "a reload keeps a tab's own wagon, though another tab has changed since" {
  (first, second) = (open_tab("/"), open_tab("/"))
  slide(first, "Deck height", 980)
  slide(second, "Deck height", 1_200)
  first.reload()
  expect reading(first, "Deck height") == "980 mm"
}

test "after Back from a link to an own line, a reload keeps the spur" {
  tab = in_chromium(open_tab(pony_link))
  tab.click("Undo")
  paste_rows(tab, spur_table)
  tab.visit(own_link(wide, Model.long.wagon()))
  expect verdict(tab) == ["Own line", "Cleared for the whole line", "67.2 t"]
  tab.back()
  expect verdict(tab) == ["Own line", "2 of 3 sections excluded", "55.2 t"]
  tab.reload()
  expect verdict(tab) == ["Own line", "2 of 3 sections excluded", "55.2 t"]
  expect table_of(tab) == spur_table
}

test "after Back from a link to a fixed line, a reload keeps the wagon" {
  tab = in_chromium(open_tab("/"))
  tab.click("Fleet")
  tab.click("Try Heavy 80")
  heavy = verdict(tab)
  expect (heavy[0], heavy[2]) == ("Alder Valley", "92.4 t")
  tab.visit(pony_link)
  expect verdict(tab)[0] == "Saltmarsh Docks"
  tab.back()
  expect verdict(tab) == heavy
  tab.reload()
  expect verdict(tab) == heavy
}

type Change = wagon | line | own_line | units | undo

fn Change.make(self, tab: BrowserTab, turn: Int) {
  match self {
    :wagon => slide(tab, "Deck height", 900 + 10 * turn)
    :line => tab.click(lines.fixed_routes[turn % lines.fixed_routes.size].name)
    :own_line => {
      tab.click("Edit line")
      fill(tab, "Name of section 1", "Halt {turn}")
    }
    :units => {
      tab.click("Offer sheet")
      tab.click(css("[aria-label=Units] [aria-pressed=false]"))
    }
    :undo => tab.press("ctrl+z")
  }
}

// The wagon, the chosen line's sheet, and the own line, whether or not that's chosen.
fn all_shown(tab: BrowserTab) -> List<Text> {
  tab.click("Offer sheet")
  tab.texts(css("aside .slider strong, .summary, .sheet")) + [table_of(tab)]
}

// Each round opens two links, moves through the history, and reloads wherever that ends. Changes
// come in between, in this tab and in another.
test "wherever links, Back and Forward have led, a reload shows the same" {
  set_time_limit(3m)
  var dice = random.new(u64(each(0..2)))
  (tab, other) = (in_chromium(open_tab("/")), open_tab("/"))
  for round in 0..4 {
    for turn in 2 * round..2 * round + 2 {
      Change.all[dice.below(Change.all.size)].make(tab, turn)
      wagon = Model.all[dice.below(Model.all.size)].wagon()
      link = match Line.all[dice.below(Line.all.size)] {
        :own => own_link(OwnLine { ..wide, name: "Sent {turn}" }, wagon)
        line => fixed_link(line, wagon)
      }

      tab.visit("{link}{if dice.below(2) == 0 { "&units=us" } else { "" }}")
    }

    backs = 1 + dice.below(2)
    for _ in 0..backs { tab.back() }
    for _ in 0..dice.below(backs + 1) { tab.forward() }
    Change.all[dice.below(Change.all.size)].make(
      if dice.below(2) == 0 { tab } else { other },
      10 + round,
    )

    before = all_shown(tab)
    tab.reload()
    expect all_shown(tab) == before
  }
}

test "a reload in the middle of a change shows the same" {
  set_time_limit(2m)
  control = each("Deck length", "Bogie spacing", "Weight of A", "Axle limit of section 1")
  tab = in_chromium(open_tab("/"))
  tab.click("Edit line")
  figures = css("aside .slider strong, .top-bar [aria-pressed=true], .summary")
  first = tab.texts(figures)
  if control.starts_with("Axle") {
    tab.type(control, "14")
  } else {
    tab.focus(control)
    tab.key_down("left")
  }

  before = tab.texts(figures)
  tab.reload()
  expect before != first and tab.texts(figures) == before
}
