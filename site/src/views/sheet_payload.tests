// What the offer sheet says of weights: the spare weight, the ranges, and what sets the quote.
import test_tabs { BrowserTab, css }
import ../fleet { Model }
import ../rules/container { Container }
import ../rules/examples { carrying }
import ../rules/frame { Frame }
import ../steps { open_screen, slide }
import ./sheet_steps { cause, open_sheet, quote_and_spare, range_terms, ranges }

with test_tabs

test "the spare weight's own sentence says that it's in proportion" {
  tab = open_sheet()
  slide(tab, "Bogie spacing", 17_800)
  expect quote_and_spare(tab)
    == ["57.2 t", "The 52.0 t on board leaves 5.2 t to spare, if it's added in proportion."]
  expect cause(tab) == "The lowest on the line, set by Alder Viaduct, and rounded down."
}

test "containers that are at their ratings leave nothing to spare, whatever the quote" {
  expect quote_and_spare(open_screen(Model.bulk.wagon(), "Offer sheet")) == [
    "95.6 t",
    "The 68.0 t on board leaves 0.0 t to spare, if it's added in proportion, because of A's rating.",
  ]
}

// The middle box is rated for 30.4 t, and reaches that when the load is 58 × 30.4 / 28 = 62.97 t.
test "the spare weight stops at the quote or at a rating, whichever comes first" {
  box = Container { kind: :box_20, station: -4, weight: 15_000 }
  wagon = carrying(
    [box, Container { ..box, station: 0, weight: 28_000 }, Container { ..box, station: 4 }],
    Frame { length: 18_400, height: 1_150, spacing: 13_600 },
  )
  tab = open_screen(wagon, "Offer sheet")
  expect quote_and_spare(tab)
    == ["60.6 t", "The 58.0 t on board leaves 2.6 t to spare, if it's added in proportion."]
  tab.click("Saltmarsh Docks")
  expect quote_and_spare(tab) == [
    "70.6 t",
    "The 58.0 t on board leaves 4.9 t to spare, if it's added in proportion, because of B's rating.",
  ]
  expect cause(tab) == "The lowest on the line, set by Swing Bridge, and rounded down."
}

test "a single container has only the rest of its rating to spare" {
  expect quote_and_spare(open_screen(Model.well.wagon(), "Offer sheet", line: :docks)) == [
    "46.9 t",
    "The 30.0 t on board leaves 4.0 t to spare, if it's added in proportion, because of A's rating.",
  ]
}

test "a container is cleared up to the top of its range, but not both at once" {
  tab = open_sheet()
  slide(tab, "Bogie spacing", 17_800)
  expect ranges(tab) == ["A may weigh 3.9 t to 29.1 t.", "B may weigh 3.9 t to 29.1 t."]
  expect tab.texts(css(".ranges p")) == [range_terms]
  slide(tab, "Weight of A", 29_200)
  expect tab.texts(css(".exclusions strong")) == ["Alder Viaduct"]
  slide(tab, "Weight of A", 29_100)
  expect tab.texts(css(".standing")) == ["Cleared for the whole line"]
  slide(tab, "Weight of B", 29_100)
  expect quote_and_spare(tab) == ["57.2 t", "The 58.2 t on board is 1.0 t too much."]
  expect ranges(tab) == ["A may weigh 3.9 t to 26.1 t.", "B may weigh 3.9 t to 26.1 t."]
}

test "a range goes no further than from empty to the container's rating" {
  expect ranges(open_screen(Model.bulk.wagon(), "Offer sheet"))
    == ["A may weigh 2.9 t to 34.0 t.", "B may weigh 2.9 t to 34.0 t."]
}

test "a container may be needed as a counterweight, and may be unable to mend the load alone" {
  tank = Container { kind: :tank_20, station: -6, weight: 20_000 }
  wagon = carrying([tank, Container { ..tank, station: 6, weight: 28_400 }], Frame {
    length: 24_600,
    height: 1_150,
    spacing: 17_800,
  })

  tab = open_screen(wagon, "Offer sheet")
  expect ranges(tab) == ["A may weigh 14.7 t to 28.6 t.", "B may weigh 3.7 t to 28.4 t."]
  slide(tab, "Weight of B", 30_000)
  expect ranges(tab) == ["Changing A alone won't do.", "B may weigh 3.7 t to 28.4 t."]
}

fn open_lopsided_tank() -> BrowserTab {
  wagon = carrying([Container { kind: :tank_20, station: 6, weight: 36_000 }], Frame {
    length: 26_000,
    height: 1_150,
    spacing: 13_000,
  })

  open_screen(wagon, "Offer sheet", line: :docks)
}

test "a range stops where the load would be lopsided" {
  tab = open_lopsided_tank()
  expect quote_and_spare(tab) == ["12.8 t", "The 36.0 t on board is 23.2 t too much."]
  expect ranges(tab) == ["A may weigh 3.7 t to 12.8 t."]
}

// The wheels are rated for 22.5 t, so every section of the docks allows the same. Only the bridge
// has track that's no stronger than that.
test "a later section sets the quote, though the wheels give the first one the same allowance" {
  tab = open_screen(Model.standard.wagon(), "Offer sheet", line: :docks)
  expect quote_and_spare(tab)[0] == "70.6 t"
  expect cause(tab) == "The lowest on the line, set by Swing Bridge, and rounded down."
}

test "the wheels set the quote where all the track is stronger" {
  expect cause(open_screen(Model.well.wagon(), "Offer sheet", line: :docks))
    == "The lowest on the line, set by the wheels' rating, and rounded down."
}

test "the balance sets the quote when it's lost before any axle is overloaded" {
  expect cause(open_lopsided_tank())
    == "The lowest on the line, set by the three-to-one balance of the bogies, and rounded down."
}
