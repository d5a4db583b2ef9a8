// The offer sheet in US units, and the switch that chooses them.
import test_tabs { BrowserTab, css, open_tab }
import ../fleet { Model }
import ../lines { Line }
import ../rules/container { Container }
import ../rules/examples { carrying, mill_curve, spur }
import ../rules/frame { Frame }
import ../rules/own_line { OwnLine }
import ../rules/wagon { Wagon }
import ../steps { open_own_line, open_screen }
import ./sheet_steps { open_sheet, quote_and_spare, ranges, row, tons_note }

with test_tabs

fn open_in_us(wagon: Wagon, line: Line = :valley) -> BrowserTab {
  tab = open_screen(wagon, "Offer sheet", line: line)
  tab.click("US")
  tab
}

fn notes(tab: BrowserTab) -> List<Text> { tab.texts(css(".sheet > .hint")) }

test "in US units, the sheet's figures are converted, and the bar above it isn't" {
  tab = open_in_us(Model.pony.wagon())
  expect tab.texts(css(".payload p")) == [
    "70.2 tons",
    "The lowest on the line, set by Alder Viaduct, and rounded down.",
    "The 66.2 tons on board leaves 4.0 tons to spare, if it's added in proportion.",
  ]
  expect row(tab, "4. Alder Viaduct")
    == "4. Alder Viaduct | 820 ft right | 12.6 in | 12.4 in | Open sky | 22.0 tons | 70.2 tons | Cleared"
  expect row(tab, "3. Drovers Bridge")
    == "3. Drovers Bridge | Straight | 19.6 in | 19.6 in | 15.3 in | 24.8 tons | 81.2 tons | Cleared"
  expect tab.texts(css(".sheet .facts dd"))
    == ["42.0 ft", "45.3 in", "147.3 in", "28.2 ft", "18.0 tons on 4 axles", "21.1 tons"]
  expect tab.texts(css(".sheet .side-view text"))
    == ["A · 20 ft tank", "33.1 tons", "B · 20 ft tank", "33.1 tons"]
  expect ranges(tab) == ["A may weigh 4.1 tons to 35.3 tons.", "B may weigh 4.1 tons to 35.3 tons."]
  expect notes(tab)[0].starts_with("Clearances are what's left after 2.0 in is kept for sway,")
  expect notes(tab)[1..] == [tons_note]
  expect tab.texts(css(".summary dd")) == ["63.7 t", "60.0 t"]
}

test "an own line's sheet is converted, apart from the figures entered" {
  tab = open_own_line(OwnLine { ..spur, entries: [mill_curve] }, Model.heavy.wagon(), "Offer sheet")
  entered = tab.texts(css(".entered"))
  tab.click("US")
  expect tab.texts(css(".exclusions li"))
    == ["Mill Curve: the middle needs 2.6 in more; the ends need 5.2 in more."]
  expect row(tab, "1. Mill Curve")
    == "1. Mill Curve | 328 ft left | −2.6 in | −5.2 in | Open sky | 22.0 tons | 101.8 tons | Excluded"
  expect notes(tab)[0].contains("each curve is taken to run on 91.9 ft beyond its structure")
  expect tab.texts(css(".entered td")).join("|")
    == "1. Mill Curve|left|100|21.0|1750|3000|1600|915|||"
  expect tab.texts(css(".entered")) == entered
}

// In metric these are 142, 39, 203 and 146 mm, and 2.7 and 10.8 t.
test "each kind of fault is explained in US units" {
  tab = open_in_us(Model.long.wagon(), line: :pass)
  expect tab.texts(css(".exclusions li"))[..3] == [
    "Raven Tunnel: the middle needs 5.6 in more; the ends need 1.6 in more; it's 8.0 in too tall.",
    "Timber Trestle: an axle is 3.0 tons over the limit.",
    "Snow Gallery: it's 5.8 in too tall.",
  ]
  expect row(tab, "2. Raven Tunnel")
    == "2. Raven Tunnel | 656 ft right | −5.6 in | −1.6 in | −8.0 in | 22.0 tons | 63.0 tons | Excluded"
  expect quote_and_spare(tab) == ["45.4 tons", "The 57.4 tons on board is 12.0 tons too much."]
  excluded = tab.texts(css(".exclusions strong"))
  tab.click("Metric")
  expect excluded.size == 6 and tab.texts(css(".exclusions strong")) == excluded
}

// Both tanks are at 28.6 t, which is all that Alder Viaduct allows.
test "a load that's just at its limit is still cleared, and the sheet says why it reads over" {
  tank = Container { kind: :tank_20, station: -6, weight: 28_600 }
  frame = Frame { length: 24_600, height: 1_150, spacing: 17_800 }
  tab = open_in_us(carrying([tank, Container { ..tank, station: 6 }], frame))
  expect quote_and_spare(tab) == [
    "63.0 tons",
    "The 63.1 tons on board leaves 0.0 tons to spare, if it's added in proportion.",
  ]
  expect tab.texts(css(".standing")) == ["Cleared for the whole line"] and tab.is_visible(tons_note)
}

// With A any lighter the load is lopsided, and with it any heavier the front axles are overloaded.
test "a range of just one weight isn't written backward" {
  tank = Container { kind: :tank_20, station: -2, weight: 8_400 }
  frame = Frame { length: 24_600, height: 1_150, spacing: 13_400 }
  wagon = carrying([tank, Container { ..tank, station: 6, weight: 22_200 }], frame)
  tab = open_screen(wagon, "Offer sheet")
  expect ranges(tab)[0] == "A may weigh 8.4 t to 8.4 t."
  tab.click("US")
  expect ranges(tab)[0] == "A's range is too narrow to give in tenths of a ton."
}

test "a metric sheet has its one note, and none about tons" {
  expect notes(open_sheet()) == [
    "Clearances are what's left after 50 mm is kept for sway, and hold for the containers shown. Payloads count the containers' own weight, and hold for a load that's spread as shown. No container may pass its own rating. The lines and the wagons are made up.",
  ]
}

test "switching keeps the table's order" {
  tab = open_sheet()
  tab.click(css("th button", text: "Middle"))
  tab.click("US")
  expect tab.texts(css(".sheet tbody td"))[..3] == ["5. Horseshoe Cut", "361 ft right", "−3.1 in"]
}

test "the other screens stay metric" {
  (switched, untouched) = (open_in_us(Model.long.wagon()), open_tab("/"))
  for screen in ["Trial run", "Loading", "Fleet", "Edit line"] {
    for tab in [switched, untouched] { tab.click(screen) }
    expect switched.texts(css(".app")) == untouched.texts(css(".app"))
  }
}

test "the switch works by keyboard" {
  tab = open_sheet()
  tab.focus("Metric")
  tab.press("tab")
  tab.press("space")
  expect tab.is_focused("US") and tab.texts(css(".sheet [aria-pressed=true]")) == ["US"]
  expect tab.texts(css(".figure")) == ["63.0 tons"]
  tab.press("shift+tab")
  tab.press("enter")
  expect tab.texts(css(".sheet [aria-pressed=true]")) == ["Metric"]
  expect tab.texts(css(".figure")) == ["57.2 t"] and notes(tab).size == 1
}

test "the switch works on a phone" {
  tab = open_sheet()
  tab.resize(360, 740)
  tab.tap("US")
  expect tab.texts(css(".figure")) == ["63.0 tons"] and not tab.overflows_horizontally(css("html"))
  for box in tab.bounding_boxes(css(".sheet-buttons button")) {
    expect box.x >= 0.0 and box.x + box.width <= 348.0 and min(box.width, box.height) >= 24.0
  }
}
