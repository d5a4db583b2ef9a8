import test_tabs { BrowserTab, css, open_tab }
import ../fleet { Model }
import ../lines { Line }
import ../rules/container { Container }
import ../rules/examples { bore, carrying, coil, mill_curve, spur }
import ../rules/frame { Frame }
import ../rules/own_line { Entry, OwnLine }
import ../rules/wagon { Wagon }
import ../steps { open_own_line, open_screen, slide }

with test_tabs

fn open_sheet() -> BrowserTab {
  tab = open_tab("/")
  tab.click("Offer sheet")
  tab
}

fn row(tab: BrowserTab, name: Str) -> Text {
  cells = tab.texts(css(".sheet tbody td"))
  start = cells.find(name) else panic("there's no such row")
  cells[start..start + 8].join(" | ")
}

test "the sheet gives the payload, the excluded sections and the clearance at each" {
  tab = open_sheet()
  expect tab.texts(css(".payload p")) == [
    "57.2 t",
    "The lowest on the line, set by Alder Viaduct, and rounded down.",
    "The 52.0 t on board leaves 5.2 t to spare, if it's added in proportion.",
  ]
  expect tab.texts(css(".exclusions li")) == [
    "Horseshoe Cut: the middle needs 78 mm more.",
    "Spiral Tunnel: the middle needs 35 mm more; it's 56 mm too tall.",
  ]
  expect tab.texts(css(".sheet .facts dd"))
    == ["24.6 m", "1,150 mm", "4,046 mm", "20.4 m", "22.8 t on 4 axles", "18.7 t"]
  expect row(tab, "3. Drovers Bridge")
    == "3. Drovers Bridge | Straight | 500 mm | 500 mm | 84 mm | 22.5 t | 67.2 t | Cleared"
  expect row(tab, "4. Alder Viaduct")
    == "4. Alder Viaduct | 250 m right | 150 mm | 267 mm | Open sky | 20.0 t | 57.2 t | Cleared"
  expect row(tab, "5. Horseshoe Cut")
    == "5. Horseshoe Cut | 110 m right | −78 mm | 146 mm | Open sky | 22.5 t | 67.2 t | Excluded"
}

// The sheet's quote, and its sentence about what's on board.
fn quote_and_spare(tab: BrowserTab) -> List<Text> {
  tab.texts(css(".payload .figure, .payload p:last-of-type"))
}

test "the spare weight's own sentence says that it's in proportion" {
  tab = open_sheet()
  slide(tab, "Bogie spacing", 17_800)
  expect quote_and_spare(tab)
    == ["57.2 t", "The 52.0 t on board leaves 5.2 t to spare, if it's added in proportion."]
  expect cause(tab) == "The lowest on the line, set by Alder Viaduct, and rounded down."
}

test "containers that are at their ratings leave nothing to spare, whatever the quote" {
  expect quote_and_spare(open_screen(Model.bulk.wagon(), "Offer sheet")) == [
    "95.6 t",
    "The 68.0 t on board leaves 0.0 t to spare, if it's added in proportion, because of A's rating.",
  ]
}

// The middle box is rated for 30.4 t, and reaches that when the load is 58 × 30.4 / 28 = 62.97 t.
test "the spare weight stops at the quote or at a rating, whichever comes first" {
  box = Container { kind: :box_20, station: -4, weight: 15_000 }
  wagon = carrying(
    [box, Container { ..box, station: 0, weight: 28_000 }, Container { ..box, station: 4 }],
    Frame { length: 18_400, height: 1_150, spacing: 13_600 },
  )
  tab = open_screen(wagon, "Offer sheet")
  expect quote_and_spare(tab)
    == ["60.6 t", "The 58.0 t on board leaves 2.6 t to spare, if it's added in proportion."]
  tab.click("Saltmarsh Docks")
  expect quote_and_spare(tab) == [
    "70.6 t",
    "The 58.0 t on board leaves 4.9 t to spare, if it's added in proportion, because of B's rating.",
  ]
  expect cause(tab) == "The lowest on the line, set by Swing Bridge, and rounded down."
}

test "a single container has only the rest of its rating to spare" {
  expect quote_and_spare(open_screen(Model.well.wagon(), "Offer sheet", line: :docks)) == [
    "46.9 t",
    "The 30.0 t on board leaves 4.0 t to spare, if it's added in proportion, because of A's rating.",
  ]
}

fn ranges(tab: BrowserTab) -> List<Text> { tab.texts(css(".ranges li")) }

const range_terms = "These hold for one container at a time, while the others stay as shown. They cover axle loads and balance, and not clearances."

test "a container is cleared up to the top of its range, but not both at once" {
  tab = open_sheet()
  slide(tab, "Bogie spacing", 17_800)
  expect ranges(tab) == ["A may weigh 3.9 t to 29.1 t.", "B may weigh 3.9 t to 29.1 t."]
  expect tab.texts(css(".ranges p")) == [range_terms]
  slide(tab, "Weight of A", 29_200)
  expect tab.texts(css(".exclusions strong")) == ["Alder Viaduct"]
  slide(tab, "Weight of A", 29_100)
  expect tab.texts(css(".standing")) == ["Cleared for the whole line"]
  slide(tab, "Weight of B", 29_100)
  expect quote_and_spare(tab) == ["57.2 t", "The 58.2 t on board is 1.0 t too much."]
  expect ranges(tab) == ["A may weigh 3.9 t to 26.1 t.", "B may weigh 3.9 t to 26.1 t."]
}

test "a range goes no further than from empty to the container's rating" {
  expect ranges(open_screen(Model.bulk.wagon(), "Offer sheet"))
    == ["A may weigh 2.9 t to 34.0 t.", "B may weigh 2.9 t to 34.0 t."]
}

test "a container may be needed as a counterweight, and may be unable to mend the load alone" {
  tank = Container { kind: :tank_20, station: -6, weight: 20_000 }
  wagon = carrying([tank, Container { ..tank, station: 6, weight: 28_400 }], Frame {
    length: 24_600,
    height: 1_150,
    spacing: 17_800,
  })

  tab = open_screen(wagon, "Offer sheet")
  expect ranges(tab) == ["A may weigh 14.7 t to 28.6 t.", "B may weigh 3.7 t to 28.4 t."]
  slide(tab, "Weight of B", 30_000)
  expect ranges(tab) == ["Changing A alone won't do.", "B may weigh 3.7 t to 28.4 t."]
}

fn open_lopsided_tank() -> BrowserTab {
  wagon = carrying([Container { kind: :tank_20, station: 6, weight: 36_000 }], Frame {
    length: 26_000,
    height: 1_150,
    spacing: 13_000,
  })

  open_screen(wagon, "Offer sheet", line: :docks)
}

test "a range stops where the load would be lopsided" {
  tab = open_lopsided_tank()
  expect quote_and_spare(tab) == ["12.8 t", "The 36.0 t on board is 23.2 t too much."]
  expect ranges(tab) == ["A may weigh 3.7 t to 12.8 t."]
}

// The sheet's sentence about what sets the quote.
fn cause(tab: BrowserTab) -> Text { tab.texts(css(".payload p"))[1] }

// The wheels are rated for 22.5 t, so every section of the docks allows the same. Only the bridge
// has track that's no stronger than that.
test "a later section sets the quote, though the wheels give the first one the same allowance" {
  tab = open_screen(Model.standard.wagon(), "Offer sheet", line: :docks)
  expect quote_and_spare(tab)[0] == "70.6 t"
  expect cause(tab) == "The lowest on the line, set by Swing Bridge, and rounded down."
}

test "the wheels set the quote where all the track is stronger" {
  expect cause(open_screen(Model.well.wagon(), "Offer sheet", line: :docks))
    == "The lowest on the line, set by the wheels' rating, and rounded down."
}

test "the balance sets the quote when it's lost before any axle is overloaded" {
  expect cause(open_lopsided_tank())
    == "The lowest on the line, set by the three-to-one balance of the bogies, and rounded down."
}

test "each kind of fault is explained" {
  tab = open_sheet()
  tab.click("Greyfell Pass")
  expect tab.texts(css(".exclusions li"))[..3] == [
    "Raven Tunnel: the middle needs 142 mm more; the ends need 39 mm more; it's 203 mm too tall.",
    "Timber Trestle: an axle is 2.7 t over the limit.",
    "Snow Gallery: it's 146 mm too tall.",
  ]
  expect tab.texts(css(".payload .fails")) == ["The 52.0 t on board is 10.8 t too much."]
}

// The front bogie takes 1/2 + 6.136/12.3 of the load, and reaches three quarters of the total at
// 22.73 / 0.9954 t. That's the same in every section, so none of them is named.
test "a lopsided load is explained in every section, and caps the payload" {
  tab = open_sheet()
  tab.click("Take off A")
  slide(tab, "Bogie spacing", 12_300)
  expect tab.texts(css(".exclusions li")) == [
    "Millbrook Halt: the load is lopsided.",
    "Heron Tunnel: the load is lopsided.",
    "Drovers Bridge: the load is lopsided.",
    "Alder Viaduct: the load is lopsided.",
    "Horseshoe Cut: the ends need 154 mm more; the load is lopsided.",
    "Spiral Tunnel: the ends need 48 mm more; it's 78 mm too tall; the load is lopsided.",
    "Kiln Lane Bridge: the load is lopsided.",
    "Highfell Depot: the ends need 68 mm more; the load is lopsided.",
  ]
  expect tab.texts(css(".payload p")) == [
    "22.8 t",
    "The lowest on the line, set by the three-to-one balance of the bogies, and rounded down.",
    "The 26.0 t on board is 3.2 t too much.",
  ]
}

// The arch's radius is 1,850 mm inside the margin, and a container's corner is 1,219 mm from the
// middle. The arch is 2,550 + 1,391 mm high there, and the load is 2,896 mm above the deck.
test "a tunnel's headroom is what's left above the load's corners, and not under the crown" {
  tab = open_sheet()
  tab.click("Greyfell Pass")
  expect row(tab, "5. Summit Tunnel")
    == "5. Summit Tunnel | Straight | −80 mm | −80 mm | −105 mm | 20.0 t | 57.2 t | Excluded"
  slide(tab, "Deck height", 1_040)
  expect row(tab, "5. Summit Tunnel")
    == "5. Summit Tunnel | Straight | 4 mm | 4 mm | 5 mm | 20.0 t | 57.2 t | Cleared"
}

test "a wagon that fits has no exclusions" {
  tab = open_sheet()
  slide(tab, "Bogie spacing", 17_800)
  expect tab.texts(css(".exclusions p")) == ["None. The wagon may run the whole line."]
  expect tab.count(css(".exclusions li")) == 0 and tab.count(css(".sheet .badge.success")) == 8
}

const empty_terms = "The deck is empty, so this payload is for a centered load, and only the deck has been checked for clearance."

test "a printed offer for an empty deck says that no container has been cleared" {
  tab = open_sheet()
  tab.click("Take off B")
  expect not tab.is_visible(empty_terms)
  tab.click("Take off A")
  slide(tab, "Bogie spacing", 17_800)
  tab.click("Greyfell Pass")
  tab.set_printing(true)
  expect tab.texts(css(".standing, .figure")) == ["Cleared for the whole line", "41.2 t"]
  expect tab.is_visible(empty_terms) and not tab.is_visible(range_terms)
}

test "the sections can be sorted by the room that's left" {
  tab = open_sheet()
  tab.click(css("th button", text: "Middle"))
  expect tab.texts(css(".section-name"))[..3]
    == ["5. Horseshoe Cut", "6. Spiral Tunnel", "1. Millbrook Halt"]
}

test "a printout has the sheet and none of the controls" {
  tab = open_sheet()
  expect tab.is_visible(css("aside")) and tab.is_visible("Print") and tab.is_visible("Undo")
  tab.set_printing(true)
  expect tab.is_visible("Lease offer for Alder Valley")
  expect not tab.is_visible(css("aside"))
    and not tab.is_visible("Print")
    and not tab.is_visible("Undo")
}

// Inside a browser's usual margins, A4 paper is 717 pixels wide, and US Letter is 979 high.
test "the sheet prints on one page, with four containers and every section excluded" {
  set_time_limit(2m)
  full = Container { kind: :tank_20, station: -6, weight: 36_000 }
  empty = Container { kind: :tank_20, station: 6, weight: 3_700 }
  wagon = carrying(
    [full, Container { ..full, station: -2 }, Container { ..empty, station: 2 }, empty],
    Frame { length: 26_000, height: 1_300, spacing: 13_000 },
  )
  tab = open_screen(wagon, "Offer sheet")
  tab.click(each("Metric", "US"))
  tab.resize(717, 979)
  for line in lines.fixed {
    tab.click(line.route().name)
    tab.set_printing(true)
    expect tab.is_visible(range_terms) and ranges(tab).size == 4
    expect tab.count(css(".exclusions li")) == line.route().sections.size
    expect tab.bounding_box(css("body")).height <= 979.0
    expect tab.bounding_boxes(css(".sheet td")).all(it => it.x + it.width <= 717.5)
    tab.set_printing(false)
  }
}

test "a name that two sections share is shown with its number, on every screen" {
  own = OwnLine { ..spur, entries: spur.entries + [Entry { ..bore, axle_tenths: 190 }] }
  tab = open_own_line(own, Model.standard.wagon(), "Offer sheet")
  expect quote_and_spare(tab) == ["56.6 t", "The 57.0 t on board is 0.4 t too much."]
  expect cause(tab) == "The lowest on the line, set by Bore (section 4), and rounded down."
  expect tab.texts(css(".exclusions li")) == ["Bore (section 4): an axle is 0.1 t over the limit."]
  expect tab.texts(css(".section-name")) == ["1. Gate", "2. Mill Curve", "3. Bore", "4. Bore"]
  expect tab.texts(css(".sheet .badge")) == ["Cleared", "Cleared", "Cleared", "Excluded"]

  tab.click("Loading")
  expect tab.texts(css(".bars li > :first-child"))
    == ["Gate", "Mill Curve", "Bore (section 3)", "Bore (section 4)"]
  tab.click("Fleet")
  expect tab.attribute(css(".fleet li:nth-child(3) .ticks .fails"), "data-tip")
    == "Bore (section 4)"
  tab.click("Trial run")
  tab.click("Go to Bore (section 4)")
  expect tab.texts(css(".signpost > *")) == ["Bore (section 4)", "Axle overloaded"]
  expect tab.name_of(css(".top-view")) == "The wagon from above, at Bore (section 4)"
}

test "sections that are just alike each have their own row and reason" {
  tab = open_own_line(OwnLine { ..spur, entries: [bore, bore] }, Model.pony.wagon(), "Offer sheet")
  slide(tab, "Weight of A", 36_000)
  expect cause(tab) == "The lowest on the line, set by Bore (section 1), and rounded down."
  expect tab.texts(css(".exclusions strong")) == ["Bore (section 1)", "Bore (section 2)"]
  expect tab.texts(css(".section-name")) == ["1. Bore", "2. Bore"]
}

test "an own line's sheet says where its figures came from, and lists them" {
  tab = open_own_line(spur, Model.standard.wagon(), "Offer sheet")
  source = "The line's figures were entered by the engineer, and each curve is taken to run on 28 m beyond its structure."
  expect tab.has_text(css(".sheet"), source) and not tab.has_text(css(".sheet"), "made up")
  expect tab.texts(css(".entered th")).join("|")
    == "Name|Turn|Radius|Axle limit|Left|Left height|Right|Right height|Roof|Arch|Shoulder"
  expect tab.texts(css(".entered td")).chunks(11).map(it => it.join("|")) == [
    "1. Gate|straight||22.5|1700|4500|1650|4500|4200||",
    "2. Mill Curve|left|100|21.0|1750|3000|1600|915|||",
    "3. Bore|right|150|19.5||||||2100|2700",
  ]

  tab.click("Alder Valley")
  expect tab.has_text(css(".sheet"), "made up") and not tab.has_text(css(".sheet"), source)
  expect tab.count(css(".entered")) == 0
}

test "a printout is in the chosen units, without the switch" {
  tab = open_screen(Model.long.wagon(), "Offer sheet", line: :pass)
  tab.click("US")
  tab.resize(717, 979)
  expect tab.is_visible("Metric") and tab.is_visible("US")
  tab.set_printing(true)
  expect not tab.is_visible("Metric") and not tab.is_visible("US")
  expect tab.is_visible("45.4 tons") and tab.is_visible(tons_note)
  expect tab.bounding_box(css("body")).height <= 979.0
  words = tab.screen().replace(",", " ").replace(".", " ").replace(";", " ").words().list()
  expect words.has("tons") and not ["t", "m", "mm", "kg"].any(it => words.has(it))
}

test "the longest line's print has every row and column" {
  set_time_limit(2m)
  (label, quote, last_row) = each(
    ("Metric", "33.2 t", "60 m left | −881 mm | −359 mm | −1,096 mm | 14.0 t | 33.2 t"),
    ("US", "36.5 tons", "197 ft left | −34.7 in | −14.2 in | −43.2 in | 15.4 tons | 36.5 tons"),
  )
  tab = open_own_line(coil, Model.long.wagon(), "Offer sheet")
  tab.click(label)
  tab.resize(717, 979)
  tab.set_printing(true)
  names = List.filled_by(30, it => "{it + 1}. {coil.entries[it].name}")
  expect tab.texts(css(".section-name")) == names
    and tab.texts(css(".entered td:first-child")) == names
  expect tab.texts(css(".standing, .figure")) == ["30 of 30 sections excluded", quote]
  expect tab.count(css(".exclusions li")) == 30
  expect row(tab, names[29]) == "{names[29]} | {last_row} | Excluded"

  paper = tab.bounding_box(css("body"))
  for box in tab.bounding_boxes(css(".sheet :is(h2, li, th, td)")) {
    expect box.x + box.width <= 717.5 and box.y + box.height <= paper.y + paper.height
  }
}

test "sorting the longest line's table loses no row" {
  tab = open_own_line(coil, Model.long.wagon(), "Offer sheet")
  tab.click(css("th button", text: "Middle"))
  expect tab.count(css(".section-name")) == 30
}

fn open_in_us(wagon: Wagon, line: Line = :valley) -> BrowserTab {
  tab = open_screen(wagon, "Offer sheet", line: line)
  tab.click("US")
  tab
}

fn notes(tab: BrowserTab) -> List<Text> { tab.texts(css(".sheet > .hint")) }

const tons_note = "Tons are short tons of 2,000 lb. Loads are rounded up and limits down, so a load that's just at its limit can read a tenth over it, and figures may not add up exactly."

test "in US units, the sheet's figures are converted, and the bar above it isn't" {
  tab = open_in_us(Model.pony.wagon())
  expect tab.texts(css(".payload p")) == [
    "70.2 tons",
    "The lowest on the line, set by Alder Viaduct, and rounded down.",
    "The 66.2 tons on board leaves 4.0 tons to spare, if it's added in proportion.",
  ]
  expect row(tab, "4. Alder Viaduct")
    == "4. Alder Viaduct | 820 ft right | 12.6 in | 12.4 in | Open sky | 22.0 tons | 70.2 tons | Cleared"
  expect row(tab, "3. Drovers Bridge")
    == "3. Drovers Bridge | Straight | 19.6 in | 19.6 in | 15.3 in | 24.8 tons | 81.2 tons | Cleared"
  expect tab.texts(css(".sheet .facts dd"))
    == ["42.0 ft", "45.3 in", "147.3 in", "28.2 ft", "18.0 tons on 4 axles", "21.1 tons"]
  expect tab.texts(css(".sheet .side-view text"))
    == ["A · 20 ft tank", "33.1 tons", "B · 20 ft tank", "33.1 tons"]
  expect ranges(tab) == ["A may weigh 4.1 tons to 35.3 tons.", "B may weigh 4.1 tons to 35.3 tons."]
  expect notes(tab)[0].starts_with("Clearances are what's left after 2.0 in is kept for sway,")
  expect notes(tab)[1..] == [tons_note]
  expect tab.texts(css(".summary dd")) == ["63.7 t", "60.0 t"]
}

test "an own line's sheet is converted, apart from the figures entered" {
  tab = open_own_line(OwnLine { ..spur, entries: [mill_curve] }, Model.heavy.wagon(), "Offer sheet")
  entered = tab.texts(css(".entered"))
  tab.click("US")
  expect tab.texts(css(".exclusions li"))
    == ["Mill Curve: the middle needs 2.6 in more; the ends need 5.2 in more."]
  expect row(tab, "1. Mill Curve")
    == "1. Mill Curve | 328 ft left | −2.6 in | −5.2 in | Open sky | 22.0 tons | 101.8 tons | Excluded"
  expect notes(tab)[0].contains("each curve is taken to run on 91.9 ft beyond its structure")
  expect tab.texts(css(".entered td")).join("|")
    == "1. Mill Curve|left|100|21.0|1750|3000|1600|915|||"
  expect tab.texts(css(".entered")) == entered
}

// In metric these are 142, 39, 203 and 146 mm, and 2.7 and 10.8 t.
test "each kind of fault is explained in US units" {
  tab = open_in_us(Model.long.wagon(), line: :pass)
  expect tab.texts(css(".exclusions li"))[..3] == [
    "Raven Tunnel: the middle needs 5.6 in more; the ends need 1.6 in more; it's 8.0 in too tall.",
    "Timber Trestle: an axle is 3.0 tons over the limit.",
    "Snow Gallery: it's 5.8 in too tall.",
  ]
  expect row(tab, "2. Raven Tunnel")
    == "2. Raven Tunnel | 656 ft right | −5.6 in | −1.6 in | −8.0 in | 22.0 tons | 63.0 tons | Excluded"
  expect quote_and_spare(tab) == ["45.4 tons", "The 57.4 tons on board is 12.0 tons too much."]
  excluded = tab.texts(css(".exclusions strong"))
  tab.click("Metric")
  expect excluded.size == 6 and tab.texts(css(".exclusions strong")) == excluded
}

// Both tanks are at 28.6 t, which is all that Alder Viaduct allows.
test "a load that's just at its limit is still cleared, and the sheet says why it reads over" {
  tank = Container { kind: :tank_20, station: -6, weight: 28_600 }
  frame = Frame { length: 24_600, height: 1_150, spacing: 17_800 }
  tab = open_in_us(carrying([tank, Container { ..tank, station: 6 }], frame))
  expect quote_and_spare(tab) == [
    "63.0 tons",
    "The 63.1 tons on board leaves 0.0 tons to spare, if it's added in proportion.",
  ]
  expect tab.texts(css(".standing")) == ["Cleared for the whole line"] and tab.is_visible(tons_note)
}

// With A any lighter the load is lopsided, and with it any heavier the front axles are overloaded.
test "a range of just one weight isn't written backward" {
  tank = Container { kind: :tank_20, station: -2, weight: 8_400 }
  frame = Frame { length: 24_600, height: 1_150, spacing: 13_400 }
  wagon = carrying([tank, Container { ..tank, station: 6, weight: 22_200 }], frame)
  tab = open_screen(wagon, "Offer sheet")
  expect ranges(tab)[0] == "A may weigh 8.4 t to 8.4 t."
  tab.click("US")
  expect ranges(tab)[0] == "A's range is too narrow to give in tenths of a ton."
}

test "in metric, the notes are as they were before there was a switch" {
  expect notes(open_sheet()) == [
    "Clearances are what's left after 50 mm is kept for sway, and hold for the containers shown. Payloads count the containers' own weight, and hold for a load that's spread as shown. No container may pass its own rating. The lines and the wagons are made up.",
  ]
}

test "switching keeps the table's order" {
  tab = open_sheet()
  tab.click(css("th button", text: "Middle"))
  tab.click("US")
  expect tab.texts(css(".sheet tbody td"))[..3] == ["5. Horseshoe Cut", "361 ft right", "−3.1 in"]
}

test "the other screens stay metric" {
  (switched, untouched) = (open_in_us(Model.long.wagon()), open_tab("/"))
  for screen in ["Trial run", "Loading", "Fleet", "Edit line"] {
    for tab in [switched, untouched] { tab.click(screen) }
    expect switched.texts(css(".app")) == untouched.texts(css(".app"))
  }
}

test "the switch works by keyboard" {
  tab = open_sheet()
  tab.focus("Metric")
  tab.press("tab")
  tab.press("space")
  expect tab.is_focused("US") and tab.texts(css(".sheet [aria-pressed=true]")) == ["US"]
  expect tab.texts(css(".figure")) == ["63.0 tons"]
  tab.press("shift+tab")
  tab.press("enter")
  expect tab.texts(css(".sheet [aria-pressed=true]")) == ["Metric"]
  expect tab.texts(css(".figure")) == ["57.2 t"] and notes(tab).size == 1
}

test "the switch works on a phone" {
  tab = open_sheet()
  tab.resize(360, 740)
  tab.tap("US")
  expect tab.texts(css(".figure")) == ["63.0 tons"] and not tab.overflows_horizontally(css("html"))
  for box in tab.bounding_boxes(css(".sheet-buttons button")) {
    expect box.x >= 0.0 and box.x + box.width <= 348.0 and min(box.width, box.height) >= 24.0
  }
}
