import test_tabs { css }
import ../fleet { Model }
import ../rules/examples { bore, coil, spur }
import ../rules/own_line { Entry, OwnLine }
import ../steps { open_own_line, slide }
import ./sheet_steps { cause, open_sheet, quote_and_spare, row }

with test_tabs

test "the sheet gives the payload, the excluded sections and the clearance at each" {
  tab = open_sheet()
  expect tab.texts(css(".payload p")) == [
    "57.2 t",
    "The lowest on the line, set by Alder Viaduct, and rounded down.",
    "The 52.0 t on board leaves 5.2 t to spare, if it's added in proportion.",
  ]
  expect tab.texts(css(".exclusions li")) == [
    "Horseshoe Cut: the middle needs 78 mm more.",
    "Spiral Tunnel: the middle needs 35 mm more; it's 56 mm too tall.",
  ]
  expect tab.texts(css(".sheet .facts dd"))
    == ["24.6 m", "1,150 mm", "4,046 mm", "20.4 m", "22.8 t on 4 axles", "18.7 t"]
  expect row(tab, "3. Drovers Bridge")
    == "3. Drovers Bridge | Straight | 500 mm | 500 mm | 84 mm | 22.5 t | 67.2 t | Cleared"
  expect row(tab, "4. Alder Viaduct")
    == "4. Alder Viaduct | 250 m right | 150 mm | 267 mm | Open sky | 20.0 t | 57.2 t | Cleared"
  expect row(tab, "5. Horseshoe Cut")
    == "5. Horseshoe Cut | 110 m right | −78 mm | 146 mm | Open sky | 22.5 t | 67.2 t | Excluded"
}

test "each kind of fault is explained" {
  tab = open_sheet()
  tab.click("Greyfell Pass")
  expect tab.texts(css(".exclusions li"))[..3] == [
    "Raven Tunnel: the middle needs 142 mm more; the ends need 39 mm more; it's 203 mm too tall.",
    "Timber Trestle: an axle is 2.7 t over the limit.",
    "Snow Gallery: it's 146 mm too tall.",
  ]
  expect tab.texts(css(".payload .fails")) == ["The 52.0 t on board is 10.8 t too much."]
}

// The front bogie takes 1/2 + 6.136/12.3 of the load, and reaches three quarters of the total at
// 22.73 / 0.9954 t. That's the same in every section, so none of them is named.
test "a lopsided load is explained in every section, and caps the payload" {
  tab = open_sheet()
  tab.click("Take off A")
  slide(tab, "Bogie spacing", 12_300)
  expect tab.texts(css(".exclusions li")) == [
    "Millbrook Halt: the load is lopsided.",
    "Heron Tunnel: the load is lopsided.",
    "Drovers Bridge: the load is lopsided.",
    "Alder Viaduct: the load is lopsided.",
    "Horseshoe Cut: the ends need 154 mm more; the load is lopsided.",
    "Spiral Tunnel: the ends need 48 mm more; it's 78 mm too tall; the load is lopsided.",
    "Kiln Lane Bridge: the load is lopsided.",
    "Highfell Depot: the ends need 68 mm more; the load is lopsided.",
  ]
  expect tab.texts(css(".payload p")) == [
    "22.8 t",
    "The lowest on the line, set by the three-to-one balance of the bogies, and rounded down.",
    "The 26.0 t on board is 3.2 t too much.",
  ]
}

// The arch's radius is 1,850 mm inside the margin, and a container's corner is 1,219 mm from the
// middle. The arch is 2,550 + 1,391 mm high there, and the load is 2,896 mm above the deck.
test "a tunnel's headroom is what's left above the load's corners, and not under the crown" {
  tab = open_sheet()
  tab.click("Greyfell Pass")
  expect row(tab, "5. Summit Tunnel")
    == "5. Summit Tunnel | Straight | −80 mm | −80 mm | −105 mm | 20.0 t | 57.2 t | Excluded"
  slide(tab, "Deck height", 1_040)
  expect row(tab, "5. Summit Tunnel")
    == "5. Summit Tunnel | Straight | 4 mm | 4 mm | 5 mm | 20.0 t | 57.2 t | Cleared"
}

test "a wagon that fits has no exclusions" {
  tab = open_sheet()
  slide(tab, "Bogie spacing", 17_800)
  expect tab.texts(css(".exclusions p")) == ["None. The wagon may run the whole line."]
  expect tab.count(css(".exclusions li")) == 0 and tab.count(css(".sheet .badge.success")) == 8
}

test "the sections can be sorted by the room that's left" {
  tab = open_sheet()
  tab.click(css("th button", text: "Middle"))
  expect tab.texts(css(".section-name"))[..3]
    == ["5. Horseshoe Cut", "6. Spiral Tunnel", "1. Millbrook Halt"]
}

test "a name that two sections share is shown with its number, on every screen" {
  own = OwnLine { ..spur, entries: spur.entries + [Entry { ..bore, axle_tenths: 190 }] }
  tab = open_own_line(own, Model.standard.wagon(), "Offer sheet")
  expect quote_and_spare(tab) == ["56.6 t", "The 57.0 t on board is 0.4 t too much."]
  expect cause(tab) == "The lowest on the line, set by Bore (section 4), and rounded down."
  expect tab.texts(css(".exclusions li")) == ["Bore (section 4): an axle is 0.1 t over the limit."]
  expect tab.texts(css(".section-name")) == ["1. Gate", "2. Mill Curve", "3. Bore", "4. Bore"]
  expect tab.texts(css(".sheet .badge")) == ["Cleared", "Cleared", "Cleared", "Excluded"]

  tab.click("Loading")
  expect tab.texts(css(".bars li > :first-child"))
    == ["Gate", "Mill Curve", "Bore (section 3)", "Bore (section 4)"]
  tab.click("Fleet")
  expect tab.attribute(css(".fleet li:nth-child(3) .ticks .fails"), "data-tip")
    == "Bore (section 4)"
  tab.click("Trial run")
  tab.click("Go to Bore (section 4)")
  expect tab.texts(css(".signpost > *")) == ["Bore (section 4)", "Axle overloaded"]
  expect tab.name_of(css(".top-view")) == "The wagon from above, at Bore (section 4)"
}

test "sections that are just alike each have their own row and reason" {
  tab = open_own_line(OwnLine { ..spur, entries: [bore, bore] }, Model.pony.wagon(), "Offer sheet")
  slide(tab, "Weight of A", 36_000)
  expect cause(tab) == "The lowest on the line, set by Bore (section 1), and rounded down."
  expect tab.texts(css(".exclusions strong")) == ["Bore (section 1)", "Bore (section 2)"]
  expect tab.texts(css(".section-name")) == ["1. Bore", "2. Bore"]
}

test "an own line's sheet says where its figures came from, and lists them" {
  tab = open_own_line(spur, Model.standard.wagon(), "Offer sheet")
  source = "The line's figures were entered by the engineer, and each curve is taken to run on 28 m beyond its structure."
  expect tab.has_text(css(".sheet"), source) and not tab.has_text(css(".sheet"), "made up")
  expect tab.texts(css(".entered th")).join("|")
    == "Name|Turn|Radius|Axle limit|Left|Left height|Right|Right height|Roof|Arch|Shoulder"
  expect tab.texts(css(".entered td")).chunks(11).map(it => it.join("|")) == [
    "1. Gate|straight||22.5|1700|4500|1650|4500|4200||",
    "2. Mill Curve|left|100|21.0|1750|3000|1600|915|||",
    "3. Bore|right|150|19.5||||||2100|2700",
  ]

  tab.click("Alder Valley")
  expect tab.has_text(css(".sheet"), "made up") and not tab.has_text(css(".sheet"), source)
  expect tab.count(css(".entered")) == 0
}

test "sorting the longest line's table loses no row" {
  tab = open_own_line(coil, Model.long.wagon(), "Offer sheet")
  tab.click(css("th button", text: "Middle"))
  expect tab.count(css(".section-name")) == 30
}
