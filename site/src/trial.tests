import test_tabs { css, open_tab, wait }
import ./fleet { Model }
import ./rules/examples { coil, spur, tabbed }
import ./steps { fill, number, open_own_line, paste_rows }

with test_tabs

const here = ".section-strip [aria-current=true] .name"

test "the page opens at the tightest spot, with a figure for each section" {
  tab = open_tab("/")
  expect tab.texts(css(here)) == ["Horseshoe Cut"]
  expect tab.texts(css(".top-view text")) == ["Middle −78 mm", "Ends 146 mm"]
  expect tab.texts(css(".section-strip .fails .name")) == ["Horseshoe Cut", "Spiral Tunnel"]
}

test "the wagon runs until it's paused, and starts over from the end of the line" {
  tab = open_tab("/")
  tab.set_frame_rate(5)
  tab.click("Go to Millbrook Halt")
  expect tab.texts(css(".milepost")) == ["km 0.058"]
  tab.click("Run the line")
  wait(8s)
  tab.click("Pause")
  paused_at = tab.texts(css(".milepost"))
  wait(8s)
  expect tab.texts(css(here)) == ["Heron Tunnel"] and tab.texts(css(".milepost")) == paused_at

  tab.type("Meters along the line", "960")
  tab.click("Run the line")
  wait(5s)
  expect tab.texts(css(".milepost")) == ["km 0.972"]
  tab.click("Run the line")
  expect tab.texts(css(here)) == ["Millbrook Halt"]
}

test "choosing a shorter line during a run stops at that line's tightest spot" {
  tab = open_tab("/")
  tab.click("Go to Highfell Depot")
  tab.click("Run the line")
  tab.click("Saltmarsh Docks")
  expect tab.texts(css(here)) == ["Granary Shed"] and tab.is_visible("Run the line")
}

// The curve is to the right. Its middle swings (20.4² + 1.8²) / 8R = 478 mm right, and the corner
// at its ends 203 mm left.
test "the end views show the deck where it swings, against the section's own walls" {
  tab = open_tab("/")
  expect tab.texts(css(".end-view figcaption strong")) == ["−78 mm", "146 mm"]
  expect tab.attribute(css("[data-side=inside] svg > .slice:has(.deck)"), "transform")
    == "translate(478 -1150)"
  expect tab.attribute(css("[data-side=outside] svg > .slice:has(.deck)"), "transform")
    == "translate(-203 -1150)"
  expect tab.attribute(css("[data-side=inside] svg > .works .solid"), "d")
    == "M1800 9000V-3400H9000V9000ZM-1750 9000V-3400H-9000V9000Z"
}

test "the card and the map follow the wagon" {
  tab = open_tab("/")
  expect tab.texts(css(".route-map .fails text")) == ["5", "6"]
  expect tab.texts(css(".section-card header > *")) == ["5. Horseshoe Cut", "Excluded"]
  expect tab.texts(css(".section-card dd"))
    == ["110 m right", "Open sky", "18.7 t of 22.5 t", "67.2 t"]
  tab.click(css(".route-map text", text: "7"))
  expect tab.texts(css(".section-card header > *")) == ["7. Kiln Lane Bridge", "Cleared"]
  expect tab.texts(css(".section-card dd"))
    == ["300 m left", "254 mm", "18.7 t of 21.0 t", "61.2 t"]
}

test "figures fade on the open line, where there's nothing to measure to" {
  tab = open_tab("/")
  expect tab.count(css(".away")) == 0
  tab.type("Meters along the line", "116")
  expect tab.count(css(".away")) == 3
}

test "a load that's too tall is marked, though its middle and its ends fit" {
  tab = open_tab("/")
  expect tab.count(css(".too-tall")) == 0
  tab.click("Greyfell Pass")
  tab.click("Go to Snow Gallery")
  expect tab.texts(css(".signpost > *")) == ["Snow Gallery", "Too tall"]
  expect tab.texts(css(".too-tall text")) == ["146 mm too tall", "146 mm too tall"]
  expect tab.texts(css(".section-strip .verdict"))[..4].map(it => it.cut(',').1?.trim() else "")
    == ["75 mm", "−203 mm", "Too heavy", "−146 mm"]
}

// The view from above is 40 m wide, and is centered on the track beside the wagon's middle.
fn seen_from_above(tab: test_tabs.BrowserTab, selector: Str) -> List<(Int, Int)> {
  picture = tab.bounding_box(css(".top-view"))
  tab.bounding_boxes(css(selector)).map(box => {
    x = box.x + box.width / 2.0 - picture.x - picture.width / 2.0
    y = box.y + box.height / 2.0 - picture.y - picture.height / 2.0
    (decimeters(x / picture.width), decimeters(y / picture.width))
  })
}

fn decimeters(share: F64) -> Int { (share * 400.0).round().to_int_clamped() }

// The wagon's axis is 478 mm inside the track on this right curve, which is down the screen.
test "the view from above has the bogies, the containers and the tight spots in their places" {
  tab = open_tab("/")
  tab.click("Take off A")
  expect seen_from_above(tab, ".bogie-plan circle") == [(-102, 5), (102, 5)]
  expect seen_from_above(tab, ".top-view .container") == [(61, 5)]
  expect seen_from_above(tab, ".halo") == [(0, 18), (123, -9)]
  tab.click("Go to Heron Tunnel")
  expect seen_from_above(tab, ".top-view .container") == [(61, -3)]
}

test "the view from above has each wall on its own side" {
  tab = open_tab("/")
  tab.click("Go to Millbrook Halt")
  floor =
    tab.attribute(css(".top-view .scenery-platform .floor"), "d") else panic("there's a floor")

  // The platforms start 28 m round a right curve of 220 m, 1.68 m inside it and 2 m outside it.
  expect floor.starts_with("M27711 3446L") and floor.ends_with("L28178 -204Z")
}

// On this left curve of 140 m, the container's side is 375 + 1,219 mm to the left at the middle.
test "in a tunnel, the magnifier is on the container's top corner, and the limit is inside the arch" {
  tab = open_tab("/")
  tab.click("Go to Spiral Tunnel")
  ring = "[data-side=inside] .lens > .rim"
  expect (number(tab, ring, "cx"), number(tab, ring, "cy")) == (-1_594, -4_046)
  limit = tab.attribute(css("[data-side=inside] svg > .limit"), "d") else panic("there's a limit")
  expect limit.starts_with("M-2020 9000V-2750A2020 2020 0 0 1 2020 -2750V")
}

test "the dot on the map is on the section that the wagon is in" {
  tab = open_tab("/")
  sections = tab.bounding_boxes(css(".route-map .stop path"))
  for (name, index) in [("Heron Tunnel", 1), ("Highfell Depot", 7)] {
    tab.click("Go to {name}")
    dot = tab.bounding_box(css(".route-map .here"))
    expect sections.find_where(it => it.overlaps(dot)) == index
  }
}

test "on a line that comes full circle, each section's own walls are drawn, up to its roof" {
  set_time_limit(2m)
  tab = open_own_line(coil, Model.long.wagon(), "Trial run")
  for index in [0, 3, 4, 29] {
    tab.click("Go to {coil.entries[index].name}")
    picture = tab.bounding_box(css(".top-view"))
    expect tab.bounding_boxes(css(".top-view .face")).count(it => it.overlaps(picture)) == 2
    expect not tab.bounding_box(css(".signpost")).overlaps(picture)
    expect tab.count(css(".top-view .ballast")) == 3
    expect tab.attribute(css("[data-side=inside] svg > .works .solid"), "d")
      == "M-1400 9000V-3000H-9000V9000ZM1400 9000V-3000H9000V9000ZM-9000 -9000V-3000H9000V-9000Z"
  }
}

test "an own line's diagram has every number in the clear, and the dot on the right section" {
  tab = open_own_line(coil, Model.long.wagon(), "Trial run")
  tab.click(css(".route-map text", text: "27"))
  picture = tab.bounding_box(css(".route-map"))
  numbers = tab.bounding_boxes(css(".route-map .stop circle"))
  expect numbers.size == 30
  for box in numbers {
    expect box.overlaps(picture) and numbers.count(it => it.overlaps(box)) == 1
  }

  dot = tab.bounding_box(css(".route-map .here"))
  expect tab.bounding_boxes(css(".route-map .stop path")).find_where(it => it.overlaps(dot)) == 26
}

test "a wagon that's running when its section is pasted away is drawn on the new line" {
  set_time_limit(2m)
  tab = open_own_line(coil, Model.long.wagon(), "Trial run")
  tab.set_frame_rate(2)
  tab.click("Go to {coil.entries[29].name}")
  tab.click("Run the line")
  wait(1s)
  paste_rows(tab, tabbed(["Plain|straight||25|5000|100|5000|100"]))
  tab.click("Trial run")
  wait(1s)
  expect tab.texts(css(".signpost > *, .end-view strong")) == ["Plain", "3,600 mm", "3,600 mm"]
  expect tab.texts(css(".headline, .summary dd"))[..2] == ["Cleared for the whole line", "67.2 t"]
  expect tab.count(css(".away")) == 0
    and seen_from_above(tab, ".top-view .face") == [(0, -52), (0, 52)]
  picture = tab.bounding_box(css(".top-view"))
  for wall in tab.bounding_boxes(css(".top-view .face")) {
    expect picture.y < wall.y and wall.y + wall.height < picture.y + picture.height
  }

  tab.click("Offer sheet")
  expect tab.is_visible("The lowest on the line, set by the wheels' rating, and rounded down.")
}

test "the end views take in the widest and the tallest structures" {
  (figures, half_width, top) = each(
    ("1400|100|5000|100", 5_000, 100),
    ("1400|8000|1400|100", 1_400, 8_000),
    ("5000|100|1400|100|8000", 5_000, 8_000),
    ("|||||5000|5000", 5_000, 10_000),
  )

  tab = open_tab("/")
  paste_rows(tab, tabbed(["Hall|straight||25|{figures}"]))
  tab.click("Trial run")
  box = tab.attribute(css("[data-side=inside] svg"), "viewBox") else panic("there's a picture")
  [x, y, width, height] = box.words().list().filter_map(it => it.to_int()) else panic("it has four")
  expect x < -half_width and x + width > half_width and y < -top and y + height > 0
}

test "Undo during a run can take away the section that the wagon is in" {
  tab = open_own_line(spur, Model.standard.wagon(), "Edit line")
  tab.click("Add a section")
  tab.click("Trial run")
  tab.click("Go to New section")
  tab.click("Run the line")
  tab.click("Undo")
  expect tab.texts(css(here)) == ["Mill Curve"] and tab.is_visible("Run the line")
}

test "renaming the line leaves the run where it is, and changing a section doesn't" {
  place = css("{here}, .milepost")
  tab = open_own_line(spur, Model.standard.wagon(), "Trial run")
  expect tab.texts(css(here)) == ["Mill Curve"]
  tab.click("Go to Bore")
  expect tab.texts(place) == ["Bore", "km 0.240"]
  for (label, text, section, milepost) in [
    ("Name of the line", "Quarry", "Bore", "km 0.240"),
    ("Axle limit of section 1", "22", "Mill Curve", "km 0.144"),
  ] {
    tab.click("Edit line")
    fill(tab, label, text)
    tab.click("Trial run")
    expect tab.texts(place) == [section, milepost]
  }
}
