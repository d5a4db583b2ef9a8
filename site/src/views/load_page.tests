import test_tabs { BrowserTab, css, open_tab }
import ../rules/container { Container }
import ../rules/examples { carrying }
import ../rules/frame { Frame }
import ../steps { open_screen, slide }

with test_tabs

// The Long 80 with one high cube left, on its front mount.
fn open_plan() -> BrowserTab {
  tab = open_tab("/")
  tab.click("Loading")
  tab.click("Take off A")
  tab
}

fn place(tab: BrowserTab) -> Text? { tab.attribute(css(".loading-plan .load"), "transform") }

// Points at the container's height, this far ahead of the wagon's middle.
fn point(tab: BrowserTab, millimeters: F64) {
  tab.point_at(css(".loading-plan"), millimeters, -3_000.0)
}

fn grab(tab: BrowserTab) {
  point(tab, 7_000.0)
  tab.pointer_down()
}

// The front bogie has 11.365 t of wagon and 20.82 t of the load, and the rear one 5.18 t of it.
test "the plan shows each axle's load, and what each section allows" {
  tab = open_plan()
  expect tab.texts(css(".axle-load")) == ["Rear: 8.3 t an axle", "Front: 16.1 t an axle"]
  expect tab.texts(css(".bars strong"))
    == ["42.0 t", "42.0 t", "42.0 t", "35.7 t", "42.0 t", "42.0 t", "38.2 t", "42.0 t"]
  expect tab.count(css(".bars .fails")) == 0
  slide(tab, "Deck height", 900)
  expect tab.texts(css(".axle-load.fails")) == ["Front: 16.1 t an axle"]
  expect tab.count(css(".bars .fails")) == 8
}

test "a shorter deck has fewer mounts" {
  tab = open_plan()
  expect ["twenty", "thirty", "forty"].map(it => tab.count(css("[data-mount={it}] .mount")))
    == [7, 5, 5]
  slide(tab, "Deck length", 18_400)
  expect ["twenty", "thirty", "forty"].map(it => tab.count(css("[data-mount={it}] .mount")))
    == [5, 3, 3]
}

test "a lopsided load is explained, and balancing mends it" {
  tab = open_plan()
  slide(tab, "Bogie spacing", 12_300)
  expect tab.count(css(".alert")) == 1
    and tab.texts(css(".headline")) == ["8 of 8 sections excluded"]
  tab.click("Balance the load")
  expect tab.count(css(".alert")) == 0 and tab.is_disabled("Balance the load")
  expect place(tab) == "translate(0 -4046)"
}

const held_back =
  "Balancing stops short, since a more even load wouldn't fit every section that's cleared now."

// Any nearer to the middle than station 4, the tank swings into Raven Tunnel.
test "balancing stops short of excluding a section, and says so" {
  wagon = carrying([Container { kind: :tank_20, station: 6, weight: 16_000 }], Frame {
    length: 24_500,
    height: 1_300,
    spacing: 18_700,
  })

  tab = open_screen(wagon, "Loading", line: :pass)
  expect tab.texts(css(".headline, .summary dd"))
    == ["Cleared for the whole line", "20.8 t", "16.0 t"]
  expect tab.is_visible(held_back)
  tab.click("Balance the load")
  expect tab.texts(css(".headline, .summary dd"))
    == ["Cleared for the whole line", "24.9 t", "16.0 t"]
  expect place(tab) == "translate(6136 -3891)"
  expect tab.is_visible(held_back) and tab.is_disabled("Balance the load")

  // Another line has room for it in the middle.
  tab.click("Alder Valley")
  expect not tab.is_visible(held_back)
  tab.click("Balance the load")
  expect place(tab) == "translate(0 -3891)" and not tab.is_visible(held_back)
}

test "a dragged container lands on the nearest mount, as one step to undo" {
  tab = open_plan()
  grab(tab)
  point(tab, 1_000.0)
  expect place(tab) == "translate(0 -4046)"
  point(tab, -2_000.0)
  tab.pointer_up()
  point(tab, 9_000.0)
  expect place(tab) == "translate(-3068 -4046)"
  tab.click("Undo")
  expect place(tab) == "translate(6136 -4046)"
}

test "Escape or Undo in the middle of a drag ends it" {
  tab = open_plan()
  grab(tab)
  point(tab, 1_000.0)
  expect place(tab) == "translate(0 -4046)"
  tab.press("escape")
  point(tab, -2_000.0)
  tab.pointer_up()
  expect place(tab) == "translate(6136 -4046)"

  grab(tab)
  point(tab, 1_000.0)
  expect place(tab) == "translate(0 -4046)"
  tab.press("ctrl+z")
  point(tab, -2_000.0)
  tab.pointer_up()
  expect tab.count(css(".loading-plan .load")) == 2 and tab.is_disabled("Undo")
}

test "a drag that the browser takes over leaves the container where it was" {
  tab = open_plan()
  tab.finger_down(css(".loading-plan"), 7_000.0, -3_000.0)
  tab.finger_move(css(".loading-plan"), 1_000.0, -3_000.0)
  expect place(tab) == "translate(0 -4046)"
  tab.cancel_touch()
  expect place(tab) == "translate(6136 -4046)" and tab.count(css(".held")) == 0
}

// The longest bar is 42.0 t, the viaduct's is 35.76 t, and 26 t is on board.
test "the bogies and the bars are drawn to scale" {
  tab = open_plan()
  expect tab.attribute(css(".loading-plan > .bogie:nth-of-type(1)"), "transform")
    == "translate(-10200 -460)"
  expect tab.attribute(css(".loading-plan > .bogie:nth-of-type(2)"), "transform")
    == "translate(10200 -460)"
  expect tab.attribute(css(".bars li:nth-child(1) .allowed"), "style") == "width: 100%;"
  expect tab.attribute(css(".bars li:nth-child(4) .allowed"), "style") == "width: 85.1%;"
  expect tab.attribute(css(".bars li:nth-child(4) .on-board"), "style") == "left: 61.9%;"
}
