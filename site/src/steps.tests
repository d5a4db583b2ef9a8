// Steps that several files' page tests take.
import codec
import json
import test_tabs { BrowserTab, css, open_blank_tab, open_tab }
import url
import ./lines { Line }
import ./proposal { OwnProposal, Proposal }
import ./rules/examples { spur_table }
import ./rules/own_line { OwnLine }
import ./rules/wagon { Wagon }

pub fn open_screen(wagon: Wagon, screen: Str, line: Line = :valley) -> BrowserTab {
  tab = open_blank_tab()
  tab.store(:local, "proposal", json.encode(Proposal { line, wagon }))
  tab.visit("/")
  tab.click(screen)
  tab
}

pub fn open_own_line(own: OwnLine, wagon: Wagon, screen: Str) -> BrowserTab {
  open_blank_tab().store(:local, "own_line", json.encode(own))
  open_screen(wagon, screen, line: :own)
}

// The spur is pasted, so it's saved, and is a step to undo.
pub fn open_with_spur() -> BrowserTab {
  tab = open_tab("/")
  paste_rows(tab, spur_table)
  tab
}

// Only a real browser has a back/forward cache, follows a link after a # without loading again, or
// treats a slider as a person's does. Asking for layout moves the whole test to one.
pub fn in_chromium(tab: BrowserTab) -> BrowserTab {
  _ = tab.bounding_box("Undo")
  tab
}

pub fn fixed_link(line: Line, wagon: Wagon) -> Text {
  fixed_link_holding(json.encode(Proposal { line, wagon }))
}

pub fn own_link(own: OwnLine, wagon: Wagon) -> Text {
  own_link_holding(json.encode(OwnProposal { own, wagon }))
}

// These two take any text, as a link that's written by hand can.
pub fn fixed_link_holding(value: Str) -> Text {
  "/?" + url.build_query([url.Param { name: "offer", value }])
}

pub fn own_link_holding(value: Str) -> Text { "/#own={codec.base64_url(value)}" }

pub fn paste_rows(tab: BrowserTab, rows: Str) {
  tab.click("Edit line")
  tab.type("Rows from a spreadsheet", rows)
  tab.click("Replace the sections")
}

// The tab's own line, as "Copy as table" gives it.
pub fn table_of(tab: BrowserTab) -> Text {
  tab.click("Edit line")
  tab.click("Copy as table")
  tab.copied() else panic("nothing was copied")
}

pub fn fill(tab: BrowserTab, label: Str, text: Str) {
  tab.type(label, text)
  tab.press("tab")
}

pub fn slide(tab: BrowserTab, label: Str, value: Int) { fill(tab, label, "{value}") }

pub fn chosen_line(tab: BrowserTab) -> List<Text> { tab.texts(css(".top-bar [aria-pressed=true]")) }

pub fn reading(tab: BrowserTab, label: Str) -> Text {
  tab.attribute(label, "aria-valuetext") else panic("that isn't a slider")
}

// An attribute of a drawing, to the nearest whole number.
pub fn number(tab: BrowserTab, selector: Str, name: Str) -> Int {
  value = tab.attribute(css(selector), name)?.to_float() else panic("that isn't a number")
  value.round().to_int_clamped()
}

// The number in a figure such as "−1,096 mm".
pub fn number_in(figure: Str) -> F64 {
  figure.cut(' ').0.replace("−", "-").replace(",", "").to_float() else panic("that isn't a figure")
}

// What the sliders beside the wagon read, and what they read on a first visit.
pub fn readings(tab: BrowserTab) -> Text { tab.texts(css("aside .slider strong")).join(", ") }

pub const first_wagon = "24.6 m, 1,150 mm, 20.4 m, 26.0 t, 26.0 t"
