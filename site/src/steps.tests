// Steps that several files' page tests take.
import json
import test_tabs { BrowserTab, css, open_blank_tab, open_tab }
import url
import ./lines { Line }
import ./proposal { OwnProposal, Proposal }
import ./rules/own_line { OwnLine }
import ./rules/wagon { Wagon }

pub fn open_screen(wagon: Wagon, screen: Str, line: Line = :valley) -> BrowserTab {
  tab = open_blank_tab()
  tab.store(:local, "proposal", json.encode(Proposal { line, wagon }))
  tab.visit("/")
  tab.click(screen)
  tab
}

pub fn open_own_line(own: OwnLine, wagon: Wagon, screen: Str) -> BrowserTab {
  open_blank_tab().store(:local, "own_line", json.encode(own))
  open_screen(wagon, screen, line: :own)
}

// Only a real browser has a back/forward cache, or follows a link after a # without loading again.
pub fn open_in_chromium(address: Str) -> BrowserTab {
  tab = open_tab(address)
  _ = tab.bounding_box("Undo")  // Asking for layout moves the test to a real browser.
  tab
}

pub fn fixed_link(line: Line, wagon: Wagon) -> Text {
  offer = url.Param { name: "offer", value: json.encode(Proposal { line, wagon }) }
  "/?{url.build_query([offer])}"
}

pub fn own_link(own: OwnLine, wagon: Wagon) -> Text { "/#own={OwnProposal { own, wagon }.pack()}" }

pub fn paste_rows(tab: BrowserTab, rows: Str) {
  tab.click("Edit line")
  tab.type("Rows from a spreadsheet", rows)
  tab.click("Replace the sections")
}

// The tab's own line, as "Copy as table" gives it.
pub fn table_of(tab: BrowserTab) -> Text {
  tab.click("Edit line")
  tab.click("Copy as table")
  tab.copied() else panic("nothing was copied")
}

pub fn fill(tab: BrowserTab, label: Str, text: Str) {
  tab.type(label, text)
  tab.press("tab")
}

pub fn slide(tab: BrowserTab, label: Str, value: Int) {
  tab.type(label, "{value}")
  tab.press("tab")
}

pub fn reading(tab: BrowserTab, label: Str) -> Text {
  tab.attribute(label, "aria-valuetext") else panic("that isn't a slider")
}

// An attribute of a drawing, to the nearest whole number.
pub fn number(tab: BrowserTab, selector: Str, name: Str) -> Int {
  value = tab.attribute(css(selector), name)?.to_float() else panic("that isn't a number")
  value.round().to_int_clamped()
}

// The number in a figure such as "−1,096 mm".
pub fn number_in(figure: Str) -> F64 {
  figure.cut(' ').0.replace("−", "-").replace(",", "").to_float() else panic("that isn't a figure")
}
