// Steps and notes that several files' tests of the offer sheet use.
import test_tabs { BrowserTab, css, open_tab }

pub fn open_sheet() -> BrowserTab {
  tab = open_tab("/")
  tab.click("Offer sheet")
  tab
}

pub fn row(tab: BrowserTab, name: Str) -> Text {
  cells = tab.texts(css(".sheet tbody td"))
  start = cells.find(name) else panic("there's no such row")
  cells[start..start + 8].join(" | ")
}

// The sheet's quote, and its sentence about what's on board.
pub fn quote_and_spare(tab: BrowserTab) -> List<Text> {
  tab.texts(css(".payload .figure, .payload p:last-of-type"))
}

// The sheet's sentence about what sets the quote.
pub fn cause(tab: BrowserTab) -> Text { tab.texts(css(".payload p"))[1] }

pub fn ranges(tab: BrowserTab) -> List<Text> { tab.texts(css(".ranges li")) }

pub const range_terms = "These hold for one container at a time, while the others stay as shown. They cover axle loads and balance, and not clearances."

pub const tons_note = "Tons are short tons of 2,000 lb. Loads are rounded up and limits down, so a load that's just at its limit can read a tenth over it, and figures may not add up exactly."
