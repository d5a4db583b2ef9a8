import test_tabs { BrowserTab, css, open_tab }
import ./fleet { Model }
import ./lines { Line }
import ./rules/examples { mill_curve, spur }
import ./rules/own_line { OwnLine }
import ./steps {
  first_wagon, fixed_link_holding, in_chromium, open_own_line, open_screen, own_link_holding,
  reading, readings, slide,
}

with test_tabs

// The sheet's quote, and the room at the middle and the ends in its second section.
fn figures(tab: BrowserTab) -> List<Text> {
  tab.click("Offer sheet")
  tab.texts(css(".sheet .figure")) + tab.texts(css(".sheet tbody tr:nth-child(2) td"))[2..4]
}

test "Undo passes over a switch, and a reload keeps the units" {
  tab = open_screen(Model.standard.wagon(), "Offer sheet", line: :docks)
  slide(tab, "Bogie spacing", 12_000)
  tab.click("US")
  tab.click("Undo")
  expect reading(tab, "Bogie spacing") == "13.6 m" and tab.is_disabled("Undo")
  expect figures(tab) == ["77.8 tons", "4.6 in", "3.0 in"]
  tab.reload()
  expect figures(tab) == ["77.8 tons", "4.6 in", "3.0 in"]
  tab.click("Metric")
  expect figures(tab) == ["70.6 t", "118 mm", "77 mm"]
  tab.reload()
  expect figures(tab) == ["70.6 t", "118 mm", "77 mm"]
}

test "switching leaves what can be redone, and what's saved" {
  tab = open_screen(Model.standard.wagon(), "Offer sheet", line: :docks)
  slide(tab, "Bogie spacing", 12_000)
  tab.click("Undo")
  (saved, sheet) = (tab.stored(:local, "proposal"), tab.texts(css(".sheet")))
  for label in ["US", "Metric"] {
    tab.click(label)
    expect tab.is_disabled("Undo") and tab.stored(:local, "proposal") == saved
  }

  expect tab.texts(css(".sheet")) == sheet
  tab.click("Redo")
  expect reading(tab, "Bogie spacing") == "12.0 m"
}

test "each tab has its own units, and a new one starts in metric" {
  first = open_screen(Model.standard.wagon(), "Offer sheet", line: :docks)
  first.click("US")
  second = open_tab("/")
  expect figures(second)[0] == "70.6 t"
  for label in ["US", "Metric"] { second.click(label) }
  first.reload()
  expect figures(first)[0] == "77.8 tons" and figures(second)[0] == "70.6 t"
}

test "the switch works when nothing can be saved" {
  tab = open_screen(Model.standard.wagon(), "Offer sheet", line: :docks)
  tab.set_storage_full(true)
  tab.click("US")
  expect figures(tab)[0] == "77.8 tons" and tab.stored(:session, "sheet_units") is none
}

// These are written out, since links like them have been sent, and have to go on opening. One is to
// the Pony 40 on Alder Valley, and the other is to the Heavy 80 on a line of just Mill Curve.
const metric_link = "/?offer=%7B%22line%22%3A%22valley%22%2C%22wagon%22%3A%7B%22frame%22%3A%7B%22length%22%3A12800%2C%22height%22%3A1150%2C%22spacing%22%3A8600%2C%22bogie%22%3A%22two_axle%22%7D%2C%22containers%22%3A%5B%7B%22kind%22%3A%22tank_20%22%2C%22station%22%3A-2%2C%22weight%22%3A30000%7D%2C%7B%22kind%22%3A%22tank_20%22%2C%22station%22%3A2%2C%22weight%22%3A30000%7D%5D%7D%7D"
const metric_own_link = "/#own=eyJvd24iOnsibmFtZSI6Ik93biBsaW5lIiwiZW50cmllcyI6W3sibmFtZSI6Ik1pbGwgQ3VydmUiLCJ0dXJuIjoibGVmdCIsInJhZGl1cyI6MTAwLCJheGxlX3RlbnRocyI6MjEwLCJwcm9maWxlIjp7IndhbGxzIjp7ImxlZnQiOnsiZGlzdGFuY2UiOjE3NTAsImhlaWdodCI6MzAwMH0sInJpZ2h0Ijp7ImRpc3RhbmNlIjoxNjAwLCJoZWlnaHQiOjkxNX19fX1dfSwid2Fnb24iOnsiZnJhbWUiOnsibGVuZ3RoIjoyNDYwMCwiaGVpZ2h0IjoxMDAwLCJzcGFjaW5nIjoxODAwMCwiYm9naWUiOiJ0aHJlZV9heGxlIn0sImNvbnRhaW5lcnMiOlt7ImtpbmQiOiJib3hfMjAiLCJzdGF0aW9uIjotNiwid2VpZ2h0IjoxNzAwMH0seyJraW5kIjoiYm94XzIwIiwic3RhdGlvbiI6LTIsIndlaWdodCI6MTcwMDB9LHsia2luZCI6ImJveF8yMCIsInN0YXRpb24iOjIsIndlaWdodCI6MTcwMDB9LHsia2luZCI6ImJveF8yMCIsInN0YXRpb24iOjYsIndlaWdodCI6MTcwMDB9XX19"

fn open_sheet_of(line: Line) -> BrowserTab {
  if line != :own {
    return open_screen(Model.pony.wagon(), "Offer sheet", line: line)
  }

  open_own_line(OwnLine { ..spur, entries: [mill_curve] }, Model.heavy.wagon(), "Offer sheet")
}

// The link to a tab's offer, without its host.
fn copy_from(tab: BrowserTab) -> Text {
  tab.click("Copy link")
  link = tab.copied() else panic("nothing was copied")
  "/{link.cut_last('/').1 else panic("a link has a path")}"
}

fn quoted(tab: BrowserTab) -> Text { tab.texts(css(".sheet .figure")).join("") }

test "a link opens in the units that it was copied in, or in metric if it names none" {
  (line, figure) = each((Line.valley, "70.2 tons"), (Line.own, "101.8 tons"))
  tab = open_sheet_of(line)
  tab.click("US")
  customer = open_tab(copy_from(tab), browser: "customer")
  expect quoted(customer) == figure and customer.texts(css(".sheet")) == tab.texts(css(".sheet"))
  expect not customer.address().contains("units")
  customer.reload()
  customer.click("Offer sheet")
  expect quoted(customer) == figure
  customer.visit(metric_link)
  expect quoted(customer) == "63.7 t"
}

test "a metric link is written just like these, and names no units" {
  expect copy_from(open_sheet_of(:valley)) == metric_link
  expect copy_from(open_sheet_of(:own)) == metric_own_link
}

test "an own line's link sets the units of a tab that already has the page" {
  tab = in_chromium(open_sheet_of(:own))
  tab.click("US")
  link = copy_from(tab)
  expect link.starts_with("/#")
  tab.visit(metric_own_link)
  expect quoted(tab) == "92.4 t"
  tab.visit(link)
  expect quoted(tab) == "101.8 tons" and tab.is_disabled("Undo")
}

test "undoing a link leaves its units" {
  tab = open_tab("{metric_link}&units=us")
  tab.click("Undo")
  expect readings(tab) == first_wagon and quoted(tab) == "63.0 tons"
}

test "a link with unknown units opens in metric" {
  (link, figure) = each((metric_link, "63.7 t"), (metric_own_link, "92.4 t"))
  tab = open_sheet_of(:docks)
  tab.click("US")
  tab.visit("{link}&units=cubits")
  expect quoted(tab) == figure
}

test "a refused link leaves the units alone" {
  link = each(fixed_link_holding("nonsense"), own_link_holding("nonsense"))
  tab = open_sheet_of(:valley)
  tab.visit("{link}&units=us")
  tab.click("Offer sheet")
  expect quoted(tab) == "63.7 t"
  tab.click("US")
  tab.visit(link)
  tab.click("Offer sheet")
  expect quoted(tab) == "70.2 tons"
}
