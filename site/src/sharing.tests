import random
import test_tabs { BrowserTab, css, open_blank_tab, open_tab }
import ./fleet { Model }
import ./format
import ./lines { Line }
import ./rules/examples { coil, gate, mill_curve, spur, spur_table }
import ./rules/line_table
import ./rules/own_line { Entry, OwnLine }
import ./rules/wagon { Wagon }
import ./steps {
  chosen_line, fill, fixed_link, fixed_link_holding, in_chromium, open_own_line, open_screen,
  open_with_spur, own_link, own_link_holding, reading, slide, table_of,
}

with test_tabs

fn written(
  length: Int = 18_400,
  height: Int = 1_150,
  spacing: Int = 13_000,
  containers: Str = "",
) -> Text {
  frame = "\{\"length\":{length},\"height\":{height},\"spacing\":{spacing}}"
  `{"line":"docks","wagon":{"frame":` + frame + `,"containers":[` + containers + "]}}"
}

fn open_saved(value: Str) -> BrowserTab {
  tab = open_blank_tab()
  tab.store(:local, "proposal", value)
  tab.visit("/")
  tab
}

fn box_at(station: Int, weight: Int = 9_000) -> Text {
  `{"kind":"box_20","station":` + "{station}" + `,"weight":` + "{weight}}"
}

test "the wagon and the line are still there after a reload" {
  tab = open_tab("/")
  tab.click("Greyfell Pass")
  tab.click("Take off B")
  slide(tab, "Deck height", 980)
  slide(tab, "Bogie spacing", 15_000)
  tab.click("Undo")
  before = tab.texts(css("aside strong, .summary dd, .section-strip li"))
  tab.reload()
  expect tab.texts(css("aside strong, .summary dd, .section-strip li")) == before
  expect open_tab("/").texts(css("aside strong, .summary dd, .section-strip li")) == before
}

test "a new tab opens on the line that was last chosen" {
  open_tab("/").click("Greyfell Pass")
  expect chosen_line(open_tab("/")) == ["Greyfell Pass"]
}

test "two tabs can try different wagons, and the last change is the one that's kept" {
  (first, second) = (open_tab("/"), open_tab("/"))
  slide(first, "Deck height", 980)
  slide(second, "Deck height", 1_200)
  expect reading(first, "Deck height") == "980 mm"
  expect reading(open_tab("/"), "Deck height") == "1,200 mm"
}

test "the page works when nothing can be saved" {
  tab = open_tab("/")
  tab.set_storage_full(true)
  tab.click("Use best spacing")
  expect tab.is_visible("Cleared for the whole line")
}

test "a copied link opens the same offer for someone else, who can go on from it" {
  tab = open_tab("/")
  tab.click("Saltmarsh Docks")
  tab.click("Take off A")
  tab.click("Offer sheet")
  tab.click("Copy link")
  link = tab.copied() else panic("nothing was copied")
  customer = open_tab("/?{link.cut('?').1 else ""}", browser: "customer")
  expect customer.texts(css(".sheet")) == tab.texts(css(".sheet"))
  slide(customer, "Deck height", 980)
  customer.reload()
  expect reading(customer, "Deck height") == "980 mm"
}

test "a link that's copied in mid-gesture holds the offer that's on the sheet" {
  tab = open_tab("/")
  tab.click("Offer sheet")
  box = tab.bounding_box("Deck height")
  tab.point_at("Deck height", box.width * 0.7, box.height / 2.0)
  tab.pointer_down()
  tab.point_at("Deck height", 0.0, box.height / 2.0)
  tab.fire_event("Copy link", "click")  // A click that took the focus would end the gesture.
  expect reading(tab, "Deck height") == "800 mm" and tab.is_disabled("Undo")
  link = tab.copied() else panic("nothing was copied")
  customer = open_tab("/?{link.cut('?').1 else ""}", browser: "customer")
  expect customer.texts(css(".sheet")) == tab.texts(css(".sheet"))
}

test "Undo brings back the wagon that a link replaced" {
  tab = open_tab(fixed_link_holding(written(containers: box_at(0))))
  expect reading(tab, "Deck length") == "18.4 m"
    and tab.is_visible("Lease offer for Saltmarsh Docks")
  tab.click("Undo")
  expect reading(tab, "Deck length") == "24.6 m"
}

test "reading someone's offer leaves your own wagon saved" {
  mine = open_tab("/")
  slide(mine, "Deck height", 980)
  mine.close()
  open_tab(fixed_link_holding(written())).close()
  expect reading(open_tab("/"), "Deck height") == "980 mm"
}

test "a tab that changes nothing doesn't save its older wagon over a newer one" {
  (older, newer) = (open_tab("/"), open_tab("/"))
  slide(newer, "Deck height", 980)
  newer.close()
  older.press("ctrl+z")
  expect reading(open_tab("/"), "Deck height") == "980 mm"
}

test "a reload keeps a tab's own wagon, though another tab has changed since" {
  (first, second) = (open_tab("/"), open_tab("/"))
  slide(first, "Deck height", 980)
  slide(second, "Deck height", 1_200)
  first.reload()
  expect reading(first, "Deck height") == "980 mm"
}

// Each of these breaks one rule, and no other.
const broken: List<Text> = [
  written(containers: "{box_at(0)},{box_at(2)}"),
  written(containers: "{box_at(0)},{box_at(4)},{box_at(0)}"),
  written(containers: box_at(1)),
  written(containers: box_at(6)),
  written(containers: box_at(-6)),
  written(containers: box_at(0, weight: 90_000)),
  written(containers: box_at(0, weight: 2_100)),
  written(containers: box_at(0, weight: 9_050)),
  written(containers: "{box_at(0)},{box_at(4, weight: 9_050)}"),
  written(length: 18_399),
  written(length: 18_450),
  written(length: 26_100, spacing: 14_000),
  written(length: 12_400, spacing: 8_000),
  written(height: 1_155),
  written(height: 790),
  written(height: 1_310),
  written(spacing: 13_050),
  written(spacing: 9_100),
  written(spacing: 14_700),
  written().replace("docks", "moon"),
  "nonsense",
]

// These are at the limits, or on the finest steps.
const sound: List<(Text, Text)> = [
  (written(length: 12_500, height: 800, spacing: 6_300), "12.5 m, 800 mm, 6.3 m"),
  (written(length: 26_000, height: 1_300, spacing: 22_200), "26.0 m, 1,300 mm, 22.2 m"),
  (
    written(
      length: 18_500,
      height: 1_010,
      spacing: 13_100,
      containers: "{box_at(-4, weight: 2_200)},{box_at(0, weight: 9_100)},{box_at(4, weight: 30_400)}",
    ),
    "18.5 m, 1,010 mm, 13.1 m, 2.2 t, 9.1 t, 30.4 t",
  ),
]

const first_wagon = "24.6 m, 1,150 mm, 20.4 m, 26.0 t, 26.0 t"
const refusal = "That link doesn't hold a wagon that can be built."
const apology = "The wagon that was saved in this browser can't be read, so it isn't shown."

fn readings(tab: BrowserTab) -> Text { tab.texts(css("aside .slider strong")).join(", ") }

test "a link that breaks a rule is refused" {
  set_time_limit(2m)
  for value in broken {
    tab = open_tab(fixed_link_holding(value))
    expect tab.is_visible(refusal)
    expect readings(tab) == first_wagon and chosen_line(tab) == ["Alder Valley"]
    tab.close()
  }
}

test "a link that keeps the rules opens just as it's written" {
  for (value, expected) in sound {
    tab = open_tab(fixed_link_holding(value))
    expect not tab.is_visible(refusal)
    expect readings(tab) == expected and chosen_line(tab) == ["Saltmarsh Docks"]
    tab.close()
  }
}

test "a refused link leaves the saved wagon alone" {
  (value, expected) = sound[2]
  tab = open_saved(value)
  tab.visit(fixed_link_holding(written(height: 1_155)))
  expect tab.is_visible(refusal) and readings(tab) == expected
  tab.reload()
  expect not tab.is_visible(refusal) and readings(tab) == expected
  expect readings(open_tab("/")) == expected
}

test "a saved wagon that breaks a rule isn't used, and the page says so" {
  set_time_limit(2m)
  for value in broken {
    tab = open_saved(value)
    expect tab.is_visible(apology)
    expect readings(tab) == first_wagon and chosen_line(tab) == ["Alder Valley"]
    tab.close()
  }
}

test "a saved wagon that keeps the rules opens just as it's written" {
  for (value, expected) in sound {
    tab = open_saved(value)
    expect not tab.is_visible(apology)
    expect readings(tab) == expected and chosen_line(tab) == ["Saltmarsh Docks"]
    tab.close()
  }
}

test "a first visit has no saved wagon to apologize for" {
  expect not open_tab("/").is_visible(apology)
}

test "a change is saved over a wagon that couldn't be used" {
  tab = open_saved(written(containers: box_at(1)))
  slide(tab, "Deck height", 980)
  for it in [tab, open_tab("/")] {
    it.reload()
    expect readings(it) == "24.6 m, 980 mm, 20.4 m, 26.0 t, 26.0 t" and not it.is_visible(apology)
  }
}

type Step =
  | open
  | follow_link
  | reload
  | set_height
  | choose_line
  | choose_same_bogies
  | undo
  | redo

fn readings_of(wagon: Wagon) -> Text {
  frame = wagon.frame
  sizes = [
    format.meters(frame.length),
    format.millimeters(frame.height),
    format.meters(frame.spacing),
  ]
  (sizes.list() + wagon.containers.map(it => format.load(it.weight))).join(", ")
}

// Three tabs take turns at random. `kept` is the wagon that a new tab should open with.
test "each tab keeps its own wagon, and only changing a wagon replaces the saved one" {
  set_time_limit(2m)
  var dice = random.new(u64(each(0..3)))
  var tabs = List.filled_by(3, _ => open_tab("/")), kept = Text(first_wagon)
  for turn in 0..32 {
    (which, step) = (dice.below(tabs.size), Step.all[dice.below(Step.all.size)])
    tab = tabs[which]
    (shown, line) = (readings(tab), chosen_line(tab))
    match step {
      :open => {
        tab.close()
        tabs[which] = open_tab("/")
        expect readings(tabs[which]) == kept
      }
      :follow_link => tab.visit(fixed_link_holding(written(length: 18_000 + turn * 100)))
      :reload => {
        tab.reload()
        expect (readings(tab), chosen_line(tab)) == (shown, line)
      }
      :set_height => slide(tab, "Deck height", 800 + turn * 10)
      :choose_line => tab.click(Line.all[dice.below(Line.all.size)].route().name)
      :choose_same_bogies => tab.click("Two axles")
      :undo => tab.press("ctrl+z")
      :redo => tab.press("ctrl+shift+z")
    }

    if step is :set_height | :undo | :redo and readings(tab) != shown { kept = readings(tab) }
    if tabs[which].stored(:local, "proposal") is some(saved) {
      expect readings_of(json.decode<Proposal>(saved).wagon) == kept
    }
  }

  expect readings(open_tab("/")) == kept
}

fn offer_on(own: OwnLine) -> Text { json.encode(OwnProposal { own, wagon: Model.pony.wagon() }) }

const theirs = OwnLine { name: "Their 100% #1 & more", entries: [Entry { ..gate, name: "Wicket" }] }
const their_link = own_link(theirs, Model.pony.wagon())
const their_table = line_table.write(theirs.entries)

test "a link to the largest own line opens the same sheet, and sends none of it to the host" {
  set_time_limit(2m)
  widest = "🚂".repeat(40)
  own = each(coil, OwnLine {
    name: widest,
    entries: coil.entries.map(it => Entry { ..it, name: widest }),
  })

  tab = open_own_line(own, Model.long.wagon(), "Offer sheet")
  tab.click("Copy link")
  link = url.parse(tab.copied() else "") else panic("that isn't a link")
  expect link.path == "/" and link.query is none
  customer = open_tab("/#{link.fragment else ""}", browser: "customer")
  expect customer.texts(css(".sheet")) == tab.texts(css(".sheet"))
  expect customer.count(css(".entered tbody tr")) == 30
}

test "a link to a fixed line neither carries an own line nor replaces one" {
  tab = open_with_spur()
  tab.click("Greyfell Pass")
  tab.click("Offer sheet")
  tab.click("Copy link")
  link = tab.copied() else panic("nothing was copied")
  expect link.ends_with(fixed_link(:pass, Model.long.wagon()))
  tab.visit(fixed_link_holding(written()))
  expect table_of(tab) == spur_table
}

test "a tab keeps the sender's line, and a new tab still has your own" {
  open_with_spur().close()
  tab = open_tab(their_link)
  expect tab.is_visible("Lease offer for Their 100% #1 & more")
  slide(tab, "Deck height", 980)
  tab.reload()
  expect table_of(tab) == their_table and reading(tab, "Deck height") == "980 mm"
  expect table_of(open_tab("/")) == spur_table
}

test "a link opens in a tab that already has the page" {
  tab = in_chromium(open_with_spur())
  tab.visit(their_link)
  expect tab.is_visible("Lease offer for Their 100% #1 & more") and not tab.address().has('#')
}

test "undoing and redoing a link leaves the line that was last edited" {
  open_with_spur().close()
  tab = open_tab(their_link)
  tab.click("Undo")
  expect table_of(tab) == spur_table and readings(tab) == first_wagon and tab.is_disabled("Undo")
  tab.click("Redo")
  expect table_of(tab) == their_table and table_of(open_tab("/")) == spur_table
}

test "editing the sender's line saves it, and undoing past the link saves your own again" {
  open_with_spur().close()
  tab = open_tab(their_link)
  tab.click("Edit line")
  fill(tab, "Name of section 1", "Postern")
  expect table_of(open_tab("/")) == their_table.replace("Wicket", "Postern")
  for _ in 0..2 { tab.click("Undo") }
  expect table_of(open_tab("/")) == spur_table
}

fn offer_of_size(sections: Int) -> Text {
  one = offer_on(theirs)
  entry = (one.cut('[').1 else panic("there's a list")).cut(']').0
  one.replace(entry, List.filled(sections, entry).join(","))
}

expect json.try_decode<OwnProposal>(offer_of_size(30)) is not none

test "a link whose line breaks a limit is refused" {
  set_time_limit(2m)
  good = offer_on(spur)
  mistakes = [
    ("1750", "1399"), ("1750", "1750.5"), ("915", "99"), ("4200", "8001"), ("2100", "1499"),
    ("2700", "5001"), ("195", "139"), (`:100,`, `:59,`), (`"radius":100,`, ""),
    (`"turn":"left"`, `"turn":"straight"`), ("Gate", ""), ("Gate", " Gate"), ("Gate", `Ga\tte`),
    ("Own line", ""), ("1150", "1155"),
  ]

  values = mistakes.map(((from, to)) => good.replace(from, to))
    + [good.replace("Gate", "a".repeat(41)), offer_of_size(0), offer_of_size(31)]

  for link in values.map(it => own_link_holding(it))
      + [Text(own_link_holding(good)[..200]), "/#own=%"] {
    tab = open_tab(link)
    expect tab.is_visible("That link doesn't hold a line and a wagon that can be built.")
    expect readings(tab) == first_wagon and chosen_line(tab) == ["Alder Valley"]
    tab.close()
  }
}

test "a link that names the own line without carrying it is refused" {
  tab = open_tab(fixed_link_holding(written().replace("docks", "own")))
  expect tab.is_visible("That link doesn't hold the line that it's for.")
  expect readings(tab) == first_wagon and chosen_line(tab) == ["Alder Valley"]
}

// These were copied before links had units. One is to the Pony 40 on Alder Valley, and the other is
// to the Heavy 80 on a line of just Mill Curve.
const older_link = "/?offer=%7B%22line%22%3A%22valley%22%2C%22wagon%22%3A%7B%22frame%22%3A%7B%22length%22%3A12800%2C%22height%22%3A1150%2C%22spacing%22%3A8600%2C%22bogie%22%3A%22two_axle%22%7D%2C%22containers%22%3A%5B%7B%22kind%22%3A%22tank_20%22%2C%22station%22%3A-2%2C%22weight%22%3A30000%7D%2C%7B%22kind%22%3A%22tank_20%22%2C%22station%22%3A2%2C%22weight%22%3A30000%7D%5D%7D%7D"
const older_own_link = "/#own=eyJvd24iOnsibmFtZSI6Ik93biBsaW5lIiwiZW50cmllcyI6W3sibmFtZSI6Ik1pbGwgQ3VydmUiLCJ0dXJuIjoibGVmdCIsInJhZGl1cyI6MTAwLCJheGxlX3RlbnRocyI6MjEwLCJwcm9maWxlIjp7IndhbGxzIjp7ImxlZnQiOnsiZGlzdGFuY2UiOjE3NTAsImhlaWdodCI6MzAwMH0sInJpZ2h0Ijp7ImRpc3RhbmNlIjoxNjAwLCJoZWlnaHQiOjkxNX19fX1dfSwid2Fnb24iOnsiZnJhbWUiOnsibGVuZ3RoIjoyNDYwMCwiaGVpZ2h0IjoxMDAwLCJzcGFjaW5nIjoxODAwMCwiYm9naWUiOiJ0aHJlZV9heGxlIn0sImNvbnRhaW5lcnMiOlt7ImtpbmQiOiJib3hfMjAiLCJzdGF0aW9uIjotNiwid2VpZ2h0IjoxNzAwMH0seyJraW5kIjoiYm94XzIwIiwic3RhdGlvbiI6LTIsIndlaWdodCI6MTcwMDB9LHsia2luZCI6ImJveF8yMCIsInN0YXRpb24iOjIsIndlaWdodCI6MTcwMDB9LHsia2luZCI6ImJveF8yMCIsInN0YXRpb24iOjYsIndlaWdodCI6MTcwMDB9XX19"

fn open_sheet_of(line: Line) -> BrowserTab {
  if line != :own {
    return open_screen(Model.pony.wagon(), "Offer sheet", line: line)
  }

  open_own_line(OwnLine { ..spur, entries: [mill_curve] }, Model.heavy.wagon(), "Offer sheet")
}

// The link to a tab's offer, without its host.
fn copy_from(tab: BrowserTab) -> Text {
  tab.click("Copy link")
  link = tab.copied() else panic("nothing was copied")
  "/{link.cut_last('/').1 else panic("a link has a path")}"
}

fn quoted(tab: BrowserTab) -> Text { tab.texts(css(".sheet .figure")).join("") }

test "a link opens in the units that it was copied in, and an older one in metric" {
  (line, figure) = each((Line.valley, "70.2 tons"), (Line.own, "101.8 tons"))
  tab = open_sheet_of(line)
  tab.click("US")
  customer = open_tab(copy_from(tab), browser: "customer")
  expect quoted(customer) == figure and customer.texts(css(".sheet")) == tab.texts(css(".sheet"))
  expect not customer.address().contains("units")
  customer.reload()
  customer.click("Offer sheet")
  expect quoted(customer) == figure
  customer.visit(older_link)
  expect quoted(customer) == "63.7 t"
}

test "a metric link is written as it was before there were units" {
  expect copy_from(open_sheet_of(:valley)) == older_link
  expect copy_from(open_sheet_of(:own)) == older_own_link
}

test "an own line's link sets the units of a tab that already has the page" {
  tab = in_chromium(open_sheet_of(:own))
  tab.click("US")
  link = copy_from(tab)
  expect link.starts_with("/#")
  tab.visit(older_own_link)
  expect quoted(tab) == "92.4 t"
  tab.visit(link)
  expect quoted(tab) == "101.8 tons" and tab.is_disabled("Undo")
}

test "undoing a link leaves its units" {
  tab = open_tab("{older_link}&units=us")
  tab.click("Undo")
  expect readings(tab) == first_wagon and quoted(tab) == "63.0 tons"
}

test "a link with unknown units opens in metric" {
  (link, figure) = each((older_link, "63.7 t"), (older_own_link, "92.4 t"))
  tab = open_sheet_of(:docks)
  tab.click("US")
  tab.visit("{link}&units=cubits")
  expect quoted(tab) == figure
}

test "a refused link leaves the units alone" {
  link = each(fixed_link_holding("nonsense"), own_link_holding("nonsense"))
  tab = open_sheet_of(:valley)
  tab.visit("{link}&units=us")
  tab.click("Offer sheet")
  expect quoted(tab) == "63.7 t"
  tab.click("US")
  tab.visit(link)
  tab.click("Offer sheet")
  expect quoted(tab) == "70.2 tons"
}
