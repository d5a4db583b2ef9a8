import test_tabs { css, open_tab }
import ./fleet { Model }
import ./rules/examples { coil, spur, spur_table, theirs }
import ./rules/own_line { Entry, OwnLine }
import ./steps {
  chosen_line, first_wagon, fixed_link, fixed_link_holding, in_chromium, open_own_line,
  open_with_spur, own_link, own_link_holding, reading, readings, slide, table_of,
}
import ./written_proposals { box_at, broken, link_refused, sound, written }

with test_tabs

test "a copied link opens the same offer for someone else, who can go on from it" {
  tab = open_tab("/")
  tab.click("Saltmarsh Docks")
  tab.click("Take off A")
  tab.click("Offer sheet")
  tab.click("Copy link")
  link = tab.copied() else panic("nothing was copied")
  customer = open_tab("/?{link.cut('?').1 else ""}", browser: "customer")
  expect customer.texts(css(".sheet")) == tab.texts(css(".sheet"))
  slide(customer, "Deck height", 980)
  customer.reload()
  expect reading(customer, "Deck height") == "980 mm"
}

test "a link that's copied in mid-gesture holds the offer that's on the sheet" {
  tab = open_tab("/")
  tab.click("Offer sheet")
  box = tab.bounding_box("Deck height")
  tab.point_at("Deck height", box.width * 0.7, box.height / 2.0)
  tab.pointer_down()
  tab.point_at("Deck height", 0.0, box.height / 2.0)
  tab.fire_event("Copy link", "click")  // A click that took the focus would end the gesture.
  expect reading(tab, "Deck height") == "800 mm" and tab.is_disabled("Undo")
  link = tab.copied() else panic("nothing was copied")
  customer = open_tab("/?{link.cut('?').1 else ""}", browser: "customer")
  expect customer.texts(css(".sheet")) == tab.texts(css(".sheet"))
}

test "Undo brings back the wagon that a link replaced" {
  tab = open_tab(fixed_link_holding(written(containers: box_at(0))))
  expect reading(tab, "Deck length") == "18.4 m"
    and tab.is_visible("Lease offer for Saltmarsh Docks")
  tab.click("Undo")
  expect reading(tab, "Deck length") == "24.6 m"
}

test "a link that breaks a rule is refused" {
  set_time_limit(2m)
  for value in broken {
    tab = open_tab(fixed_link_holding(value))
    expect tab.is_visible(link_refused)
    expect readings(tab) == first_wagon and chosen_line(tab) == ["Alder Valley"]
    tab.close()
  }
}

test "a link that keeps the rules opens just as it's written" {
  for (value, expected) in sound {
    tab = open_tab(fixed_link_holding(value))
    expect not tab.is_visible(link_refused)
    expect readings(tab) == expected and chosen_line(tab) == ["Saltmarsh Docks"]
    tab.close()
  }
}

fn offer_on(own: OwnLine) -> Text { json.encode(OwnProposal { own, wagon: Model.pony.wagon() }) }

test "a link to the largest own line opens the same sheet, and sends none of it to the host" {
  set_time_limit(2m)
  widest = "🚂".repeat(40)
  own = each(coil, OwnLine {
    name: widest,
    entries: coil.entries.map(it => Entry { ..it, name: widest }),
  })

  tab = open_own_line(own, Model.long.wagon(), "Offer sheet")
  tab.click("Copy link")
  link = url.parse(tab.copied() else "") else panic("that isn't a link")
  expect link.path == "/" and link.query is none
  customer = open_tab("/#{link.fragment else ""}", browser: "customer")
  expect customer.texts(css(".sheet")) == tab.texts(css(".sheet"))
  expect customer.count(css(".entered tbody tr")) == 30
}

test "a link to a fixed line neither carries an own line nor replaces one" {
  tab = open_with_spur()
  tab.click("Greyfell Pass")
  tab.click("Offer sheet")
  tab.click("Copy link")
  link = tab.copied() else panic("nothing was copied")
  expect link.ends_with(fixed_link(:pass, Model.long.wagon()))
  tab.visit(fixed_link_holding(written()))
  expect table_of(tab) == spur_table
}

test "a link opens in a tab that already has the page" {
  tab = in_chromium(open_with_spur())
  tab.visit(own_link(theirs, Model.pony.wagon()))
  expect tab.is_visible("Lease offer for Their 100% #1 & more") and not tab.address().has('#')
}

fn offer_of_size(sections: Int) -> Text {
  one = offer_on(theirs)
  entry = (one.cut('[').1 else panic("there's a list")).cut(']').0
  one.replace(entry, List.filled(sections, entry).join(","))
}

expect json.try_decode<OwnProposal>(offer_of_size(30)) is not none

test "a link whose line breaks a limit is refused" {
  set_time_limit(2m)
  good = offer_on(spur)
  mistakes = [
    ("1750", "1399"), ("1750", "1750.5"), ("915", "99"), ("4200", "8001"), ("2100", "1499"),
    ("2700", "5001"), ("195", "139"), (`:100,`, `:59,`), (`"radius":100,`, ""),
    (`"turn":"left"`, `"turn":"straight"`), ("Gate", ""), ("Gate", " Gate"), ("Gate", `Ga\tte`),
    ("Own line", ""), ("1150", "1155"),
  ]

  values = mistakes.map(((from, to)) => good.replace(from, to))
    + [good.replace("Gate", "a".repeat(41)), offer_of_size(0), offer_of_size(31)]

  for link in values.map(it => own_link_holding(it))
      + [Text(own_link_holding(good)[..200]), "/#own=%"] {
    tab = open_tab(link)
    expect tab.is_visible("That link doesn't hold a line and a wagon that can be built.")
    expect readings(tab) == first_wagon and chosen_line(tab) == ["Alder Valley"]
    tab.close()
  }
}

test "a link that names the own line without carrying it is refused" {
  tab = open_tab(fixed_link_holding(written().replace("docks", "own")))
  expect tab.is_visible("That link doesn't hold the line that it's for.")
  expect readings(tab) == first_wagon and chosen_line(tab) == ["Alder Valley"]
}
