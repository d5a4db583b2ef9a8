import test_tabs { css, open_tab }
import ./steps { reading, slide }

with test_tabs

fn link_with(length: Int = 18_400, containers: Str) -> Text {
  frame = `{"length":LENGTH,"height":1150,"spacing":13000}`.replace("LENGTH", "{length}")
  value = `{"line":"docks","wagon":{"frame":` + frame + `,"containers":[` + containers + "]}}"
  "/?" + url.build_query([url.Param { name: "offer", value }])
}

fn box_at(station: Int, weight: Int = 9_000) -> Text {
  `{"kind":"box_20","station":` + "{station}" + `,"weight":` + "{weight}}"
}

test "the wagon and the line are still there after a reload" {
  tab = open_tab("/")
  tab.click("Greyfell Pass")
  tab.click("Take off B")
  slide(tab, "Deck height", 980)
  slide(tab, "Bogie spacing", 15_000)
  tab.click("Undo")
  before = tab.texts(css("aside strong, .summary dd, .section-strip li"))
  tab.reload()
  expect tab.texts(css("aside strong, .summary dd, .section-strip li")) == before
}

test "two tabs can try different wagons, and the last change is the one that's kept" {
  (first, second) = (open_tab("/"), open_tab("/"))
  slide(first, "Deck height", 980)
  slide(second, "Deck height", 1_200)
  expect reading(first, "Deck height") == "980 mm"
  first.reload()
  expect reading(first, "Deck height") == "1,200 mm"
}

test "the page works when nothing can be saved" {
  tab = open_tab("/")
  tab.set_storage_full(true)
  tab.click("Use best spacing")
  expect tab.is_visible("Cleared for the whole line")
}

test "a copied link opens the same offer for someone else, who can go on from it" {
  tab = open_tab("/")
  tab.click("Saltmarsh Docks")
  tab.click("Take off A")
  tab.click("Offer sheet")
  tab.click("Copy link")
  link = tab.copied() else panic("nothing was copied")
  customer = open_tab("/?{link.cut('?').1 else ""}", browser: "customer")
  expect customer.texts(css(".sheet")) == tab.texts(css(".sheet"))
  slide(customer, "Deck height", 980)
  customer.reload()
  expect reading(customer, "Deck height") == "980 mm"
}

test "Undo brings back the wagon that a link replaced" {
  tab = open_tab(link_with(containers: box_at(0)))
  expect reading(tab, "Deck length") == "18.4 m"
    and tab.is_visible("Lease offer for Saltmarsh Docks")
  tab.click("Undo")
  expect reading(tab, "Deck length") == "24.6 m"
}

test "a link that breaks a rule is refused" {
  links = [
    link_with(containers: "{box_at(0)},{box_at(2)}"),
    link_with(containers: box_at(1)),
    link_with(containers: box_at(6)),
    link_with(containers: box_at(0, weight: 90_000)),
    link_with(length: 18_399, containers: ""),
    link_with(length: 26_100, containers: ""),
    "/?offer=nonsense",
  ]
  for link in links {
    tab = open_tab(link)
    expect tab.is_visible("That link doesn't hold a wagon that can be built.")
    expect reading(tab, "Deck length") == "24.6 m"
    tab.close()
  }
}
