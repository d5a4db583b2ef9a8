import test_tabs { css, open_tab }
import ../steps { reading }

with test_tabs

// The trestle takes 16 t an axle, so a payload is 64 t or 96 t less the wagon's own weight.
test "the fleet is judged against the chosen line" {
  tab = open_tab("/")
  tab.click("Fleet")
  expect tab.is_visible("5 of 6 wagons in stock can run all of Alder Valley")
  expect tab.count(css(".ticks .fails")) == 2
  expect tab.attribute(css(".ticks :nth-child(5).fails"), "data-tip") == "Horseshoe Cut"
  tab.click("Greyfell Pass")
  expect tab.is_visible("3 of 6 wagons in stock can run all of Greyfell Pass")
  expect tab.texts(css(".outcome .fails"))
    == ["2 of 7 sections excluded", "2 of 7 sections excluded", "6 of 7 sections excluded"]
  expect tab.texts(css(".outcome span"))
    == ["47.7", "46.9", "44.6", "71.6", "41.2", "68.4"].map(it => "Payload {it} t")
}

test "trying a wagon takes it to its own tightest spot, and can be undone" {
  tab = open_tab("/")
  tab.click("Fleet")
  tab.click("Try Standard 60")
  expect reading(tab, "Deck length") == "18.4 m"
    and tab.texts(css(".summary dd")) == ["60.6 t", "57.0 t"]
  expect tab.texts(css(".section-card h2")) == ["1. Millbrook Halt"]
  tab.click("Undo")
  expect reading(tab, "Deck length") == "24.6 m"
}
