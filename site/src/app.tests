import test_tabs { css, open_tab, wait }

with test_tabs

const here = ".section-strip [aria-current=true] .name"

test "the page opens at the tightest spot, with a figure for each section" {
  tab = open_tab("/")
  expect tab.texts(css(here)) == ["Horseshoe Cut"]
  expect tab.texts(css(".top-view text")) == ["Middle −78 mm", "Ends 146 mm"]
  expect tab.texts(css(".section-strip .fails .name")) == ["Horseshoe Cut", "Corkscrew Tunnel"]
}

test "the wagon runs until it's paused, and starts over from the end of the line" {
  tab = open_tab("/")
  tab.set_frame_rate(5)
  tab.click("Go to Millbrook Halt")
  expect tab.texts(css(".milepost")) == ["km 0.058"]
  tab.click("Run the line")
  wait(8s)
  tab.click("Pause")
  paused_at = tab.texts(css(".milepost"))
  wait(8s)
  expect tab.texts(css(here)) == ["Heron Tunnel"] and tab.texts(css(".milepost")) == paused_at

  tab.type("Meters along the line", "960")
  tab.click("Run the line")
  wait(5s)
  expect tab.texts(css(".milepost")) == ["km 0.972"]
  tab.click("Run the line")
  expect tab.texts(css(here)) == ["Millbrook Halt"]
}

test "choosing a shorter line during a run stops at that line's tightest spot" {
  tab = open_tab("/")
  tab.click("Go to Highfell Depot")
  tab.click("Run the line")
  tab.click("Saltmarsh Docks")
  expect tab.texts(css(here)) == ["Granary Shed"] and tab.is_visible("Run the line")
}
