import test_tabs { css, open_tab }
import ./rules/examples { tabbed }
import ./steps { paste_rows }

with test_tabs

test "every screen fits a phone" {
  tab = open_tab("/")
  tab.resize(360, 740)
  for item in Screen.all {
    tab.click(item.label)
    expect not tab.overflows_horizontally(css("html"))
  }
}

test "nothing that can be clicked or typed breaks the page" {
  set_time_limit(2m)
  tab = open_tab("/")
  tab.set_frame_rate(2)
  tab.run_random_steps(60)
}

test "in a narrow window, a control that's reached by Shift+Tab isn't under the pinned drawing" {
  tab = open_tab("/")
  tab.resize(500, 800)
  tab.focus("Take off B")
  for _ in 0..7 { tab.press("shift+tab") }
  expect tab.is_focused("Bogie spacing")
  expect not tab.bounding_box("Bogie spacing").overlaps(tab.bounding_box(css(".stage")))
}

// These are the widest window that pins the drawing, a phone, and one that pins just the verdict.
test "none of the wagon's controls is under what's pinned when the keyboard reaches it" {
  set_time_limit(2m)
  (width, height) = each((560, 700), (360, 740), (800, 450))
  tab = open_tab("/")
  tab.resize(width, height)

  // Four faults take two lines of the signpost, which makes the drawing's panel taller.
  tab.click("Greyfell Pass")
  tab.type("Weight of A", "32500")
  tab.click("Go to Raven Tunnel")
  expect tab.count(css(".signpost .fault")) == 4

  expect_controls_in_sight(tab)
}

test "nor is one under an own line's deeper drawing, with the longest name" {
  set_time_limit(2m)
  (width, height) = each((560, 700), (360, 740))
  tab = open_tab("/")
  tab.resize(width, height)
  paste_rows(tab, tabbed([
    "{"Ш".repeat(40)}|left|60|14|1400|8000|1400|8000|3000",
    "Wide|straight||25|5000|100|5000|100",
  ]))
  tab.click("Trial run")
  expect tab.count(css(".signpost .fault")) == 4
  expect_controls_in_sight(tab)
}

fn expect_controls_in_sight(tab: test_tabs.BrowserTab) {
  tab.focus("Take off B")
  while not tab.is_focused("Undo") {
    focused = tab.bounding_box(css(":focus"))
    expect not tab.bounding_boxes(css(".summary, .stage")).any(it => it.overlaps(focused))
    tab.press("shift+tab")
  }
}
