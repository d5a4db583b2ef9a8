import test_tabs { css, open_tab }
import ./rules/container { Container }
import ./rules/examples { carrying }
import ./rules/frame { Frame }
import ./steps { in_chromium, number, open_screen, reading, slide }

with test_tabs

test "narrowing the bogies clears the middle, until the ends swing out too far" {
  tab = open_tab("/")
  expect tab.texts(css(".headline")) == ["2 of 8 sections excluded"]
  slide(tab, "Bogie spacing", 17_800)
  expect tab.texts(css(".headline")) == ["Cleared for the whole line"]
  expect tab.texts(css(".top-view text")) == ["Middle 35 mm", "Ends 34 mm"]
  slide(tab, "Bogie spacing", 16_000)
  expect tab.texts(css(".section-strip .fails .name")) == ["Horseshoe Cut"]
  expect tab.texts(css(".end-view.fails figcaption span")) == ["At the ends"]
}

// The wagon weighs 22.73 t on four axles and 27.53 t on six, and the viaduct takes 20 t an axle.
test "the quote follows the wheels and the axles" {
  tab = open_tab("/")
  expect tab.texts(css(".summary dd")) == ["57.2 t", "52.0 t"]
  slide(tab, "Deck height", 900)
  expect tab.texts(css(".wheels")) == ["Room for 730 mm wheels, rated 16.0 t an axle."]
  expect tab.texts(css(".summary dd")) == ["41.2 t", "52.0 t"]
  expect tab.texts(css(".headline")) == ["8 of 8 sections excluded"]
  expect tab.count(css(".summary dd.fails")) == 1
  tab.click("Three axles")
  expect tab.texts(css(".summary dd")) == ["68.4 t", "52.0 t"]
  expect tab.count(css(".summary dd.fails")) == 0
}

test "a container that comes off a shorter deck is reported, and Undo puts it back" {
  tab = open_tab("/")
  expect tab.is_disabled("Undo")
  slide(tab, "Deck length", 18_000)
  expect tab.is_visible("1 container came off the shorter deck. Undo reverses that.")
  expect reading(tab, "Bogie spacing") == "14.2 m" and tab.texts(css(".summary dd"))[1] == "26.0 t"
  tab.click("Undo")
  expect reading(tab, "Bogie spacing") == "20.4 m" and tab.texts(css(".summary dd"))[1] == "52.0 t"
  expect tab.is_disabled("Undo")
  tab.press("ctrl+shift+z")
  expect reading(tab, "Deck length") == "18.0 m"
  tab.press("ctrl+z")
  expect reading(tab, "Deck length") == "24.6 m"
}

test "dragging the length down and up again loses nothing, and is one step to undo" {
  tab = open_tab("/")
  slider = css("input[aria-label='Deck length']")
  box = tab.bounding_box(slider)
  tab.point_at(slider, box.width * 0.88, box.height / 2.0)
  tab.pointer_down()
  tab.point_at(slider, 0.0, box.height / 2.0)
  expect tab.texts(css(".summary dd"))[1] == "26.0 t"
  tab.point_at(slider, box.width, box.height / 2.0)
  tab.pointer_up()
  expect reading(tab, "Deck length") == "26.0 m" and reading(tab, "Bogie spacing") == "20.4 m"
  expect tab.texts(css(".summary dd"))[1] == "52.0 t"
  tab.click("Undo")
  expect reading(tab, "Deck length") == "24.6 m" and tab.is_disabled("Undo")
}

test "choosing what's already chosen isn't a step to undo" {
  tab = open_tab("/")
  tab.click("Two axles")
  expect tab.is_disabled("Undo")
}

test "the advice names just the spacings that clear the line, and the best one can be used" {
  tab = open_tab("/")
  expect tab.texts(css(".advice p")) == ["The line is clear from 17.0 m to 18.6 m."]
  for (spacing, is_clear) in [(16_900, false), (17_000, true), (18_600, true), (18_700, false)] {
    slide(tab, "Bogie spacing", spacing)
    expect tab.is_visible("Cleared for the whole line") == is_clear
  }

  tab.click("Use best spacing")
  expect reading(tab, "Bogie spacing") == "17.8 m" and tab.is_disabled("Use best spacing")
  tab.click("Saltmarsh Docks")
  expect tab.texts(css(".advice p")) == ["No spacing clears the whole line."]
  expect tab.count(css(".spacing-chart .window")) == 0
}

// The wider the bogies, the less of an off-center box is on the nearer one.
test "the best spacing gives up no payload for room that isn't needed" {
  off_center = carrying([Container { kind: :box_20, station: 4, weight: 20_000 }], Frame {
    length: 18_400,
    height: 1_150,
    spacing: 13_600,
  })

  tab = open_screen(off_center, "Trial run")
  expect tab.texts(css(".headline, .summary dd"))
    == ["Cleared for the whole line", "24.0 t", "20.0 t"]
  tab.click("Use best spacing")
  expect tab.texts(css(".headline, .summary dd"))
    == ["Cleared for the whole line", "28.3 t", "20.0 t"]
  expect reading(tab, "Bogie spacing") == "14.6 m"
}

// The slider runs from 12.3 m to 20.8 m, over a chart that's 274 wide.
test "the chart's cursor is at the spacing, and its lines cross" {
  tab = open_tab("/")
  slide(tab, "Bogie spacing", 20_800)
  expect tab.attribute(css(".spacing-chart .cursor"), "d") == "M274 -6V84"

  // The window is from 17.0 m to 18.6 m, with one more unit at each side.
  expect (number(tab, ".window", "x"), number(tab, ".window", "width")) == (151, 54)
  (middle, ends) = (heights(tab, ".spacing-chart .middle"), heights(tab, ".spacing-chart .ends"))
  expect middle.size == 86 and middle[0] < ends[0] and middle[85] > ends[85]
}

fn heights(tab: test_tabs.BrowserTab, selector: Str) -> List<F64> {
  path = tab.attribute(css(selector), "d") else panic("that isn't a path")
  path.split('L').list().filter_map(point => point.cut(' ').1?.to_float())
}

test "containers are added until the deck is full, and can be weighed and taken off" {
  tab = open_tab("/")
  expect tab.is_disabled("Add 20 ft box")
    and tab.is_visible("The deck is full. Take one off to add another.")
  tab.click("Take off A")
  expect not tab.is_visible("The deck is full. Take one off to add another.")
  tab.click("Add 20 ft tank")
  expect tab.is_disabled("Add 30 ft bulk")
  tab.click("Add 20 ft box")
  slide(tab, "Weight of B", 12_300)
  expect tab.texts(css(".container-row .slider > span > *"))
    == ["40 ft high cube", "26.0 t", "20 ft tank", "12.3 t", "20 ft box", "20.0 t"]
  expect tab.texts(css(".summary dd"))[1] == "58.3 t"
}

// With one box 6.136 m from the middle, its bogie takes 1/2 + 6.136/20.4 of the load. The viaduct
// leaves that bogie 40 - 11.365 t, so the quote is 35.758 t.
test "a load that's off center lowers the quote, and moving it to the middle restores that" {
  tab = open_tab("/")
  tab.click("Take off A")
  expect tab.texts(css(".summary dd")) == ["35.7 t", "26.0 t"] and tab.is_disabled("Move A forward")
  tab.click("Move A rearward")
  tab.click("Move A rearward")
  expect tab.texts(css(".summary dd")) == ["57.2 t", "26.0 t"]
}

test "an empty deck passes a tunnel that its containers didn't" {
  tab = open_tab("/")
  tab.click("Take off B")
  tab.click("Take off A")
  expect tab.has_text(css("aside"), "The deck is empty")
  expect tab.texts(css(".section-strip .fails .name")) == ["Horseshoe Cut"]
  expect tab.texts(css(".summary dd")) == ["57.2 t", "0.0 t"]
}

// That every change can be saved is proved for values in these steps.
test "each slider moves in the steps that can be saved, between the rules' limits" {
  tab = open_tab("/")
  ranges = ["Deck length", "Deck height", "Bogie spacing", "Weight of A"].map(label => {
    ["min", "max", "step"].map(name => tab.attribute(label, name) else "").join(" ")
  })

  expect ranges == ["12500 26000 100", "800 1300 10", "12300 20800 100", "3900 32500 100"]
}

test "the verdict and the quote follow a slider that hasn't been let go" {
  tab = open_tab("/")
  slider = css("input[aria-label='Deck height']")
  box = tab.bounding_box(slider)
  tab.point_at(slider, box.width * 0.7, box.height / 2.0)
  tab.pointer_down()
  tab.point_at(slider, 0.0, box.height / 2.0)
  expect reading(tab, "Deck height") == "800 mm" and tab.is_disabled("Undo")
  expect tab.texts(css(".headline")) == ["8 of 8 sections excluded"]
  expect tab.texts(css(".summary dd")) == ["41.2 t", "52.0 t"]
}

// A browser clamps a slider's value to its limits, so those have to change first.
test "a slider whose limits change still shows its value" {
  tab = in_chromium(open_tab("/"))
  slide(tab, "Deck length", 13_000)
  expect tab.value("Bogie spacing") == "9200"
  tab.click("Undo")
  expect tab.value("Bogie spacing") == "20400"
  tab.click("Fleet")
  tab.click("Try Bulk 60")
  expect tab.value("Weight of A") == "34000"
}

test "a slider whose touch is canceled goes back to the wagon that's saved" {
  tab = open_tab("/")
  box = tab.bounding_box("Deck height")
  tab.finger_down("Deck height", box.width * 0.7, box.height / 2.0)
  tab.finger_move("Deck height", box.width * 0.5, box.height / 2.0)
  tab.finger_move("Deck height", 0.0, box.height / 2.0)
  expect reading(tab, "Deck height") == "800 mm"
  tab.cancel_touch()
  expect reading(tab, "Deck height") == "1,150 mm" and tab.value("Deck height") == "1150"
}

test "Undo puts back a container that came off while an arrow key was held" {
  tab = in_chromium(open_tab("/"))
  tab.focus("Deck length")
  tab.key_down("left")
  for _ in 0..5 { tab.key_repeat("left") }
  tab.key_up("left")
  expect reading(tab, "Deck length") == "24.0 m"
  expect tab.is_visible("1 container came off the shorter deck. Undo reverses that.")
  tab.click("Undo")
  expect tab.count(css(".container-row")) == 2
}

type Gesture = mouse | finger | canceled_finger | held_key | held_key_then_tab

// Each gesture takes the slider well toward its low end.
fn Gesture.make(self, tab: test_tabs.BrowserTab, slider: Str) {
  box = tab.bounding_box(slider)
  (from, to, y) = (box.width * 0.7, box.width * 0.2, box.height / 2.0)
  match self {
    :mouse => {
      tab.point_at(slider, from, y)
      tab.pointer_down()
      tab.point_at(slider, to, y)
      tab.pointer_up()
    }
    :finger | :canceled_finger => {
      tab.finger_down(slider, from, y)
      tab.finger_move(slider, (from + to) / 2.0, y)
      tab.finger_move(slider, to, y)
      if self == :finger { tab.finger_up() } else { tab.cancel_touch() }
    }
    :held_key | :held_key_then_tab => {
      tab.focus(slider)
      tab.key_down("left")
      for _ in 0..3 { tab.key_repeat("left") }
      if self == :held_key_then_tab { tab.press("tab") }
      tab.key_up("left")
    }
  }
}

test "however a slider's gesture ends, it's one saved step to undo, or else it leaves nothing" {
  set_time_limit(2m)
  gesture = each(Gesture.all)
  tab = open_tab("/")
  first = tab.texts(css("aside .slider strong"))
  for slider in ["Deck length", "Deck height", "Bogie spacing", "Weight of A"] {
    saved = tab.stored(:local, "proposal")
    gesture.make(tab, slider)
    if gesture != :canceled_finger {
      expect tab.texts(css("aside .slider strong")) != first
      expect tab.stored(:local, "proposal") != saved
      tab.click("Undo")
    }

    expect tab.texts(css("aside .slider strong")) == first and tab.is_disabled("Undo")
  }
}
