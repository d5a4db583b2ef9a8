// No claim reaches what a view draws. So these open awkward wagons on every line, and compare each
// verdict and figure on a screen with the offer that the proved rules make.
import test_tabs { BrowserTab, css }
import ../fleet { Model }
import ../format
import ../lines { Line, unedited }
import ../rules/container { Container }
import ../rules/examples { carrying, long_frame }
import ../rules/frame { Frame }
import ../rules/leeway { Spare }
import ../rules/line_table
import ../rules/offer { Fault, Finding, Limit, Offer, quote_limit }
import ../rules/wagon { Wagon }
import ../rules/weight { End }
import ../steps { number_in, open_screen }

with test_tabs

type Sample = too_long | on_small_wheels | lopsided_rearward | at_the_limits | on_six_axles | empty

fn Sample.wagon(self) -> Wagon {
  tank = Container { kind: :tank_20, station: -2, weight: 36_000 }
  bulk = Container { kind: :bulk_30, station: 3, weight: 28_800 }
  match self {
    :too_long => Model.long.wagon()
    // Its wheels carry less than most track does, and its rear axles are over that.
    :on_small_wheels => carrying([tank], Frame { ..long_frame, height: 900 })
    :lopsided_rearward =>
      carrying([Container { ..tank, station: -4, weight: 30_000 }], long_frame.with_spacing(12_000))
    // It has no weight to spare on Alder Viaduct, and no headroom in the Snow Gallery.
    :at_the_limits =>
      carrying([bulk, Container { ..bulk, station: -3 }], Frame { ..long_frame, height: 1_200 })
    :on_six_axles => Model.heavy.wagon()
    :empty => carrying([])
  }
}

test "the samples have every fault, and meet limits exactly" {
  findings = Sample.all.flat_map(
    it => Line.all.flat_map(line => Offer(it.wagon(), line.route(unedited)).findings)
  )
  for fault in Fault.all { expect findings.any(it => it.faults.first() == fault) }
  exact = Sample.at_the_limits.wagon()
  expect Offer(exact, Line.valley.route(unedited)).lowest_allowance() == exact.payload()
  expect Offer(exact, Line.pass.route(unedited)).findings[3].clearance.roof == 0
}

fn choose(tab: BrowserTab, wagon: Wagon, line: Line) -> Offer {
  tab.click(line.route(unedited).name)
  Offer(wagon, line.route(unedited))
}

fn verdict(finding: Finding) -> Str {
  if finding.faults.is_empty() { "Cleared" } else { "Excluded" }
}

fn headroom(finding: Finding) -> Text {
  finding.clearance.roof.map(format.millimeters) else "Open sky"
}

fn only_if(condition: Bool, text: Str) -> List<Text> {
  if condition { [text] } else { [] }
}

fn reason(fault: Fault, finding: Finding, wagon: Wagon) -> Text {
  room = finding.clearance
  match fault {
    :middle => "the middle needs {format.millimeters(room.middle.abs())} more"
    :ends => "the ends need {format.millimeters(room.ends.abs())} more"
    :roof => "it's {format.millimeters((room.roof else 0).abs())} too tall"
    :axle =>
      "an axle is {format.load(weight.heaviest_axle(wagon) - finding.axle_limit)} over the limit"
    :lopsided => "the load is lopsided"
  }
}

fn cause(limit: Limit) -> Text {
  match limit {
    :track(section) => section.name
    :wheels => "the wheels' rating"
    :balance => "the three-to-one balance of the bogies"
  }
}

fn spare_terms(spare: Spare) -> Text {
  rating = spare.stopped_by.map(it => ", because of {format.letter(it)}'s rating") else ""
  "{format.limit(spare.weight)} to spare, if it's added in proportion{rating}"
}

test "the summary and the offer sheet say what the rules found" {
  set_time_limit(2m)
  wagon = each(Sample.all).wagon()
  tab = open_screen(wagon, "Offer sheet")
  expect tab.texts(css(".sheet .facts dd"))[4..] == [
    "{format.load(wagon.frame.tare())} on {if wagon.frame.bogie == :two_axle { 4 } else { 6 }} axles",
    format.load(weight.heaviest_axle(wagon)),
  ]
  expect tab.texts(css(".sheet th button, .sheet th:not(:has(button))"))
    == ["Section", "Curve", "Middle", "Ends", "Headroom", "Axle limit", "Payload", "Verdict"]

  for line in Line.all {
    (offer, route) = (choose(tab, wagon, line), line.route(unedited))
    excluded = offer.excluded()
    headline = if excluded.is_empty() {
      "Cleared for the whole line"
    } else {
      "{excluded.size} of {offer.findings.size} sections excluded"
    }

    for place in [".headline", ".standing"] {
      expect tab.texts(css(place)) == [headline]
      expect tab.texts(css("{place}.fails")) == only_if(not offer.is_cleared(), headline)
    }

    (load, spare) = (format.load(wagon.payload()), offer.quote - wagon.payload())
    expect tab.texts(css(".summary dd")) == [format.limit(offer.quote), load]
    expect tab.texts(css(".summary dd.fails")) == only_if(spare < 0, load)
    expect tab.texts(css(".payload p")) == [
      format.limit(offer.quote),
      "The lowest on the line, set by {cause(quote_limit(wagon, route))}, and rounded down.",
      if wagon.containers.is_empty() {
        "The deck is empty, so this payload is for a centered load, and only the deck has been checked for clearance."
      } else if spare < 0 {
        "The {load} on board is {format.load(-spare)} too much."
      } else {
        "The {load} on board leaves {spare_terms(leeway.spare(wagon, route))}."
      },
    ]

    expect tab.texts(css(".ranges li")) == List.filled_by(wagon.containers.size, index => {
      letter = format.letter(index)
      range =
        leeway.weight_range(wagon, route, index) else return "Changing {letter} alone won't do."
      "{letter} may weigh {format.load(range.least)} to {format.limit(range.most)}."
    })

    expect tab.texts(css(".exclusions p"))
      == only_if(offer.is_cleared(), "None. The wagon may run the whole line.")
    expect tab.texts(css(".exclusions li")) == excluded.map(it => {
      "{it.section.name}: {it.faults.map(fault => reason(fault, it, wagon)).join("; ")}."
    })

    var cells = List<Text>(), shortfalls = List<Text>()
    for index, it in offer.findings {
      room = it.clearance
      cells.append([
        "{index + 1}. {it.section.name}",
        format.curve(it.section.curve),
        format.millimeters(room.middle),
        format.millimeters(room.ends),
        headroom(it),
        format.limit(it.axle_limit),
        format.limit(it.allowed_payload),
        verdict(it),
      ])
      for left in [room.middle, room.ends, room.roof else 0] {
        if left < 0 { shortfalls.push(format.millimeters(left)) }
      }
    }

    // An own line's sheet goes on to list what was entered.
    if line == :own {
      for index, row in line_table.write(unedited.entries).lines()[1..] {
        for cell in "{index + 1}. {row}".split('\t') { cells.push(cell) }
      }
    }

    expect tab.texts(css(".sheet tbody td")) == cells
    expect tab.texts(css(".sheet tbody .fails")) == shortfalls
  }
}

// What a metric figure comes to, and how far from that the sheet may round it.
fn converted(figure: Str, unit: Str, next_word: Str) -> (F64, Text, F64)? {
  match unit {
    "t" => (number_in(figure) / 0.90718474, "tons", 0.1)
    "mm" => (number_in(figure) / 25.4, "in", 0.1)
    "m" if next_word is "left" | "right" => (number_in(figure) / 0.3048, "ft", 0.5)
    "m" => (number_in(figure) / 0.3048, "ft", 0.05)
    else => none
  }
}

fn sheet_words(tab: BrowserTab) -> List<Text> {
  tab.texts(css(".sheet")).join("").words().list().map(it => Text(it.strip_suffix(".") else it))
}

test "the US sheet is the metric one word for word, with every figure converted" {
  set_time_limit(2m)
  tab = open_screen(each(Sample.all).wagon(), "Offer sheet")
  for line in Line.all {
    tab.click(line.route(unedited).name)
    tab.click("Metric")
    metric = sheet_words(tab)
    tab.click("US")
    var us = sheet_words(tab)
    start = us.find("Tons") else panic("the sheet says what its tons are")
    us.remove_range(start, start + tab.texts(css(".sheet > .hint"))[1].words().list().size)
    expect us.size == metric.size

    for at in 1..metric.size - 1 {
      (exact, unit, slack) = converted(metric[at - 1], metric[at], metric[at + 1]) else continue
      expect us[at] == unit and (number_in(us[at - 1]) - exact).abs() < slack
      (us[at - 1], us[at]) = (metric[at - 1], metric[at])
    }

    expect us == metric
  }
}

table sign(fault: Fault) -> Str {
  :middle   => "Middle doesn't fit"
  :ends     => "Ends don't fit"
  :roof     => "Too tall"
  :axle     => "Axle overloaded"
  :lopsided => "Load lopsided"
}

fn strip_entry(finding: Finding) -> Text {
  figure = if finding.clearance.least() < 0 or finding.faults.is_empty() {
    format.millimeters(finding.clearance.least())
  } else if finding.faults.has(:axle) {
    "Too heavy"
  } else {
    "Lopsided"
  }

  "{verdict(finding)}, {figure}"
}

test "the trial run says what the rules found, at every section" {
  set_time_limit(2m)
  wagon = each(Sample.all).wagon()
  tab = open_screen(wagon, "Trial run")
  for line in Line.all {
    offer = choose(tab, wagon, line)
    expect tab.texts(css(".section-strip .verdict")) == offer.findings.map(strip_entry)
    expect tab.texts(css(".section-strip .fails .name"))
      == offer.excluded().map(it => it.section.name)
    expect tab.count(css(".route-map .fails")) == offer.excluded().size
    expect tab.texts(css(".signpost strong")) == [offer.tightest().section.name]

    for it in offer.findings {
      tab.click("Go to {it.section.name}")
      expect tab.texts(css(".signpost .fault")) == it.faults.map(fault => Text(sign(fault)))

      (middle, ends) =
        (format.millimeters(it.clearance.middle), format.millimeters(it.clearance.ends))
      (is_middle_short, are_ends_short) = (it.faults.has(:middle), it.faults.has(:ends))
      expect tab.texts(css(".top-view text")) == ["Middle {middle}", "Ends {ends}"]
      expect tab.texts(css(".top-view .fails text"))
        == only_if(is_middle_short, "Middle {middle}") + only_if(are_ends_short, "Ends {ends}")
      expect tab.texts(css(".end-view figcaption strong")) == [middle, ends]
      expect tab.texts(css(".end-view.fails figcaption span"))
        == only_if(is_middle_short, "At the middle") + only_if(are_ends_short, "At the ends")
      hits_flat_roof = it.faults.has(:roof) and it.section.structure is :walls(_)
      expect tab.count(css(".too-tall")) == if hits_flat_roof { 2 } else { 0 }

      axle = "{format.load(weight.heaviest_axle(wagon))} of {format.limit(it.axle_limit)}"
      expect tab.texts(css(".section-card header strong")) == [verdict(it)]
      expect tab.texts(css(".section-card dd"))[1..]
        == [headroom(it), axle, format.limit(it.allowed_payload)]
      expect tab.texts(css(".section-card .fails strong, .section-card dd.fails"))
        == only_if(not it.is_cleared(), "Excluded")
          + only_if(it.faults.has(:roof), headroom(it))
          + only_if(it.faults.has(:axle), axle)
    }
  }
}

test "the loading screen says what the rules found" {
  set_time_limit(2m)
  wagon = each(Sample.all).wagon()
  tab = open_screen(wagon, "Loading")
  for line in Line.all {
    offer = choose(tab, wagon, line)
    expect tab.texts(css(".bars .muted"))
      == offer.findings.map(it => "{format.limit(it.axle_limit)} an axle")
    expect tab.texts(css(".bars strong"))
      == offer.findings.map(it => format.limit(it.allowed_payload))
    too_heavy = offer.findings.filter(it => it.faults.has(:axle) or it.faults.has(:lopsided))
    expect tab.texts(css(".bars .fails > :first-child")) == too_heavy.map(it => it.section.name)
    expect tab.count(css(".alert")) == if weight.is_balanced(wagon) { 0 } else { 1 }

    lowest = offer.findings.map(it => it.axle_limit).min() else panic("there's a finding")
    expect tab.texts(css(".axle-load.fails")) == End.all.flat_map(end => {
      load = weight.axle_load(wagon, end)
      only_if(load > lowest, "{end.label}: {format.load(load)} an axle")
    })
  }
}
