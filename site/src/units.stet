// How the offer sheet's figures are written, in either system of units. A US figure is the one that
// the metric sheet shows, converted, so that the two sheets can be checked against each other.
import json { Json }
import ./format
import ./rules/route { Curve }

pub table Units | label: Str {
  metric        | "Metric"
  us            | "US"
}

pub Units is Json

// Each of these is exact. The claims spell out their own numbers on purpose, and mustn't use these,
// or a slip in one would change the code and its claim alike.
const milligrams_in_tenth_ton = 90_718_474
const microns_in_tenth_inch = 2_540
const microns_in_tenth_foot = 30_480

// A count of tenths as it's written, with its sign and its unit.
spec fn written(tenths: Int, unit: Str) -> [u8] {
  count = max(tenths, -tenths)
  digits = signed_decimal(count / 10) + "." + signed_decimal(count % 10) + " " + unit
  if tenths < 0 { "−" + digits } else { digits }
}

// A load is rounded up, and a limit down, as they are in tonnes.
pub fn Units.load(self, kilograms: Int) -> Text {
  claim if self == :metric { result == format.load(kilograms) }
  claim if self == :us { result == written(load_in_tons(kilograms), "tons") }

  match self {
    :metric => format.load(kilograms)
    :us => "{format.tenths(load_in_tons(kilograms))} tons"
  }
}

pub fn Units.limit(self, kilograms: Int) -> Text {
  claim if self == :metric { result == format.limit(kilograms) }
  claim if self == :us { result == written(limit_in_tons(kilograms), "tons") }

  match self {
    :metric => format.limit(kilograms)
    :us => "{format.tenths(limit_in_tons(kilograms))} tons"
  }
}

// Both ends are rounded inward, so this is none if they would pass each other.
pub fn Units.range(self, least: Int, most: Int) -> Text? {
  claim (result is none) == (self == :us and load_in_tons(least) > limit_in_tons(most))
  claim if result is some(it) { it == @load(least) + " to " + @limit(most) }

  // Any range of two or more of the metric sheet's steps is given.
  claim if least.round_up(100) < most.round_down(100) { result is not none }

  if self == :us and load_in_tons(least) > limit_in_tons(most) { return none }
  "{@load(least)} to {@limit(most)}"
}

// A clearance is rounded down, so that it's never overstated and never loses its minus sign.
pub fn Units.clearance(self, room: Int) -> Text {
  claim if self == :metric { result == format.millimeters(room) }
  claim if self == :us { result == written(room_in_inches(room), "in") }

  match self {
    :metric => format.millimeters(room)
    :us => "{format.tenths(room_in_inches(room))} in"
  }
}

// What's lacking, where a clearance is below zero.
pub fn Units.shortfall(self, room: Int) -> Text {
  claim if room < 0 { "−" + result == @clearance(room) }

  match self {
    :metric => format.millimeters(-room)
    :us => "{format.tenths(-room_in_inches(room))} in"
  }
}

pub fn Units.millimeters_or_inches(self, millimeters: Int) -> Text {
  claim if self == :metric { result == format.millimeters(millimeters) }
  claim if self == :us { result == written(nearest(millimeters, 25_400 / 10), "in") }

  match self {
    :metric => format.millimeters(millimeters)
    :us => "{format.tenths(nearest(millimeters, microns_in_tenth_inch))} in"
  }
}

pub fn Units.meters_or_feet(self, millimeters: Int) -> Text {
  claim if self == :metric { result == format.meters(millimeters) }
  claim if self == :us {
    result == written(nearest(millimeters, 12 * 25_400 / 10), "ft")
  }

  match self {
    :metric => format.meters(millimeters)
    :us => "{format.tenths(nearest(millimeters, microns_in_tenth_foot))} ft"
  }
}

// Only the meters are whole. The feet have their tenths.
pub fn Units.whole_meters_or_feet(self, millimeters: Int) -> Text {
  match self {
    :metric => "{millimeters / 1_000} m"
    :us => @meters_or_feet(millimeters)
  }
}

pub fn Units.curve(self, curve: Curve) -> Text {
  match (self, curve) {
    (:metric, _) | (_, :straight) => format.curve(curve)
    (:us, :left(radius)) => "{nearest(radius, 10 * microns_in_tenth_foot)} ft left"
    (:us, :right(radius)) => "{nearest(radius, 10 * microns_in_tenth_foot)} ft right"
  }
}

// These three count in tenths.
fn load_in_tons(kilograms: Int) -> Int {
  claim (result - 1) * 90_718_474 < kilograms.round_up(100) * 1_000_000 <= result * 90_718_474

  // The harm that must never happen: a load reads lighter than it is.
  claim result * 90_718_474 >= kilograms * 1_000_000

  (kilograms.round_up(100) * 1_000_000).ceil_div(milligrams_in_tenth_ton)
}

fn limit_in_tons(kilograms: Int) -> Int {
  claim result * 90_718_474 <= kilograms.round_down(100) * 1_000_000 < (result + 1) * 90_718_474

  // The harm that must never happen: someone loads what the sheet allows, and it's too much.
  claim result * 90_718_474 <= kilograms * 1_000_000

  (kilograms.round_down(100) * 1_000_000).floor_div(milligrams_in_tenth_ton)
}

fn room_in_inches(room: Int) -> Int {
  claim result * 254 <= room * 100 < (result + 1) * 254

  // The harm that must never happen: a wagon that doesn't fit reads as if it did, or the reverse.
  claim (result < 0) == (room < 0)

  (room * 1_000).floor_div(microns_in_tenth_inch)
}

// The nearest whole number of steps, each this many microns long.
fn nearest(millimeters: Int, step: Int) -> Int {
  require step > 0
  claim -step <= 2 * (result * step - millimeters * 1_000) <= step

  (millimeters * 1_000 + step / 2).floor_div(step)
}

// A load that's over its limit reads over it. One that's within it reads at most a tenth over, and
// only when the metric sheet gives the same figure for both.
pub proof fn tons_agree_with_verdicts(load: Int, limit: Int) {
  require 0 <= load <= 1_000_000 and 0 <= limit <= 1_000_000 and limit % 100 == 0
  claim if load > limit { load_in_tons(load) > limit_in_tons(limit) }
  claim if load <= limit { load_in_tons(load) <= limit_in_tons(limit) + 1 }
  claim if load <= limit - 100 { load_in_tons(load) <= limit_in_tons(limit) }
}
