// How the offer sheet's figures are written, in either system of units. A US figure is the one that
// the metric sheet shows, converted, so that the two sheets can be checked against each other.
import json { Json }
import ./format
import ./rules/route { Curve }

pub table Units | label: Str {
  metric        | "Metric"
  us            | "US"
}

pub Units is Json

// Each of these is exact.
const milligrams_in_tenth_ton = 90_718_474
const microns_in_tenth_inch = 2_540
const microns_in_tenth_foot = 30_480

// A load is rounded up, and a limit down, as they are in tonnes.
pub fn Units.load(self, kilograms: Int) -> Text {
  match self {
    :metric => format.load(kilograms)
    :us => "{format.tenths(load_in_tons(kilograms))} tons"
  }
}

pub fn Units.limit(self, kilograms: Int) -> Text {
  match self {
    :metric => format.limit(kilograms)
    :us => "{format.tenths(limit_in_tons(kilograms))} tons"
  }
}

// Both ends are rounded inward, so this is none if they would pass each other.
pub fn Units.range(self, least: Int, most: Int) -> Text? {
  if self == :us and load_in_tons(least) > limit_in_tons(most) { return none }
  "{@load(least)} to {@limit(most)}"
}

// A clearance is rounded down, so that it's never overstated and never loses its minus sign.
pub fn Units.clearance(self, room: Int) -> Text {
  match self {
    :metric => format.millimeters(room)
    :us => "{format.tenths(room_in_inches(room))} in"
  }
}

// What's lacking, where a clearance is below zero.
pub fn Units.shortfall(self, room: Int) -> Text {
  match self {
    :metric => format.millimeters(-room)
    :us => "{format.tenths(-room_in_inches(room))} in"
  }
}

// A size that's given in millimeters or inches.
pub fn Units.size(self, millimeters: Int) -> Text {
  match self {
    :metric => format.millimeters(millimeters)
    :us => "{format.tenths(nearest(millimeters, microns_in_tenth_inch))} in"
  }
}

// A size that's given in meters or feet.
pub fn Units.length(self, millimeters: Int) -> Text {
  match self {
    :metric => format.meters(millimeters)
    :us => "{format.tenths(nearest(millimeters, microns_in_tenth_foot))} ft"
  }
}

// A distance along the line, which in meters is whole.
pub fn Units.distance(self, millimeters: Int) -> Text {
  match self {
    :metric => "{millimeters / 1_000} m"
    :us => @length(millimeters)
  }
}

pub fn Units.curve(self, curve: Curve) -> Text {
  match (self, curve) {
    (:metric, _) | (_, :straight) => format.curve(curve)
    (:us, :left(radius)) => "{nearest(radius, 10 * microns_in_tenth_foot)} ft left"
    (:us, :right(radius)) => "{nearest(radius, 10 * microns_in_tenth_foot)} ft right"
  }
}

// These three count in tenths.
fn load_in_tons(kilograms: Int) -> Int {
  (kilograms.round_up(100) * 1_000_000).ceil_div(milligrams_in_tenth_ton)
}

fn limit_in_tons(kilograms: Int) -> Int {
  (kilograms.round_down(100) * 1_000_000).floor_div(milligrams_in_tenth_ton)
}

fn room_in_inches(room: Int) -> Int { (room * 1_000).floor_div(microns_in_tenth_inch) }

// The nearest whole number of steps, each this many microns long.
fn nearest(millimeters: Int, step: Int) -> Int { (millimeters * 1_000 + step / 2).floor_div(step) }
