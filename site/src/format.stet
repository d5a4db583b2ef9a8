// How figures are written for people.
import ./rules/route { Curve, Route }

fn tonnes(kilograms: Int) -> Text { "{tenths(kilograms / 100)} t" }

// A figure that isn't negative, cut off after its tenths. There are a thousand of it to the unit.
pub spec fn in_tenths(figure: Int, unit: Str) -> [u8] {
  signed_decimal(figure / 1_000) + "." + signed_decimal(figure % 1_000 / 100) + " " + unit
}

// A load is rounded up, so that one which is over a limit never seems to be at it.
pub fn load(kilograms: Int) -> Text {
  claim if kilograms >= 0 { result == in_tenths(kilograms + 99, "t") }

  tonnes(kilograms.round_up(100))
}

// A limit is rounded down.
pub fn limit(kilograms: Int) -> Text {
  claim if kilograms >= 0 { result == in_tenths(kilograms, "t") }

  tonnes(kilograms.round_down(100))
}

pub fn meters(millimeters: Int) -> Text { "{tenths(millimeters / 100)} m" }

pub fn millimeters(length: Int) -> Text {
  claim if length >= 0 { result == decimal_with_commas(length) + " mm" }
  claim if length < 0 { result == "−" + decimal_with_commas(-length) + " mm" }

  "{minus(length)}{length.abs().with_commas()} mm"
}

// Containers are lettered in the order that they were loaded.
pub fn letter(index: Int) -> Text { "{Char(u8(Int('A') + index))}" }

// A name that's shared is always shown with its section's number.
pub fn section_name(route: Route, index: Int) -> Text {
  name = route.sections[index].name

  // A browser draws a run of spaces as one.
  is_shared = route.sections.count(it => it.name.words().list() == name.words().list()) > 1
  if is_shared { "{name} (section {index + 1})" } else { name }
}

pub fn curve(curve: Curve) -> Text {
  match curve {
    :straight => "Straight"
    :left(radius) => "{radius / 1_000} m left"
    :right(radius) => "{radius / 1_000} m right"
  }
}

pub fn tenths(count: Int) -> Text { "{minus(count)}{count.abs() / 10}.{count.abs() % 10}" }

fn minus(number: Int) -> Str {
  if number < 0 { "−" } else { "" }
}

expect load(20_001) == "20.1 t" and limit(20_099) == "20.0 t" and load(-450) == "−0.4 t"
expect millimeters(-1_078) == "−1,078 mm" and meters(24_600) == "24.6 m"
