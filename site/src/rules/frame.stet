// A wagon without its load: a flat deck on two bogies.

pub const min_length = 12_500
pub const max_length = 26_000
pub const min_height = 800
pub const max_height = 1_300
pub const deck_width = 2_700

// Each bogie has to stay under the deck, so its pivot is at least this far from the end.
const min_overhang = 1_900
const deck_weight_per_meter = 550

pub type Length = Int where min_length <= it <= max_length
pub type Height = Int where min_height <= it <= max_height

pub table Bogie | label: Str    | axles: Int | wheelbase: Int | weight: Int {
  two_axle      | "Two axles"   | 2          | 1_800          | 4_600
  three_axle    | "Three axles" | 3          | 2_800          | 7_000
}

// Where each axle is, measured from the pivot.
pub fn Bogie.axle_positions(self) -> List<Int> {
  List.filled_by(@axles, index => index * @wheelbase / (@axles - 1) - @wheelbase / 2)
}

pub table Wheels | diameter: Int | axle_rating: Int {
  small          | 730           | 16_000
  medium         | 840           | 20_000
  standard       | 920           | 22_500
}

// The spacing is the distance between the bogies' pivots.
pub data Frame { length: Length, height: Height, spacing: Int, bogie: Bogie = :two_axle }
  where min_spacing(length) <= spacing <= max_spacing(length)

// At least half of the deck lies between the pivots. The limit is rounded up to a tenth of a meter.
pub fn min_spacing(length: Length) -> Int { (length / 2).round_up(100) }

pub fn max_spacing(length: Length) -> Int { length - 2 * min_overhang }

// The bogies stay where they are, unless the new deck can't have them there.
pub fn Frame.with_length(self, length: Length) -> Frame {
  Frame { ..self, length, spacing: @spacing.clamp(min_spacing(length), max_spacing(length)) }
}

pub fn Frame.with_spacing(self, wanted: Int) -> Frame {
  Frame { ..self, spacing: wanted.clamp(min_spacing(@length), max_spacing(@length)) }
}

// A low deck only has room for small wheels, and those carry less.
pub fn Frame.wheels(self) -> Wheels {
  if @height < 950 { :small } else if @height < 1_100 { :medium } else { :standard }
}

// What the empty wagon weighs.
pub fn Frame.tare(self) -> Int {
  2 * @bogie.weight + (@length * deck_weight_per_meter).ceil_div(1_000)
}
