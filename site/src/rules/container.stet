// The containers that can be loaded. In all of the rules, lengths are whole millimeters and weights
// are whole kilograms. A position along the wagon is measured from its middle, toward the front.

// A mount is a set of four pins, and takes only a container whose corners are that far apart.
pub table Mount | label: Str | pin_span: Int {
  twenty        | "20 ft"    | 5_853
  thirty        | "30 ft"    | 8_918
  forty         | "40 ft"    | 11_985
}

// A 45 ft container rests on 40 ft pins, and sticks out past them at both ends.
pub table Kind | label: Str | mount: Mount | length: Int | width: Int | height: Int | empty: Int
    | full: Int {
  box_20       | "20 ft box"       | :twenty | 6_058  | 2_438 | 2_591 | 2_200 | 30_400
  tank_20      | "20 ft tank"      | :twenty | 6_058  | 2_438 | 2_591 | 3_700 | 36_000
  bulk_30      | "30 ft bulk"      | :thirty | 9_126  | 2_500 | 2_700 | 2_900 | 34_000
  box_40       | "40 ft box"       | :forty  | 12_192 | 2_438 | 2_591 | 3_700 | 30_400
  high_cube_40 | "40 ft high cube" | :forty  | 12_192 | 2_438 | 2_896 | 3_900 | 32_500
  reefer_45    | "45 ft reefer"    | :forty  | 13_716 | 2_600 | 2_896 | 6_100 | 34_000
}

// Mounts are centered on stations, which are five feet apart. Station 0 is the wagon's middle, so a
// longer deck gains mounts at its ends and the others stay where they are.
pub type Station = Int where -6 <= it <= 6

pub const station_pitch = 1_534

pub table is_mount_at(mount: Mount, station: Int) -> Bool {
  :twenty | -6 or -4 or -2 or 0 or 2 or 4 or 6 => true
  :thirty | -5 or -3 or 0 or 3 or 5            => true
  :forty  | -4 or -2 or 0 or 2 or 4            => true
  _       | _                                  => false
}

// The weight includes the container itself.
pub data Container { kind: Kind, station: Station, weight: Int }
  where kind.empty <= weight <= kind.full

pub fn Container.center(self) -> Int { @station * station_pitch }

pub fn Container.rear(self) -> Int { @center() - @kind.length / 2 }

pub fn Container.front(self) -> Int { @center() + @kind.length / 2 }

// Halving a container's size loses nothing, and its pins are always underneath it.
claim every kind: Kind {
  kind.length % 2 == 0 and kind.width % 2 == 0 and kind.mount.pin_span < kind.length
}
