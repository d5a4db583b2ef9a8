// Wagons, routes and a model of the axles' loads, which several files' tests use.
import ./container { Container }
import ./frame { Frame }
import ./own_line { Bore, Entry, OwnLine, SideWall, Sides }
import ./route { AxleLimit, Curve, Route, Section, Structure, Wall, Walls }
import ./wagon { Wagon }

// On a curve of 150 m, its deck reaches 1,567 mm inward and 1,610 mm outward. It weighs 22.4 t.
pub const long_frame = Frame { length: 24_000, height: 1_150, spacing: 16_000 }

pub fn carrying(containers: [Container], frame: Frame = long_frame) -> Wagon {
  Wagon.of(frame, containers) else panic("the test's load doesn't fit")
}

pub fn between_walls(
  inside: Int,
  outside: Int,
  height: Int = 6_000,
  roof: Int? = none,
) -> Structure {
  :walls(Walls {
    inside: Wall { distance: inside, height },
    outside: Wall { distance: outside, height },
    roof: roof.map(it => route.Distance(it)),
  })
}

pub fn section(
  structure: Structure,
  curve: Curve = :left(150_000),
  axle_limit: AxleLimit = 22_500,
) -> Section {
  Section {
    name: "Test",
    scenery: :cutting,
    curve,
    structure,
    structure_length: 50_000,
    axle_limit,
  }
}

// Every wagon has room between these walls.
pub const roomy = between_walls(3_000, 3_000)

// A section where only weight can matter.
pub fn rated(axle_limit: AxleLimit) -> Section { section(roomy, axle_limit: axle_limit) }

pub fn route_of(sections: List<Section>) -> Route { Route { name: "Test", summary: "", sections } }

pub const gate = Entry {
  name: "Gate",
  turn: :straight,
  radius: none,
  axle_tenths: 225,
  structure: :walls(Sides {
    left: SideWall { distance: 1_700, height: 4_500 },
    right: SideWall { distance: 1_650, height: 4_500 },
    roof: 4_200,
  }),
}

pub const mill_curve = Entry {
  name: "Mill Curve",
  turn: :left,
  radius: 100,
  axle_tenths: 210,
  structure: :walls(Sides {
    left: SideWall { distance: 1_750, height: 3_000 },
    right: SideWall { distance: 1_600, height: 915 },
  }),
}

pub const bore = Entry {
  name: "Bore",
  turn: :right,
  radius: 150,
  axle_tenths: 195,
  structure: :tunnel(Bore { arch: 2_100, shoulder: 2_700 }),
}

pub const spur = OwnLine { name: "Own line", entries: [gate, mill_curve, bore] }

// This clears any wagon in the fleet.
pub const wide = OwnLine {
  name: "Own line",
  entries: [
    Entry {
      name: "Wide",
      turn: :straight,
      radius: none,
      axle_tenths: 250,
      structure: :tunnel(Bore { arch: 5_000, shoulder: 5_000 }),
    },
  ],
}

// A line that someone else sends. Its name has characters that mean something in a link.
pub const theirs = OwnLine {
  name: "Their 100% #1 & more",
  entries: [Entry { ..gate, name: "Wicket" }],
}

// Rows as they're pasted, from ones that have bars for their tabs.
pub fn tabbed(rows: [Str]) -> Text { rows.join("\n").replace("|", "\t") }

pub const spur_table = tabbed([
  "Name|Turn|Radius|Axle limit|Left|Left height|Right|Right height|Roof|Arch|Shoulder",
  "Gate|straight||22.5|1700|4500|1650|4500|4200||",
  "Mill Curve|left|100|21.0|1750|3000|1600|915|||",
  "Bore|right|150|19.5||||||2100|2700",
])

// The most sections, the longest names and the least room, on a curve that comes full circle.
pub const coil = OwnLine {
  name: "Ш".repeat(40),
  entries: "АБВГДЕЖЗИЙКЛМНОПРСТУФХЦЧШЩЪЫЬЭ".char_list().map(letter => Entry {
    name: "{"Ж".repeat(39)}{letter}",
    turn: :left,
    radius: 60,
    axle_tenths: 140,
    structure: :walls(Sides {
      left: SideWall { distance: 1_400, height: 8_000 },
      right: SideWall { distance: 1_400, height: 8_000 },
      roof: 3_000,
    }),
  }),
}

// This model shares no arithmetic with the rules. It scales the containers' weights up to a
// payload, and finds each bogie's load by taking moments about the other one. Loads are counted in
// parts of a kilogram that leave nothing to round.
pub fn is_overloaded(wagon: Wagon, payload: Int, track_limit: Int) -> Bool {
  (spacing, tare) = (wagon.frame.spacing, wagon.frame.tare())
  parts = 2 * spacing * wagon.containers.sum(it => it.weight)
  var front = tare * parts / 2
  for it in wagon.containers {
    front += payload * it.weight * (2 * it.station * 1_534 + spacing)
  }

  rear = (tare + payload) * parts - front
  limit = min(track_limit, wagon.frame.wheels().axle_rating) * wagon.frame.bogie.axles
  max(front, rear) > min(limit * parts, 3 * min(front, rear))
}
