// Wagons and sections that several files' tests use.
import ./container { Container }
import ./frame { Frame }
import ./route { AxleLimit, Curve, Section, Structure, Wall, Walls }
import ./wagon { Wagon }

// On a curve of 150 m, its deck reaches 1,567 mm inward and 1,610 mm outward. It weighs 22.4 t.
pub const long_frame = Frame { length: 24_000, height: 1_150, spacing: 16_000 }

pub fn carrying(containers: [Container], frame: Frame = long_frame) -> Wagon {
  Wagon.of(frame, containers) else panic("the test's load doesn't fit")
}

pub fn between_walls(
  inside: Int,
  outside: Int,
  height: Int = 6_000,
  roof: Int? = none,
) -> Structure {
  :walls(Walls {
    inside: Wall { distance: inside, height },
    outside: Wall { distance: outside, height },
    roof: roof.map(it => route.Distance(it)),
  })
}

pub fn section(
  structure: Structure,
  curve: Curve = :left(150_000),
  axle_limit: AxleLimit = 22_500,
) -> Section {
  Section {
    name: "Test",
    scenery: :cutting,
    curve,
    structure,
    structure_length: 50_000,
    axle_limit,
  }
}
