// The wagons that are in stock, each with a typical load.
import ./rules/container { Container, Kind, Station }
import ./rules/frame { Bogie, Frame, Height, Length }
import ./rules/wagon { Wagon }

pub table Model | label: Str    | purpose: Str {
  pony          | "Pony 40"     | "Two tanks on a short deck"
  well          | "Low 45"      | "A reefer on small wheels"
  standard      | "Standard 60" | "Three boxes, the everyday wagon"
  bulk          | "Bulk 60"     | "Two heavy bulk boxes on six axles"
  long          | "Long 80"     | "Two high cubes on four axles"
  heavy         | "Heavy 80"    | "Four boxes on a lower, six-axle deck"
}

pub fn Model.wagon(self) -> Wagon {
  match self {
    :pony => build(12_800, 1_150, 8_600, :two_axle, :tank_20, 30_000, [-2, 2])
    :well => build(14_200, 820, 10_000, :two_axle, :reefer_45, 30_000, [0])
    :standard => build(18_400, 1_150, 13_600, :two_axle, :box_20, 19_000, [-4, 0, 4])
    :bulk => build(18_800, 1_100, 13_200, :three_axle, :bulk_30, 34_000, [-3, 3])
    :long => build(24_600, 1_150, 20_400, :two_axle, :high_cube_40, 26_000, [-4, 4])
    :heavy => build(24_600, 1_000, 18_000, :three_axle, :box_20, 17_000, [-6, -2, 2, 6])
  }
}

fn build(
  length: Length,
  height: Height,
  spacing: Int,
  bogie: Bogie,
  kind: Kind,
  weight: Int,
  stations: [Station],
) -> Wagon {
  containers = stations.map(station => Container { kind, station, weight })
  Wagon.of(Frame { length, height, spacing, bogie }, containers)
    else panic("a model's load fits it")
}
