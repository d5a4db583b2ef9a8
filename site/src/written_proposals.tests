// Wagons on Saltmarsh Docks as they might be written by hand, in a link or in storage.

pub fn written(
  length: Int = 18_400,
  height: Int = 1_150,
  spacing: Int = 13_000,
  containers: Str = "",
) -> Text {
  frame = "\{\"length\":{length},\"height\":{height},\"spacing\":{spacing}}"
  `{"line":"docks","wagon":{"frame":` + frame + `,"containers":[` + containers + "]}}"
}

pub fn box_at(station: Int, weight: Int = 9_000) -> Text {
  `{"kind":"box_20","station":` + "{station}" + `,"weight":` + "{weight}}"
}

// Each of these breaks one rule, and no other.
pub const broken: List<Text> = [
  written(containers: "{box_at(0)},{box_at(2)}"),
  written(containers: "{box_at(0)},{box_at(4)},{box_at(0)}"),
  written(containers: box_at(1)),
  written(containers: box_at(6)),
  written(containers: box_at(-6)),
  written(containers: box_at(0, weight: 90_000)),
  written(containers: box_at(0, weight: 2_100)),
  written(containers: box_at(0, weight: 9_050)),
  written(containers: "{box_at(0)},{box_at(4, weight: 9_050)}"),
  written(length: 18_399),
  written(length: 18_450),
  written(length: 26_100, spacing: 14_000),
  written(length: 12_400, spacing: 8_000),
  written(height: 1_155),
  written(height: 790),
  written(height: 1_310),
  written(spacing: 13_050),
  written(spacing: 9_100),
  written(spacing: 14_700),
  written().replace("docks", "moon"),
  "nonsense",
]

// What the page says of a link that holds one of those.
pub const link_refused = "That link doesn't hold a wagon that can be built."

// These are at the limits, or on the finest steps.
pub const sound: List<(Text, Text)> = [
  (written(length: 12_500, height: 800, spacing: 6_300), "12.5 m, 800 mm, 6.3 m"),
  (written(length: 26_000, height: 1_300, spacing: 22_200), "26.0 m, 1,300 mm, 22.2 m"),
  (
    written(
      length: 18_500,
      height: 1_010,
      spacing: 13_100,
      containers: "{box_at(-4, weight: 2_200)},{box_at(0, weight: 9_100)},{box_at(4, weight: 30_400)}",
    ),
    "18.5 m, 1,010 mm, 13.1 m, 2.2 t, 9.1 t, 30.4 t",
  ),
]
