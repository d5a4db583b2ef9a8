// Three made-up lines, each of which asks for a different wagon, and the engineer's own.
import ./rules/own_line { Entry, OwnLine }
import ./rules/route {
  Arch, AxleLimit, Curve, Distance, Route, Scenery, Section, Structure, Wall, Walls,
}

pub type Line = valley | docks | pass | own

pub const fixed_routes: List<Route> = [alder_valley, saltmarsh_docks, greyfell_pass]

// What the own line is until it's edited.
pub const unedited = OwnLine { name: "Own line", entries: entries_of(alder_valley) }

pub fn entries_of(fixed_route: Route) -> List<Entry> {
  fixed_route.sections.map(it => Entry.of(it) else panic("a fixed line keeps the limits"))
}

pub fn Line.route(self, own: OwnLine) -> Route {
  match self {
    :valley => alder_valley
    :docks => saltmarsh_docks
    :pass => greyfell_pass
    :own => own.route()
  }
}

const alder_valley = Route {
  name: "Alder Valley",
  summary: "A winding branch line, where a long deck needs its bogies in just the right place.",
  sections: [
    section("Millbrook Halt", :platform, right(220), 60, 22_500, platform(inside: 1_680)),
    section("Heron Tunnel", :tunnel, left(180), 90, 22_500, arch(2_120, shoulder: 2_750)),
    section(
      "Drovers Bridge",
      :overbridge,
      :straight,
      16,
      22_500,
      portal(1_900, 1_900, roof: 4_180),
    ),
    section("Alder Viaduct", :viaduct, right(250), 90, 20_000, walls(1_760, 1_760, height: 1_500)),
    section("Horseshoe Cut", :cutting, right(110), 80, 22_500, walls(1_800, 1_750, height: 3_400)),
    section("Spiral Tunnel", :tunnel, left(140), 120, 22_500, arch(2_070, shoulder: 2_750)),
    section(
      "Kiln Lane Bridge",
      :overbridge,
      left(300),
      18,
      21_000,
      portal(1_850, 1_700, roof: 4_350),
    ),
    section("Highfell Depot", :shed, right(130), 50, 22_500, portal(1_950, 1_760, roof: 4_600)),
  ],
}

const saltmarsh_docks = Route {
  name: "Saltmarsh Docks",
  summary: "Strong track on very sharp curves, squeezed between warehouses.",
  sections: [
    section("Customs Gate", :overbridge, :straight, 14, 25_000, portal(1_650, 1_650, roof: 4_500)),
    section("Ropewalk Curve", :cutting, left(90), 50, 25_000, walls(1_780, 1_680, height: 4_200)),
    section("Fish Quay", :platform, right(100), 60, 25_000, platform(outside: 1_620)),
    section("Swing Bridge", :viaduct, :straight, 50, 22_500, walls(1_600, 1_600, height: 2_200)),
    section("Tar Lane Arch", :tunnel, right(120), 36, 25_000, arch(2_150, shoulder: 2_900)),
    section("Granary Shed", :shed, left(75), 44, 25_000, portal(1_800, 1_700, roof: 4_700)),
  ],
}

const greyfell_pass = Route {
  name: "Greyfell Pass",
  summary: "Low old tunnels and a frail trestle, which call for low decks and more axles.",
  sections: [
    section("Foot of the Pass", :platform, left(300), 60, 22_500, platform(inside: 1_650)),
    section("Raven Tunnel", :tunnel, right(200), 110, 20_000, arch(2_050, shoulder: 2_500)),
    section("Timber Trestle", :viaduct, left(160), 80, 16_000, walls(1_900, 1_900, height: 1_200)),
    section("Snow Gallery", :shed, left(190), 70, 20_000, portal(1_800, 1_800, roof: 3_950)),
    section("Summit Tunnel", :tunnel, :straight, 110, 20_000, arch(1_900, shoulder: 2_550)),
    section("Shepherds Cut", :cutting, right(150), 90, 18_000, walls(1_800, 1_720, height: 3_000)),
    section("Quarry Bridge", :overbridge, left(240), 16, 20_000, portal(1_800, 1_750, roof: 4_050)),
  ],
}

fn section(
  name: Str,
  scenery: Scenery,
  curve: Curve,
  meters: Int,
  axle_limit: AxleLimit,
  structure: Structure,
) -> Section {
  Section { name, scenery, curve, structure, structure_length: meters * 1_000, axle_limit }
}

fn left(meters: Int) -> Curve { :left(meters * 1_000) }

fn right(meters: Int) -> Curve { :right(meters * 1_000) }

fn arch(radius: Distance, shoulder: Distance) -> Structure { :tunnel(Arch { radius, shoulder }) }

fn walls(
  inside: Distance,
  outside: Distance,
  height: Distance,
  roof: Distance? = none,
) -> Structure {
  :walls(Walls {
    inside: Wall { distance: inside, height },
    outside: Wall { distance: outside, height },
    roof,
  })
}

fn portal(inside: Distance, outside: Distance, roof: Distance) -> Structure {
  walls(inside, outside, height: roof, roof: roof)
}

// A halt has a platform on each side, and the one that isn't named is set well back.
fn platform(inside: Distance = 2_000, outside: Distance = 2_000) -> Structure {
  walls(inside, outside, height: 915)
}
