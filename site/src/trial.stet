// The trial run: where the wagon is on the line, and whether it's moving.
import ./design
import ./drawing/track { Track }

// In millimeters a second.
const speed = 15_000.0

// How far along the line the wagon's middle is.
pub var distance = 0.0
pub var is_running = false

pub live ground = Track(design.route)
pub live stretch = @ground.stretch_at(@distance)
pub live finding = design.offer.findings[@stretch.index]
pub live stance = @ground.stance(design.wagon.frame, @distance)

pub live is_at_structure = {
  half = F64(design.wagon.frame.length) / 2.0
  @stretch.structure_start() - half <= @distance <= @stretch.structure_end() + half
}

// A line opens at its tightest spot, since that's the first thing to see. So does one whose
// sections have changed, since the wagon's place may be gone.
task open_line {
  restart on design.line, design.route.sections

  visit_tightest()
}

task roll {
  run while @is_running

  var last_frame = await Window.next_frame()
  while @distance < @ground.length() {
    now = await Window.next_frame()

    // A hidden tab gets no frames, and the wagon shouldn't leap ahead when it's shown again.
    seconds = min(now - last_frame, 250.0) / 1_000.0
    last_frame = now
    @distance = min(@distance + speed * seconds, @ground.length())
  }

  @is_running = false
}

pub fn stop_at(wanted: F64) {
  @is_running = false
  @distance = wanted.clamp(0.0, @ground.length())
}

pub fn visit(index: Int) { stop_at(@ground.stretches[index].middle()) }

pub fn visit_tightest() {
  tightest = design.offer.tightest()
  visit(design.offer.findings.find(tightest) else panic("the tightest finding is one of them"))
}

// At the end of the line, the run starts over.
pub fn toggle() {
  if @distance >= @ground.length() { @distance = 0.0 }
  @is_running = not @is_running
}
