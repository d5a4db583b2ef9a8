// The wagon from above, to scale, with the line moving under it.
import ../design
import ../format
import ../rules/clearance
import ../rules/frame { Bogie, deck_width }
import ../rules/route { Side }
import ../rules/wagon { Wagon }
import ../trial
import ./landscape { ArchOverhang, Rails, Surroundings, half_gauge }
import ./svg
import ./track { Pose, toward }

// The track is drawn this far beyond each end of the line.
const run_off = 30_000.0

// A label stays this near to the middle, so that a narrow screen doesn't cut it off.
const label_limit = 11_000

pub view TopView() {
  // Only the sections next to this one can be in sight.
  live index = trial.stretch.index
  live nearby = trial.ground.stretches.filter(it => (it.index - @index).abs() <= 1)
  live height = clearance.height(design.wagon)

  // An own line can have further walls and sharper curves, so its picture is deeper.
  live is_deep = design.line == :own

  <svg
    class="drawing top-view"
    class.deep={@is_deep}
    viewBox={if @is_deep { "-20000 -6500 40000 13000" } else { "-20000 -5000 40000 10000" }}
    preserveAspectRatio="xMidYMid slice"
    role="img"
    aria-label="The wagon from above, at {design.section_names[@index]}"
  >
    <g transform={svg.look_from(trial.ground.pose_at(trial.distance))}>
      for stretch in @nearby { <Surroundings ground={trial.ground} stretch={stretch}/> }

      // A line can come full circle, so its ends are only drawn with their own sections.
      if @index <= 1 {
        <Rails ground={trial.ground} from={-run_off} to={0.0}/>
      }
      if @index >= trial.ground.stretches.size - 2 {
        <Rails
          ground={trial.ground}
          from={trial.ground.length()}
          to={trial.ground.length() + run_off}
        />
      }
      for stretch in @nearby {
        <Rails ground={trial.ground} from={stretch.start} to={stretch.end()}/>
      }
      for stretch in @nearby {
        <ArchOverhang ground={trial.ground} stretch={stretch} height={@height}/>
      }
      <g class="body" transform={svg.place(trial.stance.body)}><Body wagon={design.wagon}/></g>
      <BogiePlan bogie={design.wagon.frame.bogie} pose={trial.stance.rear_bogie}/>
      <BogiePlan bogie={design.wagon.frame.bogie} pose={trial.stance.front_bogie}/>
      for stretch in @nearby {
        <path
          class="center-line"
          d={svg.line_through(trial.ground.points(stretch.start, stretch.end()))}
        />
      }
      <g
        class="callouts"
        class.away={not trial.is_at_structure}
        transform={svg.place(trial.stance.body)}
      >
        <Callout side={:inside} label="Middle" room={trial.finding.clearance.middle}/>
        <Callout side={:outside} label="Ends" room={trial.finding.clearance.ends}/>
      </g>
    </g>
  </svg>
}

view Body(wagon: Wagon) {
  live length = wagon.frame.length

  <rect
    class="shadow"
    x={120 - @length / 2}
    y={160 - deck_width / 2}
    width={@length}
    height={deck_width}
  />
  <rect
    class="deck"
    x={-@length / 2}
    y={-deck_width / 2}
    width={@length}
    height={deck_width}
    rx="60"
  />
  <rect class="ribs" x={-@length / 2} y="-1000" width={@length} height="2000"/>
  for index, container in wagon.containers key index {
    kind = container.kind
    <g class="kind-{kind.name}" transform="translate({container.rear()} {-kind.width / 2})">
      <rect class="container" width={kind.length} height={kind.width} rx="50"/>
      <rect
        class="corrugation"
        x="260"
        y="170"
        width={kind.length - 520}
        height={kind.width - 340}
      />
    </g>
  }
  <path class="axis" d="M{-@length / 2} 0H{@length / 2}"/>
}

// A bogie is under the deck, and is drawn as if seen through it.
view BogiePlan(bogie: Bogie, pose: Pose) {
  <g class="bogie-plan" transform={svg.place(pose)}>
    <rect
      x={-bogie.wheelbase / 2 - 560}
      y="-1020"
      width={bogie.wheelbase + 1_120}
      height="2040"
      rx="260"
    />
    for axle in bogie.axle_positions() {
      <path d="M{axle} {-half_gauge}V{half_gauge}"/>
      <path class="wheel" d="M{axle - 400} {-half_gauge}h800 M{axle - 400} {half_gauge}h800"/>
    }
    <circle r="170"/>
  </g>
}

// Points to the spot that comes nearest to the structure on one side.
view Callout(side: Side, label: Str, room: Int) {
  live section = trial.finding.section
  live part = clearance.tightest_part(design.wagon, @section, side)
  live sign = toward(@section.curve, side)
  live along = @part.extreme(side)

  <g
    class="callout"
    class.fails={room < 0}
    transform="translate({@along} {@sign * F64(@part.half_width)})"
  >
    <path d="M0 0V{@sign * 1_700.0}"/>
    <circle class="halo" r="520"/>
    <circle r="150"/>
    <g transform="translate({@along.clamp(-label_limit, label_limit) - @along} {@sign * 2_100.0})">
      <rect x="-2700" y="-540" width="5400" height="1080" rx="540"/>
      <text y="190">"{label} {format.millimeters(room)}"</text>
    </g>
  </g>
}
