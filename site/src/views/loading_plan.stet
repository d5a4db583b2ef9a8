// The wagon from the side, where containers are dragged from mount to mount.
import ../design
import ../drawing/side_view { Chassis, ContainerSide, picture_width }
import ../edits
import ../format
import ../rules/container { Mount }
import ../rules/loading
import ../rules/wagon { Wagon }
import ../rules/weight { End }

// A drag remembers the wagon that it began on, and ends if anything else changes that.
data Grip { wagon: Wagon, index: Int, pointer: Int, start_x: F64 }

pub view LoadingPlan() {
  var grip: Grip? = none

  fn lift(index: Int, event: PointerEvent) {
    if event.button != 0 or @grip is not none { return }
    @grip = Grip { wagon: design.settled, index, pointer: event.id, start_x: event.client_x }
  }

  fn carry(event: PointerEvent) {
    held = @grip else return
    if event.id != held.pointer { return }
    if held.wagon != design.settled { return let_go() }
    moved = ((event.client_x - held.start_x) * F64(picture_width) / event.width).to_int_clamped(
      -99_000,
      99_000,
    )
    design.preview(
      loading.move(held.wagon, held.index, held.wagon.containers[held.index].center() + moved)
    )
  }

  fn set_down(event: PointerEvent) {
    if @grip?.pointer != event.id { return }
    edits.change_wagon(design.wagon)
    @grip = none
  }

  fn let_go() {
    design.drop_preview()
    @grip = none
  }

  task cancel_on_escape {
    run while @grip is not none

    await Window.wait_for_key("Escape")
    let_go()
  }

  <svg
    class="drawing side-view loading-plan"
    viewBox="{-picture_width / 2} -4600 {picture_width} 8500"
    role="img"
    aria-label="The wagon from the side, with its mounts"
    on.pointermove={carry(event)}
    on.pointerup={set_down(event)}
    on.pointercancel={let_go()}
  >
    <Chassis frame={design.wagon.frame}/>
    for index, container in design.wagon.containers key index {
      <ContainerSide
        container={container}
        index={index}
        deck={design.wagon.frame.height}
        class.held={@grip?.index == index}
        on.pointerdown={lift(index, event)}
        on.pointermove={}
      />
    }
    for end in End.all { <AxleLoad wagon={design.wagon} end={end}/> }
    for mount in Mount.all { <MountRow wagon={design.wagon} mount={mount}/> }
  </svg>
}

view AxleLoad(wagon: Wagon, end: End) {
  live load = weight.axle_load(wagon, end)
  live is_over = design.offer.findings.any(it => @load > it.axle_limit)

  <text class="axle-load" class.fails={@is_over} x={end.sign * wagon.frame.spacing / 2} y="720">
    "{end.label}: {format.load(@load)} an axle"
  </text>
}

// Each mount is marked at its center. One that's in use reaches out to its pins.
view MountRow(wagon: Wagon, mount: Mount) {
  <g class="mounts" data-mount={mount} transform="translate(0 {1_650 + 780 * Int(mount)})">
    <path class="lane" d="M{-picture_width / 2 + 1_500} 0H{picture_width / 2 - 1_500}"/>
    <text x={-picture_width / 2 + 400} y="120">{mount.label}</text>
    for station in loading.stations(wagon.frame, mount) {
      <circle class="mount" cx={station * container.station_pitch} r="150"/>
    }
    for index, it in wagon.containers key index {
      if it.kind.mount == mount {
        <g class="in-use kind-{it.kind.name}" transform="translate({it.center()} 0)">
          <path d="M{-mount.pin_span / 2} -220V0H{mount.pin_span / 2}V-220"/>
          <circle r="200"/>
        </g>
      }
    }
  </g>
}
