// The wagon from the side, with its front to the right. The top of the rails is at y = 0.
import ../format
import ../rules/container { Container, Kind }
import ../rules/frame { Frame }
import ../rules/wagon { Wagon }
import ../units { Units }

// Every wagon is drawn at one scale, in a picture that has room for the longest.
pub const picture_width = 28_000

pub view Portrait(wagon: Wagon, label: Str, units: Units = :metric) {
  <svg
    class="drawing side-view"
    viewBox="{-picture_width / 2} -4400 {picture_width} 4700"
    role="img"
    aria-label={label}
  >
    <Chassis frame={wagon.frame}/>
    for index, container in wagon.containers key index {
      <ContainerSide container={container} index={index} deck={wagon.frame.height} units={units}/>
    }
  </svg>
}

pub view Chassis(frame: Frame) {
  live half = frame.length / 2
  live belly = frame.spacing / 2 - frame.bogie.wheelbase / 2 - 700

  <rect class="track" x={-picture_width / 2} width={picture_width} height="130"/>
  <BogieSide frame={frame} center={-frame.spacing / 2}/>
  <BogieSide frame={frame} center={frame.spacing / 2}/>
  <g transform="translate(0 {-frame.height})">
    <path
      class="steel"
      d="M{-@half - 380} 90H{@half + 380}v140H{-@half - 380}Z M{-@half - 450} -20h80v360h-80Z M{@half + 370} -20h80v360h-80Z"
    />
    <path
      class="deck"
      d="M{-@half} 0H{@half}V280H{@belly}l-700 300H{700 - @belly}l-700 -300H{-@half}Z"
    />
  </g>
}

view BogieSide(frame: Frame, center: Int) {
  live radius = frame.wheels().diameter / 2
  live half = frame.bogie.wheelbase / 2

  <g class="bogie" transform="translate({center} {-@radius})">
    for axle in frame.bogie.axle_positions() { <circle class="wheel" cx={axle} r={@radius - 30}/> }
    <path
      class="steel"
      d="M{-@half - 240} 90l100 -250H-300V{@radius - frame.height}H300V-160H{@half + 140}l100 250Z"
    />
    for axle in frame.bogie.axle_positions() { <circle class="hub" cx={axle} r="90"/> }
  </g>
}

pub view ContainerSide(container: Container, index: Int, deck: Int, units: Units = :metric, ...g) {
  live kind = container.kind

  <g
    class="load kind-{@kind.name}"
    transform="translate({container.center()} {-deck - @kind.height})"
    ...
  >
    <Shell kind={@kind}/>
    for pin in [-@kind.mount.pin_span / 2, @kind.mount.pin_span / 2] {
      <rect class="steel" x={pin - 90} y={@kind.height - 150} width="180" height="150"/>
    }
    <text y={@kind.height / 2 - 100}>"{format.letter(index)} · {@kind.label}"</text>
    <text class="weight" y={@kind.height / 2 + 620}>{units.load(container.weight)}</text>
  </g>
}

view Shell(kind: Kind) {
  live half = kind.length / 2

  if kind == :tank_20 {
    <rect
      class="container"
      x={100 - @half}
      y="180"
      width={kind.length - 200}
      height={kind.height - 360}
      rx="900"
    />
    <rect class="cage" x={60 - @half} y="60" width={kind.length - 120} height={kind.height - 120}/>
  } else {
    <rect class="container" x={-@half} width={kind.length} height={kind.height} rx="40"/>
    <rect
      class="corrugation"
      x={260 - @half}
      y="170"
      width={kind.length - 520}
      height={kind.height - 340}
    />
  }
}
