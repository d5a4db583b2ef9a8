// A slider that reports each move of a gesture, and then its end.

pub view Slider(
  label: Str,
  reading: Str,
  position: Int,
  low: Int,
  high: Int,
  step: Int,
  on.move: Int,
  on.settle: Int,
) {
  <label class="slider">
    <span aria-hidden="true"><span>{label}</span><strong>{reading}</strong></span>
    <input
      type="range"
      aria-label={label}
      aria-valuetext={reading}
      min={low}
      max={high}
      step={step}
      value={position}
      on.input={on.move(value)}
      on.change={on.settle(value)}
    />
  </label>
}
