// A slider that reports each move of a gesture, and then its end. It shows its label, unless it's
// given a shorter caption.

pub view Slider(
  label: Str,
  caption: Str = "",
  reading: Str,
  position: Int,
  low: Int,
  high: Int,
  step: Int,
  on.move: Int,
  on.settle: Int,
) {
  <label class="slider">
    <span aria-hidden="true">
      <span>
        {if caption.is_empty() { label } else { caption }}
      </span>
      <strong>{reading}</strong>
    </span>
    <input
      type="range"
      aria-label={label}
      aria-valuetext={reading}
      min={low}
      max={high}
      step={step}
      value={position}
      on.input={on.move(value)}
      on.change={on.settle(value)}
    />
  </label>
}
