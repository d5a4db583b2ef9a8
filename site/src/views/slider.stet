// A slider that reports each move of a gesture, and then its end. It shows its label, unless it's
// given a shorter caption.
//
// A browser reports a change at each repeat of a held key. Here those are moves of one gesture,
// which ends when the key is let go or the focus leaves.

pub view Slider(
  label: Str,
  caption: Str = "",
  reading: Str,
  position: Int,
  low: Int,
  high: Int,
  step: Int,
  on.move: Int,
  on.settle: Int,
) {
  var is_key_held = false

  fn let_key_go(last: Str) {
    if not @is_key_held { return }
    @is_key_held = false
    on.settle(last.to_int() else panic("a slider's value is a whole number"))
  }

  <label class="slider">
    <span aria-hidden="true">
      <span>
        {if caption.is_empty() { label } else { caption }}
      </span>
      <strong>{reading}</strong>
    </span>
    <input
      type="range"
      aria-label={label}
      aria-valuetext={reading}
      min={low}
      max={high}
      step={step}
      value={position}
      on.input={on.move(value)}
      on.change={if not @is_key_held { on.settle(value) }}
      on.keydown={
        if event.key.starts_with("Arrow") or event.key.starts_with("Page") { @is_key_held = true }
      }
      on.keyup={let_key_go(value)}
      on.blur={let_key_go(value)}
    />
  </label>
}
