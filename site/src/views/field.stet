// A text field of the own line. `accepted` is what the line has there, and `line_with` gives the
// line with other text there, or none if that's refused.
import ../edits
import ../refusals { Place }
import ../rules/edited_line { EditedLine }
import ../typing

pub view Field(
  place: Place,
  label: Str,
  accepted: Str,
  line_with: fn(Text) -> EditedLine?,
  row: Int = 0,
) {
  // Accepted text shows as it was typed until the field is left.
  var typed: Text? = none

  live column = place.column
  live refused = refusals.texts.get(place).map(it => Text(it))

  fn hear(text: Str) {
    next = line_with(text)
    @typed = Text(text)
    if next is none { refusals.remember(place, text) } else { refusals.forget(place) }
    typing.try_out(next)
  }

  // Text that's refused stays, to be mended.
  fn finish() {
    typing.end()
    @typed = none
  }

  fn give_up() {
    typing.try_out(none)
    refusals.forget(place)
    @typed = none
  }

  task follow_line {
    restart on edits.replacements

    @typed = none
  }

  <label class="column-{@column.name}">
    <span>
      if @column.unit.is_empty() { {@column.label} } else { "{@column.label}, {@column.unit}" }
    </span>
    <input
      id="field-{row}-{@column.name}"
      aria-label={label}
      aria-invalid={@refused is not none}
      aria-describedby="refused-{row}-{@column.name}"
      inputmode={if @column == :title { "text" } else { "decimal" }}
      placeholder={if @column == :roof { "Open sky" } else { "" }}
      autocomplete="off"
      value={@refused else (@typed else accepted)}
      on.input={hear(value)}
      on.focus={typing.end()}
      on.blur={finish()}
      on.keydown.enter={finish()}
      on.keydown.escape={give_up()}
    />
  </label>
  if @refused is not none {
    <p class="refused" id="refused-{row}-{@column.name}" role="alert">
      "{@column.label} {@column.advice()}. Until then, it stays {if accepted.is_empty() { "blank" } else { accepted }}."
    </p>
  }
}
