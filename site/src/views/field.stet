// A text field of the own line. `accepted` is what the line has there, and `line_with` gives the
// line with other text there, or none if that's refused.
import ../design
import ../rules/line_table { Column }
import ../rules/own_line { OwnLine }

pub view Field(
  column: Column,
  label: Str,
  accepted: Str,
  line_with: fn(Text) -> OwnLine?,
  row: Int = 0,
) {
  var typed: Text? = none
  var is_refused = false

  fn hear(text: Str) {
    next = line_with(text)
    (@typed, @is_refused) = (Text(text), next is none)
    design.type_own(next)
  }

  // Text that's refused stays, to be mended.
  fn finish() {
    design.end_typing()
    if not @is_refused { @typed = none }
  }

  fn forget() { (@typed, @is_refused) = (none, false) }

  task follow_line {
    restart on design.replacements

    forget()
  }

  <label class="column-{column.name}">
    <span>
      if column.unit.is_empty() { {column.label} } else { "{column.label}, {column.unit}" }
    </span>
    <input
      id="field-{row}-{column.name}"
      aria-label={label}
      aria-invalid={@is_refused}
      aria-describedby="refused-{row}-{column.name}"
      inputmode={if column == :title { "text" } else { "decimal" }}
      placeholder={if column == :roof { "Open sky" } else { "" }}
      autocomplete="off"
      value={@typed else accepted}
      on.input={hear(value)}
      on.focus={design.end_typing()}
      on.blur={finish()}
      on.keydown.enter={finish()}
      on.keydown.escape={
        design.type_own(none)
        forget()
      }
    />
  </label>
  if @is_refused {
    <p class="refused" id="refused-{row}-{column.name}" role="alert">
      "{column.label} {column.advice()}. Until then, it stays {if accepted.is_empty() { "blank" } else { accepted }}."
    </p>
  }
}
