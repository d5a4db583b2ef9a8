// A text field of the own line. `accepted` is what the line has at that place.
import ../rules/edited_line { Place }
import ../typing

pub fn element_id(place: Place) -> HtmlName {
  match place {
    :line_name => "field-line-name"
    :cell(section_id, column) => "field-{section_id}-{column.name}"
  }
}

pub view Field(place: Place, label: Str, accepted: Str) {
  live column = place.column()
  live typed = typing.typed_at(place)
  live is_refused = @typed?.is_refused else false

  <label class="column-{@column.name}">
    <span>
      if @column.unit.is_empty() { {@column.label} } else { "{@column.label}, {@column.unit}" }
    </span>
    <input
      id={element_id(place)}
      aria-label={label}
      aria-invalid={@is_refused}
      aria-describedby="{element_id(place)}-refused"
      inputmode={if @column == :title { "text" } else { "decimal" }}
      placeholder={if @column == :roof { "Open sky" } else { "" }}
      autocomplete="off"
      value={@typed?.text else accepted}
      on.input={typing.hear(place, value)}
      on.focus={typing.end_step()}
      on.blur={typing.leave_field()}
      on.keydown.enter={typing.leave_field()}
      on.keydown.escape={typing.give_up(place)}
    />
  </label>
  if @is_refused {
    <p class="refused" id="{element_id(place)}-refused" role="alert">
      "{@column.label} {@column.advice()}. Until then, it stays {if accepted.is_empty() { "blank" } else { accepted }}."
    </p>
  }
}
