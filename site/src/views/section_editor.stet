// The own line's sections, with a row of fields for each.
import icons { Icon }
import extra/sortable { Sortable }
import ../design
import ../format
import ../refusals
import ../rules/line_table { Column }
import ../rules/own_line { Entry, OwnLine, Turn, max_sections }
import ../rules/set_aside { Structure }
import ./field { Field }

// A row's id moves with its section, so the focus and any refused text do too.
data Listed { id: Int, index: Int, name: Text, entry: Entry }

pub view SectionEditor() {
  live route = design.own.route()
  live listed = List.filled_by(design.own.entries.size, index => Listed {
    id: design.notes[index].id,
    index,
    name: format.section_name(@route, index),
    entry: design.own.entries[index],
  })

  fn add() {
    design.add_section()
    Window.focus("field-{design.own.entries.size}-title")
  }

  fn remove(index: Int) {
    design.remove_section(index)
    last = design.own.entries.size - 1
    Window.focus(if last == 0 { "add-section" } else { "remove-{min(index, last)}" })
  }

  <section class="panel editor" aria-labelledby="sections-title">
    <hgroup>
      <h2 id="sections-title">"Sections"</h2>
      <p class="hint">
        "Left and right are as seen along the line. A wall is measured from the track's middle, and heights from the rails. An arch is a tunnel's radius, above its upright shoulder."
      </p>
    </hgroup>
    <Sortable
      class="entries"
      items={@listed}
      id={it => it.id}
      name={it => it.name}
      label="Sections"
      by_handle_only={true}
      on.move={design.move_section(value.from.index, value.to.index)}
    >
      view row(it) {
        <div class="entry">
          <strong>{it.index + 1}</strong>
          <EntryFields index={it.index} entry={it.entry}/>
          <button
            id="remove-{it.index}"
            class="ghost icon small"
            aria-label="Remove section {it.index + 1}"
            data-tip="Remove"
            disabled={@listed.size == 1}
            on.click={remove(it.index)}
          >
            <Icon name={icons.x}/>
          </button>
        </div>
      }
    </Sortable>
    <div class="row">
      <button id="add-section" disabled={@listed.size == max_sections} on.click={add()}>
        <Icon name={icons.plus}/>"Add a section"
      </button>
      <p class="hint">"A line has 1 to {max_sections} sections. Move one by its handle."</p>
    </div>
  </section>
}

view EntryFields(index: Int, entry: Entry) {
  live structure = set_aside.structure_of(entry)
  live aside = design.notes[index].set_aside

  <div class="fields">
    <Cell index={index} entry={entry} column={:title}/>
    <label>
      <span>"Turn"</span>
      <select
        aria-label="Turn of section {index + 1}"
        value={entry.turn}
        on.change={design.change_section(index, @aside.turn(entry, value))}
      >
        for turn in Turn.all { <option value={turn.name}>{turn.name}</option> }
      </select>
    </label>
    if entry.turn == :straight {
      <label>
        <span>"Radius, m"</span><input aria-label="Radius of section {index + 1}" disabled/>
      </label>
    } else {
      <Cell index={index} entry={entry} column={:radius}/>
    }
    <Cell index={index} entry={entry} column={:axle_limit}/>
    <label>
      <span>"Structure"</span>
      <select
        aria-label="Structure of section {index + 1}"
        value={@structure}
        on.change={design.change_section(index, @aside.rebuild(entry, value))}
      >
        for choice in Structure.all { <option value={choice.name}>{choice.name}</option> }
      </select>
    </label>
    if @structure == :tunnel {
      for column in line_table.arch_columns { <Cell index={index} entry={entry} column={column}/> }
    } else {
      for column in line_table.wall_columns { <Cell index={index} entry={entry} column={column}/> }
      <Cell index={index} entry={entry} column={:roof}/>
    }
  </div>
}

fn with_cell(index: Int, column: Column, text: Str) -> OwnLine? {
  design.own.with_entry(index, try line_table.with_cell(design.own.entries[index], column, text))
}

view Cell(index: Int, entry: Entry, column: Column) {
  <Field
    place={refusals.place_of(index, column)}
    row={index + 1}
    label="{column.label} of section {index + 1}"
    accepted={line_table.cell(entry, column)}
    line_with={text => with_cell(index, column, text)}
  />
}
