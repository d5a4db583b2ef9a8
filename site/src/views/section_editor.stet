// The own line's sections, with a row of fields for each.
import icons { Icon }
import extra/sortable { Sortable }
import ../design
import ../edits
import ../format
import ../rules/edited_line { EditedSection }
import ../rules/line_table { Column }
import ../rules/own_line { Turn, max_sections }
import ../rules/set_aside { StructureKind }
import ./field { Field }

data Listed { index: Int, name: Text, section: EditedSection }

pub view SectionEditor() {
  live route = design.own.route()
  live listed = List.filled_by(design.own.entries.size, index => Listed {
    index,
    name: format.section_name(@route, index),
    section: design.edited.sections[index],
  })

  fn add() {
    edits.change_own(design.edited.with_added(own_line.stock_entry) else return)
    added = design.edited.sections.last() else panic("a line has a section")
    Window.focus(field.element_id(:cell(added.id, :title)))
  }

  fn remove(index: Int) {
    edits.change_own(design.edited.without(index) else return)
    last = design.own.entries.size - 1
    Window.focus(if last == 0 { "add-section" } else { "remove-{min(index, last)}" })
  }

  <section class="panel editor" aria-labelledby="sections-title">
    <hgroup>
      <h2 id="sections-title">"Sections"</h2>
      <p class="hint">
        "Left and right are as seen along the line. A wall is measured from the track's middle, and heights from the rails. An arch is a tunnel's radius, above its upright shoulder."
      </p>
    </hgroup>
    <Sortable
      class="entries"
      items={@listed}
      id={it => it.section.id}
      name={it => it.name}
      label="Sections"
      by_handle_only={true}
      on.move={edits.change_own(design.edited.with_moved(value.from.index, value.to.index))}
    >
      view row(it) {
        <div class="entry">
          <strong>{it.index + 1}</strong>
          <EntryFields index={it.index} section={it.section}/>
          <button
            id="remove-{it.index}"
            class="ghost icon small"
            aria-label="Remove section {it.index + 1}"
            data-tip="Remove"
            disabled={@listed.size == 1}
            on.click={remove(it.index)}
          >
            <Icon name={icons.x}/>
          </button>
        </div>
      }
    </Sortable>
    <div class="row">
      <button id="add-section" disabled={@listed.size == max_sections} on.click={add()}>
        <Icon name={icons.plus}/>"Add a section"
      </button>
      <p class="hint">"A line has 1 to {max_sections} sections. Move one by its handle."</p>
    </div>
  </section>
}

view EntryFields(index: Int, section: EditedSection) {
  <div class="fields">
    <Cell index={index} section={section} column={:title}/>
    <label>
      <span>"Turn"</span>
      <select
        aria-label="Turn of section {index + 1}"
        value={section.entry.turn}
        on.change={edits.change_own(design.edited.with_turn(index, value))}
      >
        for turn in Turn.all { <option value={turn.name}>{turn.name}</option> }
      </select>
    </label>
    if line_table.has_field(section.entry, :radius) {
      <Cell index={index} section={section} column={:radius}/>
    } else {
      <label>
        <span>"Radius, m"</span><input aria-label="Radius of section {index + 1}" disabled/>
      </label>
    }
    <Cell index={index} section={section} column={:axle_limit}/>
    <label>
      <span>"Structure"</span>
      <select
        aria-label="Structure of section {index + 1}"
        value={set_aside.kind_of(section.entry)}
        on.change={edits.change_own(design.edited.with_structure(index, value))}
      >
        for choice in StructureKind.all { <option value={choice.name}>{choice.name}</option> }
      </select>
    </label>
    for column in line_table.structure_columns {
      if line_table.has_field(section.entry, column) {
        <Cell index={index} section={section} column={column}/>
      }
    }
  </div>
}

view Cell(index: Int, section: EditedSection, column: Column) {
  <Field
    place={:cell(section.id, column)}
    label="{column.label} of section {index + 1}"
    accepted={line_table.cell(section.entry, column)}
  />
}
