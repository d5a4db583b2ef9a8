// The own line's sections, with a row of fields for each.
import icons { Icon }
import extra/sortable { Sortable }
import ../design
import ../format
import ../rules/line_table { Column }
import ../rules/own_line { Entry, OwnLine, Turn, max_sections }
import ./field { Field }

data Listed { id: Int, index: Int, name: Text, entry: Entry }

pub view SectionEditor() {
  // There's an id for each place that a line can have. One moves with its section, so the focus and
  // any refused text do too.
  var ids = List.filled_by(max_sections, it => Int(it))

  live route = design.own.route()
  live listed = List.filled_by(design.own.entries.size, index => Listed {
    id: @ids[index],
    index,
    name: format.section_name(@route, index),
    entry: design.own.entries[index],
  })

  fn add() {
    design.change_own(design.own.with_added(own_line.stock_entry) else return)
    Window.focus("field-{design.own.entries.size}-title")
  }

  fn remove(index: Int) {
    design.change_own(design.own.without(index) else return)
    freed = @ids.remove(index)
    @ids.push(freed)
    last = design.own.entries.size - 1
    Window.focus(if last == 0 { "add-section" } else { "remove-{min(index, last)}" })
  }

  fn move(from: Int, to: Int) {
    design.change_own(design.own.with_moved(from, to))
    moved = @ids.remove(from)
    @ids.insert(to, moved)
  }

  <section class="panel editor" aria-labelledby="sections-title">
    <hgroup>
      <h2 id="sections-title">"Sections"</h2>
      <p class="hint">
        "Left and right are as seen along the line. A wall is measured from the track's middle, and heights from the rails. An arch is a tunnel's radius, above its upright shoulder."
      </p>
    </hgroup>
    <Sortable
      class="entries"
      items={@listed}
      id={it => it.id}
      name={it => it.name}
      label="Sections"
      by_handle_only={true}
      on.move={move(value.from.index, value.to.index)}
    >
      view row(it) {
        <div class="entry">
          <strong>{it.index + 1}</strong>
          <EntryFields index={it.index} entry={it.entry}/>
          <button
            id="remove-{it.index}"
            class="ghost icon small"
            aria-label="Remove section {it.index + 1}"
            data-tip="Remove"
            disabled={@listed.size == 1}
            on.click={remove(it.index)}
          >
            <Icon name={icons.x}/>
          </button>
        </div>
      }
    </Sortable>
    <div class="row">
      <button id="add-section" disabled={@listed.size == max_sections} on.click={add()}>
        <Icon name={icons.plus}/>"Add a section"
      </button>
      <p class="hint">"A line has 1 to {max_sections} sections. Move one by its handle."</p>
    </div>
  </section>
}

fn change_entry(index: Int, entry: Entry) { design.change_own(design.own.with_entry(index, entry)) }

type Structure = walls | tunnel

view EntryFields(index: Int, entry: Entry) {
  live structure: Structure = if entry.profile is :tunnel(_) { :tunnel } else { :walls }

  fn rebuild(chosen: Structure) {
    if chosen == @structure { return }
    profile = if chosen == :tunnel { own_line.stock_tunnel } else { own_line.stock_walls }
    change_entry(index, Entry { ..entry, profile })
  }

  <div class="fields">
    <Cell index={index} entry={entry} column={:title}/>
    <label>
      <span>"Turn"</span>
      <select
        aria-label="Turn of section {index + 1}"
        value={entry.turn}
        on.change={change_entry(index, entry.with_turn(value))}
      >
        for turn in Turn.all { <option value={turn.name}>{turn.name}</option> }
      </select>
    </label>
    if entry.turn == :straight {
      <label>
        <span>"Radius, m"</span><input aria-label="Radius of section {index + 1}" disabled/>
      </label>
    } else {
      <Cell index={index} entry={entry} column={:radius}/>
    }
    <Cell index={index} entry={entry} column={:axle_limit}/>
    <label>
      <span>"Structure"</span>
      <select
        aria-label="Structure of section {index + 1}"
        value={@structure}
        on.change={rebuild(value)}
      >
        for choice in Structure.all { <option value={choice.name}>{choice.name}</option> }
      </select>
    </label>
    if @structure == :tunnel {
      for column in line_table.arch_columns { <Cell index={index} entry={entry} column={column}/> }
    } else {
      for column in line_table.wall_columns { <Cell index={index} entry={entry} column={column}/> }
      <Cell index={index} entry={entry} column={:roof}/>
    }
  </div>
}

fn with_cell(index: Int, column: Column, text: Str) -> OwnLine? {
  design.own.with_entry(index, try line_table.with_cell(design.own.entries[index], column, text))
}

view Cell(index: Int, entry: Entry, column: Column) {
  <Field
    column={column}
    row={index + 1}
    label="{column.label} of section {index + 1}"
    accepted={line_table.cell(entry, column)}
    line_with={text => with_cell(index, column, text)}
  />
}
