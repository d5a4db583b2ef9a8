// The own line's sections, with a row of fields for each.
import ../design
import ../rules/line_table { Column }
import ../rules/own_line { Entry, OwnLine, Turn }
import ./field { Field }

pub view SectionEditor() {
  <section class="panel editor" aria-labelledby="sections-title">
    <hgroup>
      <h2 id="sections-title">"Sections"</h2>
      <p class="hint">
        "Left and right are as seen along the line. A wall is measured from the track's middle, and heights from the rails. An arch is a tunnel's radius, above its upright shoulder."
      </p>
    </hgroup>
    <ul class="entries">
      for index, entry in design.own.entries key index {
        <li><EntryFields index={index} entry={entry}/></li>
      }
    </ul>
  </section>
}

fn change_entry(index: Int, entry: Entry) { design.change_own(design.own.with_entry(index, entry)) }

type Structure = walls | tunnel

view EntryFields(index: Int, entry: Entry) {
  live structure: Structure = if entry.profile is :tunnel(_) { :tunnel } else { :walls }

  fn rebuild(chosen: Structure) {
    if chosen == @structure { return }
    profile = if chosen == :tunnel { own_line.stock_tunnel } else { own_line.stock_walls }
    change_entry(index, Entry { ..entry, profile })
  }

  <div class="fields">
    <Cell index={index} entry={entry} column={:title}/>
    <label>
      <span>"Turn"</span>
      <select
        aria-label="Turn of section {index + 1}"
        value={entry.turn}
        on.change={change_entry(index, entry.with_turn(value))}
      >
        for turn in Turn.all { <option value={turn.name}>{turn.name}</option> }
      </select>
    </label>
    if entry.turn == :straight {
      <label>
        <span>"Radius, m"</span><input aria-label="Radius of section {index + 1}" disabled/>
      </label>
    } else {
      <Cell index={index} entry={entry} column={:radius}/>
    }
    <Cell index={index} entry={entry} column={:axle_limit}/>
    <label>
      <span>"Structure"</span>
      <select
        aria-label="Structure of section {index + 1}"
        value={@structure}
        on.change={rebuild(value)}
      >
        for choice in Structure.all { <option value={choice.name}>{choice.name}</option> }
      </select>
    </label>
    if @structure == :tunnel {
      for column in line_table.arch_columns { <Cell index={index} entry={entry} column={column}/> }
    } else {
      for column in line_table.wall_columns { <Cell index={index} entry={entry} column={column}/> }
      <Cell index={index} entry={entry} column={:roof}/>
    }
  </div>
}

fn with_cell(index: Int, column: Column, text: Str) -> OwnLine? {
  design.own.with_entry(index, try line_table.with_cell(design.own.entries[index], column, text))
}

view Cell(index: Int, entry: Entry, column: Column) {
  <Field
    column={column}
    row={index + 1}
    label="{column.label} of section {index + 1}"
    accepted={line_table.cell(entry, column)}
    line_with={text => with_cell(index, column, text)}
  />
}
