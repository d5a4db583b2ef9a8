// The screen that edits the engineer's own line.
import icons { Icon }
import widgets/toasts
import ../clipboard
import ../design
import ../edits
import ../lines
import ../rules/line_table { Column, Mistake }
import ./field { Field }
import ./section_editor { SectionEditor }

// These outlast the screen, so that a look at another doesn't lose a paste that's being mended.
var pasted = ""
var mistakes = List<Mistake>()

pub view LinePage() {
  <section class="panel editor" aria-labelledby="line-title">
    <h2 id="line-title">"Your own line"</h2>
    <div class="fields">
      <Field place={:line_name} label="Name of the line" accepted={design.own.name}/>
    </div>
    <div class="row">
      "Replace it with a copy of"
      for route in lines.fixed_routes key route.name {
        <button
          class="small"
          aria-label="Copy {route.name}"
          on.click={edits.replace_entries(lines.entries_of(route))}
        >
          {route.name}
        </button>
      }
    </div>
    if design.line != :own {
      <p class="hint">
        "The verdict above is for {design.route.name}, which is fixed. An edit here chooses your own line."
      </p>
    }
  </section>
  <Spreadsheet/>
  <SectionEditor/>
}

fn use_pasted() {
  entries = line_table.read(@pasted) catch paste {
    @mistakes = paste.mistakes
    return
  }

  edits.replace_entries(entries)
  (@pasted, @mistakes) = ("", [])
  toasts.show(
    "The line now has the {entries.size.with_noun("section")} that you pasted.",
    kind: :success,
  )
}

action copy_table() {
  skip if running

  await clipboard.put(
    line_table.write(design.own.entries),
    done: "The sections are copied.",
    refused: "This browser wouldn't copy the table.",
  )
}

view Spreadsheet() {
  <section class="panel editor" aria-labelledby="paste-title">
    <hgroup>
      <h2 id="paste-title">"Paste a survey"</h2>
      <p class="hint" id="paste-hint">
        "Copy a row for each section, with these columns: {Column.all.map(it => it.label).join(", ")}."
      </p>
    </hgroup>
    <textarea
      aria-label="Rows from a spreadsheet"
      aria-describedby="paste-hint"
      rows="4"
      spellcheck="false"
      value={edit @pasted}
    ></textarea>
    <div class="row">
      <button class="primary" on.click={use_pasted()}>"Replace the sections"</button>
      <button on.click={copy_table()}><Icon name={icons.clipboard_copy}/>"Copy as table"</button>
    </div>
    if not @mistakes.is_empty() {
      <div class="alert danger" role="alert">
        <strong>"The line hasn't changed. Mend these, and try again."</strong>
        <ul class="paste-faults">
          for index, mistake in @mistakes key index { <li>{mistake.describe()}</li> }
        </ul>
      </div>
    }
  </section>
}
