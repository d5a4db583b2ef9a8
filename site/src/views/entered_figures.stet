// An own line's figures as they were entered, for the customer to check against the survey.
import fields
import extra/data_table
import ../rules/line_table { Column }
import ../rules/own_line { Entry }
import ./section_table { every_row }

data EnteredRow { number: Int, cells: List<Text> }

pub EnteredRow is fields.Fields

pub view EnteredFigures(entries: List<Entry>) {
  live rows = List.filled_by(entries.size, index => EnteredRow {
    number: index + 1,
    cells: Column.all.map(it => line_table.cell(entries[index], it)),
  })

  live columns = Column.all.map(
    it => data_table.column(
      it.name,
      it.label,
      sortable: false,
      numeric: not it.unit.is_empty(),
      has_data: false,
    )
  )
  live table = data_table.table(@rows, row => "{row.number}", @columns, query: every_row)

  <section class="entered">
    <h3>"Figures entered"</h3>
    <p class="hint">
      "Please check these against the survey. Radii of curves are in meters, axle limits in tonnes, and the rest in millimeters. Left and right are as seen along the line, from the track's middle. Walls with no roof are under open sky."
    </p>
    <data_table.Table table={@table} label="Figures entered for each section">
      view cell(row, field) {
        column = Column.from_name(field) else return
        if column == :title { "{row.number}. {row.cells[0]}" } else { "{row.cells[Int(column)]}" }
      }
    </data_table.Table>
  </section>
}
