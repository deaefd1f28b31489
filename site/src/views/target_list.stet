// Each target, against the output's level in its band.
import fields
import extra/data_table
import ../figures
import ../signal/checks { Check }
import ../signal/prescription { Tolerance, most_targets }

data Row {
  hertz: F64,
  pitch: Text,
  wanted: Text,
  level: Text,
  difference: Text,
  standing: Text,
  is_met: Bool,
}

Row is fields.Fields

fn row_for(check: Check) -> Row {
  Row {
    hertz: check.target.hertz,
    pitch: figures.exact_hertz(check.target.hertz),
    wanted: "{figures.signed(check.target.decibels, 3)} dB",
    level: match check.level {
      :of(level) => figures.decibels(level)
      :silent => "silent"
      :unknown => "too fine or too large"
    },
    difference: check.difference().map(gap => figures.decibels(gap)) else "none",
    standing: check.standing().label,
    is_met: check.standing() == :met,
  }
}

fn row_id(row: Row) -> Text { row.pitch }

// The targets stay in the order of their pitches, all on one page.
const one_page = data_table.Query { page_size: most_targets }

pub view TargetList(checks: [Check], tolerance: Tolerance, on.pick: F64) {
  live rows = checks.map(check => row_for(check))
  live columns = [
    data_table.column("pitch", "Target", sortable: false),
    data_table.column("wanted", "Wanted", sortable: false, numeric: true),
    data_table.column("level", "Level", sortable: false, numeric: true),
    data_table.column("difference", "Difference", sortable: false, numeric: true),
    data_table.column("standing", "Standing (±{figures.plain(tolerance, 3)} dB)", sortable: false),
  ]
  live table = data_table.table(@rows, row_id, @columns, one_page)

  <section class="targets">
    <data_table.Table table={@table} label="Targets">
      view cell(record, field) {
        match field {
          "pitch" => <button class="plain row-link" on.click={on.pick(record.hertz)}>
            {record.pitch}
          </button>
          "standing" => <span class.unmet={not record.is_met}>{record.standing}</span>
          else => "{@table.cell_text(record, field)}"
        }
      }
    </data_table.Table>
  </section>
}
