// Each route's declared delay, against the budget.
import fields
import extra/data_table
import ../figures
import ../notation/sketch { Sketch }
import ../signal/chain { Id }
import ../signal/routes { Route, Routes }

data Row { number: Int, name: Text, samples: Int }

Row is fields.Fields

fn row_id(row: Row) -> Text { "{row.number}" }

// As in "16 + 56 = 72".
fn addition(route: Route) -> Text {
  terms: List<Text> = route.delays().map(delay => "{delay}")
  if terms.size < 2 { "{route.samples}" } else { "{terms.join(" + ")} = {route.samples}" }
}

fn standing(samples: Int, allowed: Int) -> Text {
  if samples > allowed { return "{figures.samples(samples - allowed)} over" }
  if samples == allowed { "just fits" } else { "{allowed - samples} to spare" }
}

// `on.trace` gives the branches of the route that the pointer or the focus is on.
pub view RouteList(sketch: Sketch, routes: Routes, on.trace: List<Id>?) {
  live allowed = sketch.budget?.as_budget(sketch.rate)
  live rows = List.filled_by(routes.all.size, number => {
    Row { number, name: routes.all[number].name(), samples: routes.all[number].samples }
  })

  live longest = @rows.map(row => row.samples).max() else 0
  live columns = [
    data_table.column("name", "Route", cell_class: "wrap"),
    data_table.column("samples", "Samples", cell_class: "wrap"),
    data_table.column("time", "Time", numeric: true, has_data: false),
    data_table.column("budget", "Budget", has_data: false),
  ]
  live table = data_table.table(@rows, row_id, @columns)

  <section class="routes">
    <data_table.Table table={@table} label="Routes" on.pointerleave={on.trace(none)}>
      view row(index, row) {
        route = routes.all.get(row.record.number) else return
        <data_table.TableRow
          table={@table}
          index={index}
          row={row}
          tabindex="0"
          on.pointermove={on.trace(route.branches())}
          on.focus={on.trace(route.branches())}
          on.blur={on.trace(none)}
        >
          view cell(record, field) {
            match field {
              "name" => "{record.name}"
              "samples" => "{addition(route)}"
              "time" => "{figures.time(record.samples, sketch.rate)}"
              else => if @allowed is some(allowed) {
                <Meter samples={record.samples} allowed={allowed} longest={@longest}/>
              } else {
                "none"
              }
            }
          }
        </data_table.TableRow>
      }
    </data_table.Table>
    // The footer also chooses the size of a page, so it stays while a large one holds every row.
    if @table.page_count > 1 or @rows.size > data_table.Query {}.page_size {
      <data_table.Footer table={@table}/>
    }
  </section>
}

view Meter(samples: Int, allowed: Int, longest: Int) {
  scale = 100.0 / F64(max(max(longest, allowed), 1))

  <span class="meter" class.late={samples > allowed}>
    <span class="track">
      <span class="used" style.width="{F64(samples) * scale}%"></span>
      <span class="limit" style.left="{F64(allowed) * scale}%"></span>
    </span>
    {standing(samples, allowed)}
  </span>
}
