// A table of every holdup.
import fields
import extra/data_table { column }
import ../rules/clock
import ../rules/holdups { Holdup }
import ../rules/plan { Plan }
import ../shown
import ./tag { BatchTag }
import ./words

// `minutes` is only for sorting, where a wait that never ends is the longest.
data Row {
  batch: Int,
  stage: Text,
  vessel: Text,
  from: Int,
  minutes: Int,
  length: Text,
  cause: Text,
  is_overdue: Bool,
}

Row is fields.Fields

fn row_for(plan: Plan, holdup: Holdup) -> Row {
  Row {
    batch: holdup.batch,
    stage: plan.recipe_of(holdup.batch).stages[holdup.stage].name,
    vessel: plan.vessel(holdup.vessel).name,
    from: holdup.from,
    minutes: holdup.minutes() else Int.max_value(),
    length: words.wait_length(holdup),
    cause: words.cause(plan, holdup),
    is_overdue: holdup.expiry is not none,
  }
}

pub view Waits() {
  live rows = shown.outcome.holdups.map(holdup => row_for(shown.plan, holdup))
  live columns = [
    column("batch", "Batch", width: 90),
    column("stage", "After", width: 190),
    column("vessel", "Blocks", width: 170),
    column("from", "From", width: 130),
    column("minutes", "For", width: 150),
    column("cause", "Waiting for", cell_class: "wrap"),
  ]
  live table = data_table.table(
    @rows,
    row => "{row.batch} {row.from}",
    @columns,
    default_sort: "-minutes",
    is_paged: false,
  )

  <section class="sheet panel waits" aria-label="Who waits for whom">
    <h2>"Who waits for whom"</h2>
    <data_table.Table
      table={@table}
      label="Holdups"
      empty="No finished mix has to wait."
      style.max-height="28rem"
    >
      view cell(row, field) {
        match field {
          "batch" => <BatchTag batch={row.batch}/>
          "from" => "{clock.moment(row.from)}"
          "minutes" => <span class.alarm={row.is_overdue}>{row.length}</span>
          else => "{@table.cell_text(row, field)}"
        }
      }
    </data_table.Table>
  </section>
}
