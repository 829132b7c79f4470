import ../desk
import ../rules/clock
import ../rules/outcome { Totals }
import ../shown

table Figure | label: Str        | tip: Str {
  finish     | "All canned by"   | "When the last batch has been pumped out to the filling line"
  blocked    | "Vessels blocked" | "Time that finished mixes wait in their vessels. ∞ is a wait that never ends."
  queued     | "Late starts"     | "Time that batches wait for their first vessel. ∞ is a wait that never ends."
  overdue    | "Held too long"   | "Batches that wait past a stage’s limit"
  stuck      | "Stuck"           | "Batches in a circular wait, or behind one"
}

fn reading(figure: Figure, totals: Totals) -> Text {
  match figure {
    :finish if not totals.stuck.is_empty() => "Never"
    :finish => if totals.last_move == 0 { "–" } else { clock.moment(totals.last_move) }
    :blocked => waiting_time(totals.blocked, not totals.stuck.is_empty())
    :queued => waiting_time(totals.queued, totals.never_started > 0)
    :overdue => batch_count(Set.of(totals.held_too_long.map(held => held.0)).size)
    :stuck => batch_count(totals.stuck.size)
  }
}

// Without the ∞, a plant that's stuck would seem to wait less than one that finishes.
fn waiting_time(minutes: Int, has_endless_wait: Bool) -> Text {
  if not has_endless_wait { return clock.length(minutes) }
  if minutes == 0 { "∞" } else { "{clock.length(minutes)} + ∞" }
}

fn batch_count(count: Int) -> Text {
  if count == 0 { "None" } else { count.with_noun("batch", "batches") }
}

fn is_alarming(figure: Figure, totals: Totals) -> Bool {
  match figure {
    :finish | :stuck => not totals.stuck.is_empty()
    :overdue => not totals.held_too_long.is_empty()
    :blocked | :queued => false
  }
}

pub view Figures() {
  live before = if desk.is_previewing { Totals(desk.saved_plan) } else { none }

  <dl class="figures">
    for figure in Figure.all {
      now = reading(figure, shown.outcome.totals)
      <div tabindex="0" data-tip={figure.tip}>
        <dt>{figure.label}</dt>
        <dd><strong class.alarm={is_alarming(figure, shown.outcome.totals)}>{now}</strong></dd>
        if @before.map(totals => reading(figure, totals)) is some(was) {
          <dd>
            <small>
              if was == now { "no change" } else { "was {was.lower_ascii()}" }
            </small>
          </dd>
        }
      </div>
    }
  </dl>
}
