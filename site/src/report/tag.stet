import ../rules/units { BatchId }
import ../selection
import ../shown

// A batch's number, on a dab of its paint. Pressing it picks the batch out on the chart.
pub view BatchTag(batch: BatchId) {
  paint = shown.plan.recipe_of(batch).paint

  <button
    class="plain batch-tag"
    aria-label="Show B{batch}"
    style.--paint={paint.color}
    style.--ink={paint.ink}
    on.click={show(batch)}
  >
    "B{batch}"
  </button>
}

fn show(batch: BatchId) {
  selection.choose(batch)
  Window.scroll_into_view("chart")
}
