import ../desk
import ../rules/units { BatchId }

// A batch's number, on a dab of its paint.
pub view BatchTag(batch: BatchId) {
  paint = desk.plan.recipe_of(batch).paint

  <b class="batch-tag" style.--paint={paint.color} style.--ink={paint.ink}>"B{batch}"</b>
}
