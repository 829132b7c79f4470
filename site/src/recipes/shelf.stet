// The recipes, as paint chips from which batches are made.
import icons { Icon }
import widgets/toasts
import ../chart/aim { chart_is_full }
import ../chart/gesture
import ../desk
import ../rules/clock
import ../rules/placing
import ../rules/recipe { Recipe }
import ../rules/units { RecipeId }
import ../symbols { KindIcon }

fn add_batch(recipe: RecipeId) {
  if placing.append(desk.plan, recipe) is some(placed) {
    desk.commit(placed.plan)
  } else {
    toasts.show(chart_is_full)
  }
}

pub view Shelf() {
  <fieldset class="shelf" aria-label="Recipes" disabled={desk.is_previewing}>
    <header>
      <h2>"Recipes"</h2>
      <p>"Drag one onto a vessel to start a batch."</p>
    </header>
    <ul>
      for id, made in desk.plan.recipes key id { <Chip id={id} made={made}/> }
    </ul>
  </fieldset>
}

view Chip(id: RecipeId, made: Recipe) {
  <li
    class="sheet recipe"
    id="recipe-{id}"
    style.--paint={made.paint.color}
    style.--ink={made.paint.ink}
    on.pointerdown={gesture.press_recipe(id, event)}
  >
    <span class="swatch"><Icon name={icons.grip_vertical}/></span>
    <div class="about">
      <h3>{made.name}" "<small>{clock.length(made.unhindered_minutes())}</small></h3>
      <ol>
        for index, stage in made.stages key index {
          <li><KindIcon kind={stage.kind}/>{stage.name}</li>
        }
      </ol>
    </div>
    <div class="buttons">
      <button
        class="ghost icon small"
        aria-label="Add a batch of {made.name}"
        data-tip="Add a batch after the others"
        on.click={add_batch(id)}
      >
        <Icon name={icons.plus}/>
      </button>
    </div>
  </li>
}
