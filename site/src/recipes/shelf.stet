// The recipes, as paint chips from which batches are made.
import icons { Icon }
import widgets/toasts
import ../chart/aim { chart_is_full }
import ../chart/gesture
import ../desk
import ../rules/clock
import ../rules/placing
import ../rules/plan { max_batches }
import ../rules/recipe { Recipe }
import ../rules/units { RecipeId }
import ../shown
import ../symbols { KindIcon }
import ./editor { RecipeEditor }

type Editing = nothing | new_recipe | recipe(RecipeId)

var editing = Editing.nothing

fn add_batch(recipe: RecipeId) {
  if placing.append(desk.latest_plan, recipe) is some(placed) {
    desk.commit(placed.plan)
  } else if desk.latest_plan.batches.size == max_batches {
    toasts.show(chart_is_full)
  } else {
    toasts.show("Nothing was added. No place was found within the week that harms no other batch.")
  }
}

pub view Shelf() {
  <fieldset class="shelf" aria-label="Recipes" disabled={desk.is_previewing}>
    <header>
      <h2>"Recipes"</h2>
      <p>
        if shown.plan.recipes.is_empty() {
          "Write one to make batches from."
        } else {
          "Drag one onto a vessel to start a batch."
        }
      </p>
      <button class="ghost small" on.click={@editing = :new_recipe}>
        <Icon name={icons.plus}/>"New recipe"
      </button>
    </header>
    <ul>
      for id, made in shown.plan.recipes key id { <Chip id={id} made={made}/> }
    </ul>
  </fieldset>
  match @editing {
    :nothing => {}
    :new_recipe => <RecipeEditor id={none} on.close={@editing = :nothing}/>
    :recipe(id) => <RecipeEditor id={id} on.close={@editing = :nothing}/>
  }
}

view Chip(id: RecipeId, made: Recipe) {
  <li
    class="sheet recipe"
    id="recipe-{id}"
    style.--paint={made.paint.color}
    style.--ink={made.paint.ink}
    on.pointerdown={gesture.press_recipe(id, event)}
  >
    <span class="swatch"><Icon name={icons.grip_vertical}/></span>
    <div class="about">
      <h3>{made.name}" "<small>{clock.length(made.unhindered_minutes())}</small></h3>
      <ol>
        for index, stage in made.stages key index {
          <li><KindIcon kind={stage.kind}/>{stage.name}</li>
        }
      </ol>
    </div>
    <div class="buttons">
      <button
        class="ghost icon small"
        aria-label="Add a batch of {made.name}"
        data-tip="Add a batch after the others"
        on.click={add_batch(id)}
      >
        <Icon name={icons.plus}/>
      </button>
      <button
        class="ghost icon small"
        aria-label="Edit {made.name}"
        data-tip="Edit the recipe"
        on.click={@editing = :recipe(id)}
      >
        <Icon name={icons.pencil}/>
      </button>
    </div>
  </li>
}
