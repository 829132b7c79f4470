import icons { Icon }
import router
import unicode
import extra/sortable { Sortable }
import widgets/combobox
import widgets/dialog
import ../desk
import ../rules/recipe { Kind, Paint, Recipe, max_stages }
import ../rules/units { RecipeId, VesselId }
import ../shown
import ./draft { Draft, DraftStage, Refusal, blank }

// `id` is none for a new recipe.
pub view RecipeEditor(id: RecipeId?, on.close) {
  var opened = saved_recipe(id)
  var untouched = first_draft(id)
  var typed = first_draft(id)
  var was_refused = false

  // The recipe that Save replaces. There's none once another tab has changed it, or reused its id.
  live target = if saved_recipe(id) == @opened { id } else { none }
  live has_changes = @typed != @untouched

  task guard_changes {
    run while @has_changes
    await router.ask_before_leaving("Leave without saving this recipe?")
  }

  // Unlike Cancel, Escape is easily pressed once too often.
  action dismiss() {
    skip if running

    if not @has_changes or await confirm_discard() { await on.close() }
  }

  fn save() {
    made = @typed.finish(shown.plan) catch _ {
      @was_refused = true
      return
    }

    origins = @typed.stages.map(stage => stage.origin)
    desk.change(plan => if @target is some(known) {
      plan.revise_recipe(known, made, origins)
    } else {
      _ = plan.add_recipe(made)
    })

    on.close()
  }

  fn remove(known: RecipeId) {
    desk.change(plan => plan.remove_recipe(known))
    on.close()
  }

  <dialog.AlertDialog class="editor" aria-label="Recipe" on.close={dismiss()}>
    <form on.submit={save()}>
      <h2>
        if id is none { "New recipe" } else { "Edit recipe" }
      </h2>
      <label>"Recipe name" <input required maxlength="40" value={edit @typed.name}/></label>
      <Paints chosen={edit @typed.paint}/>
      <Stages typed={edit @typed}/>
      if @was_refused and complaint(@typed) is some(text) {
        <p class="alarm" role="alert">{text}</p>
      }
      if @target != id {
        <p class="alert warning" role="alert">
          "Another tab has changed or deleted this recipe, so yours will be saved as a new one."
        </p>
      }
      <footer>
        if @target is some(known) {
          count = shown.plan.batches.count((_, batch) => batch.recipe == known)
          <button type="button" class="ghost danger delete" on.click={remove(known)}>
            "Delete recipe"
            if count > 0 { " and its {count.with_noun("batch", "batches")}" }
          </button>
        }
        <button type="button" on.click={on.close()}>"Cancel"</button>
        <button class="primary">"Save recipe"</button>
      </footer>
    </form>
  </dialog.AlertDialog>
}

fn confirm_discard() -> Bool {
  await dialog.confirm(
    "Discard your changes to this recipe?",
    accept: "Discard",
    decline: "Keep editing",
    is_destructive: true,
  )
}

fn saved_recipe(id: RecipeId?) -> Recipe? { shown.plan.recipes.get(try id) }

fn first_draft(id: RecipeId?) -> Draft {
  if saved_recipe(id) is some(saved) { return Draft(saved) }
  blank(shown.plan.recipes.values())
}

fn complaint(typed: Draft) -> Text? {
  _ = typed.finish(shown.plan) catch refusal { return explain(refusal, typed) }
  none
}

fn explain(refusal: Refusal, typed: Draft) -> Text {
  match refusal {
    :stray_text(places) => {
      strays = places.map(place => {
        stage = typed.stages[place]
        "Stage {place + 1} has “{stage.unpicked.trim()}” in “Limited to”, which isn’t the name of a {stage.kind.name}."
      })

      "{strays.join(" ")} Pick from the list, or empty the box."
    }
    :lost_vessel(place) =>
      "Stage {place + 1} is limited to a vessel that another tab has removed. Take it off the list."
    :none_in_service(place) => "Every vessel that could do stage {place + 1} is out of service. Give it another, or put one back in Plant."
    :mistyped_hold_limit(place) => "Stage {place + 1} has to keep for 0 to 10,080 minutes. Enter just the number, or leave it blank."
    // A bad number has no words of its own. The browser stops such a form before Save is reached,
    // so it only gets here if it's typed after another refusal.
    :bad_name | :bad_number => "The recipe and each of its stages need a name."
  }
}

view Paints(edit chosen: Paint) {
  <div class="paints" role="group" aria-label="Color">
    for paint in Paint.all {
      <button
        type="button"
        class="plain"
        aria-label={paint.label}
        aria-pressed={paint == @chosen}
        style.background-color={paint.color}
        on.click={@chosen = paint}
      ></button>
    }
  </div>
}

view Stages(edit typed: Draft) {
  <Sortable
    class="stages"
    items={@typed.stages}
    id={stage => stage.id}
    name={stage => stage.name}
    label="Stages"
    by_handle_only
    on.move={value.apply(edit @typed.stages, stage => stage.id)}
  >
    view row(stage) {
      index = @typed.stages.find_where(other => other.id == stage.id) else return
      <StageFields
        stage={edit @typed.stages[index]}
        number={index + 1}
        is_only={@typed.stages.size == 1}
        on.remove={@typed.stages.retain(other => other.id != stage.id)}
      />
    }
  </Sortable>
  <div class="more">
    <button
      type="button"
      class="small"
      disabled={@typed.stages.size >= max_stages}
      on.click={@typed.add_stage()}
    >
      <Icon name={icons.plus}/>"Add a stage"
    </button>
    <small>
      "Times are in minutes. “Keeps for” is how long the finished mix may wait, or blank for no limit."
    </small>
  </div>
}

view StageFields(edit stage: DraftStage, number: Int, is_only: Bool, on.remove) {
  <div class="stage" role="group" aria-label="Stage {number}">
    <label>
      "Stage {number}"
      <input aria-label="Stage {number} name" required maxlength="40" value={edit @stage.name}/>
    </label>
    <label>
      "Vessel"
      <select
        aria-label="Stage {number} vessel"
        value={@stage.kind}
        on.change={@stage.set_kind(value)}
      >
        for kind in Kind.all { <option value={kind.name}>{kind.label}</option> }
      </select>
    </label>
    <label>
      "Work"
      <input
        aria-label="Stage {number} work"
        required
        inputmode="numeric"
        value={edit @stage.work}
      />
    </label>
    <label>
      "Keeps for"
      <input
        aria-label="Stage {number} keeps for"
        aria-invalid={@stage.has_mistyped_hold_limit()}
        placeholder="no limit"
        inputmode="numeric"
        value={edit @stage.hold_limit}
      />
    </label>
    <label>
      "Pump out"
      <input
        aria-label="Stage {number} pump out"
        required
        inputmode="numeric"
        value={edit @stage.transfer}
      />
    </label>
    <button
      type="button"
      class="ghost icon"
      aria-label="Remove stage {number}"
      disabled={is_only}
      on.click={on.remove()}
    >
      <Icon name={icons.x}/>
    </button>
    <LimitedTo stage={edit @stage} number={number}/>
  </div>
}

// The vessels that may do the stage. With none chosen, any of its kind may.
view LimitedTo(edit stage: DraftStage, number: Int) {
  // A file that was written by hand can name a vessel twice.
  live chosen = Set.of(@stage.limited_to else []).map(id => option_for(id, @stage.kind))
  live offered = shown.plan.vessels_of(@stage.kind)
    .map(id => option_for(id, @stage.kind))
    .filter(option => unicode.lower(option.label).contains(unicode.lower(@stage.unpicked.trim())))

  fn choose(options: [combobox.Option]) {
    ids = options.map(option => option.value.to_int() else panic("that isn't a vessel"))
    @stage.limited_to = if ids.is_empty() { none } else { ids }
  }

  <div class="limited-to">
    <span>"Limited to"</span>
    <combobox.MultiSelect
      aria-label="Stage {number} limited to"
      placeholder={if @chosen.is_empty() { "Any {@stage.kind.name}" } else { "" }}
      chosen={@chosen}
      options={@offered}
      no_options="No other {@stage.kind.name} matches."
      on.search={@stage.unpicked = value}
      on.change={choose(value)}
    />
  </div>
}

fn option_for(id: VesselId, kind: Kind) -> combobox.Option {
  is_there = shown.plan.vessels.get(id)?.kind == kind
  mark = if shown.plan.is_out_of_service(id) { " (out of service)" } else { "" }
  combobox.Option {
    value: "{id}",
    label: if is_there { "{shown.plan.vessel(id).name}{mark}" } else { "Removed vessel" },
  }
}
