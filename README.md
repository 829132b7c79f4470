# Batches Waiting for Vessels

A chart of a paint plant in which a finished mix keeps its vessel until the next vessel and a pump are free. It hatches the blocked time, flags mixes that are held too long, and names the batches that wait on each other. It runs in the browser, with no server.

It's written in Stet, whose pages are experimental. It has only been tried in Chromium.

    stet run --watch    # serves it at http://127.0.0.1:8080, and needs Node 22.15 or later
    stet prove          # proves the claims
    stet test           # runs the tests, which need Chromium
    stet release        # writes the site to site/dist

## Using it

- **Drag a recipe** onto a vessel to start a batch. Its later stages are given vessels for you. Or press its **+** to add a batch after the others.
- **Drag a stage** sideways to change when its batch is due, or up and down to change its vessel. The arrow keys do the same, and so do the fields that open when you click it. Its vessel menu there can make it **first free**, which the chart shows by a dashed line.
- **Preview one more tank** draws the chart with it, beside the old figures, to keep or discard. **Preview all first free** does the same for making every stage first free. **Find a fix** previews one change that ends a problem: it moves, pins or frees a stage, or delays a batch.
- **Play**, or press the time axis, to see what's in each vessel at any minute.
- **New recipe** and **Plant** describe your own works, including which vessels each stage is limited to, and which are **in service**. The plan is saved in the browser, and can be downloaded and opened as a file. No two vessels may share a name.
- **A vessel's label,** on the chart and on the floor, is its whole name if that fits in three lines, or two in a lane that's out of service. Otherwise "…" marks each cut, and pointing at it or tapping it gives the whole name. A cut keeps what tells the name from the others. If even that won't fit, the label begins with the vessel's place from the top, as in "#3".
- **Opening a file** replaces the plan with exactly the file's, as one Undo step, even if only the order of its vessels, recipes or batches differs.
- **Unsaved work.** The page asks before Escape or a reload loses a recipe's changes, and before a reload loses a preview. If another tab changes a recipe that you're editing, yours is saved as a new one. If another tab's change ends a preview, the page says so.
- **A saved plan that can't be read** is offered as a download, byte for byte. The offer stays through edits and reloads, until you dismiss it, which deletes that text.

## The rules

1. No vessel holds two batches, so two full vessels never trade contents.
2. A transfer occupies its source, its destination and a pump together.
3. A stage is stretched until a vessel that would do for the next and a pump are free, and no longer.
4. A circular wait is reported with every batch in the circle. Those stuck behind it are listed apart.
5. No stage is ever planned or charted in a vessel that can't do it.
6. No stage is ever planned or charted in a vessel that's out of service.
7. The last vessel in service that can do a stage can't be taken out.

The brief leaves these open, and the page decides them as follows.

- Nothing is reserved ahead, even for a pinned stage.
- Charging the first vessel is part of its work, and needs no pump. The last stage is pumped to a filling line that's always free. Any pump can serve any vessel.
- Two stages in a row may use the same vessel, with no transfer between them.
- In a tie, a mix in a vessel goes before a new batch, then the longest wait, and then the lowest number.
- A hold runs from the end of the work to the start of the transfer. A wait of exactly the limit is allowed.
- A plan starts at 06:00. It has up to 16 vessels, 4 pumps and 40 batches of 8 stages, all due within a week, and at least one mixer and one tank.
- A due time before 06:00 that's typed while the day is 1 means that night, on day 2.
- A due time that's typed without Enter counts once something else is pressed, as its own Undo step. The page holds still until that press is over, so it acts on what was under the pointer.
- **A drag with no sideways movement never changes its batch's due time.** A tremble of up to 2 pixels doesn't count as one.

## Which vessels can do a stage

- A recipe's stage may be **limited** to one or more vessels of its kind. Otherwise any of its kind can do it, including those added later. Changing its kind lifts the limit, and renaming or reordering doesn't.
- Text that's left in **Limited to** counts as picked if it's the whole name of a vessel of the stage's kind, ignoring case and spaces at its ends. With any other text but blanks, the recipe isn't saved, and the editor says which stage has what text.
- Drops, drags, arrow keys, menus, + and fixes only use vessels that can do the stage. A refused drop names those that can.
- A vessel can't be removed while it's the only one in service that can do some stage, even of a recipe that has no batches. The page says which. Any other leaves every limit when it's removed.
- A file that breaks a limit, or has a limit with no vessel or an unsuitable one, is turned down.

## Out of service

- Unticking a vessel's **In service** box in Plant takes it out for the whole plan. Each tick or untick is one Undo step, and is saved, downloaded and opened with the plan. New vessels are in service, as are all those in a plan that was saved before there was a choice.
- While it's out, it can do no stage. So nothing offers it, takes it or waits for it, and it's never said to do as well as a new tank. A drop on it is refused, saying that it's out of service.
- The stages that were pinned to it become first free in the same step, and stay so when it's back. Taking it out or putting it back changes no recipe, no due time, and no pin to another vessel.
- It keeps its name, its place in the order and its place in every limit. The recipe editor shows and offers it, and its lane and its picture on the floor stay, all marked "out of service". It can be renamed or removed, and counts toward the 16 vessels.
- **Every stage of every recipe keeps a vessel in service that can do it (rule 7),** even if the recipe has no batches. The last such vessel can't be taken out or removed, and Plant says which stages need it. To plan without it, first give the stage another vessel, or delete its recipe. A recipe isn't saved while one of its stages has none.
- A file that pins a stage to a vessel that's out of service, or leaves a stage with no vessel in service, is turned down.

## Pinned and first free

- A **pinned** stage has one vessel, and waits for it even if another is free, so a circle can be reported while other mixers stand empty. A new batch's stages are pinned, as are all those in a plan that was saved before there was a choice.
- A **first-free** stage stays in its batch's vessel, with no transfer, if that can do it. Otherwise, at the minute when it can move, it takes the chart's topmost empty vessel that can do it. While it waits for a vessel, reports name every vessel that would do, and the batches that held them.
- Dropping it in the lane where it was picked up leaves it first free. Moving it to another lane, by a drag or a key, pins it there. A batch's bar under "Not started" is in that lane, so dropping it on any vessel pins it. If it never starts, the up key pins it to the lowest vessel that can do the stage.
- Freeing a stage never does better than pinning it to the vessel that it would take. So a fix only frees one in a plan that has first-free stages already, and otherwise moves it.
- A stage that's added to an existing batch, or whose vessel is removed or can no longer do it, becomes first free in the same Undo step.
- A stuck batch waits on the batch in each vessel that would do for it. A **circle** is a group of stuck batches that wait only on each other, with no smaller such group inside it. Every other stuck batch is listed behind each circle that its waits lead to.
- **The previewed tank** can do every tank stage, and keeping it adds it to each limited one's vessels. The preview names the first-free stages that take it, with the pinned ones that it moves.
- **An existing tank is only said to do as well** if it can do all of those stages, and pinning them to it is no worse than the plan as it's previewed. It must harm no batch, and if the preview cans every batch, it must finish no later. It must also rank no lower by the number of stuck batches, then the number of overlong holds, then the total wait, and last the finish. The topmost tank that passes is named.

## Harm

A change **harms** a batch that's already in the plan if the batch gets stuck when it wasn't, or if it finishes and at some stage goes further past its hold limit than before. A stage that wasn't reached, or wasn't held too long, was 0 minutes past. A wait that never ended was further past than any other.

- **The + button never harms a batch.** The new batch is due no earlier than the others. If it finds no harmless place within the week, it adds nothing and says why. It always finds one if the plant falls still within the week, and otherwise may miss one.
- **A preview names every batch that keeping it would harm, and no other,** against the saved plan and lowest number first. The list follows each change, and a drag once it's dropped. The tank, first free and a fix may still spoil one batch to save others.
- Dragging may harm a batch, since you choose the place and watch the chart.

## Limits

- The new tank only takes stages that need a tank, so it can't break a circle that's all mixers. Its search may miss two moves that only help together. First-free stages take it even where that makes the plan worse.
- "Who waits for whom" only lists finished mixes. A batch that starts late says by how much, and only says who had the vessels if its first stage is first free.
- Names that differ only in their spaces, such as `Tank 1` and `Tank  1`, are accepted, and can read the same.
- Batches that never start have a row each, but only a few rows show at once, and the rest scroll.
- The page as it was before first-free stages can't read a plan that has one, and drops any limits.
- The page as it was before vessels could be out of service puts them all back in.
- A browser that's killed can lose its last minute of saves.

## What's proved

A vessel **would do** for a stage if the stage is pinned to it, or is first free and the vessel can do it.

### The chart

These hold for every plan. They're the claims on `Outcome.new`, which works out what the chart and the reports show, and site/src/rules/promises.stet spells them out.

- **The chart follows the plan.** Each batch does its stages once each and in order, until it finishes or gets stuck. Each stage is worked for its planned time, in its pinned vessel if it has one. No batch starts before it's due, and nothing else is charted.
- **First free.** A mix stays in its vessel, with no transfer, just when that would do for its next stage. Otherwise it takes the topmost vessel that would do and is empty at that minute.
- **One batch to a vessel (rule 1).** No vessel has two batches at the same minute. Two that are in the plant together never each go straight into the other's vessel (timeline.stet).
- **Transfers (rule 2).** A mix only changes vessel by a transfer. It leaves one and enters the next over the same minutes, through a pump that nothing else is using.
- **No needless wait (rule 3).** A finished mix only waits while every vessel that would do is full, or every pump is busy. It never waits if its own vessel would do. A batch that's due only waits while every vessel that would do is full.
- **Circles (rule 4).** Every circle is reported once, with all its batches, from the minute when the last of them is ready. Nothing else is reported as a circle. Those listed behind it are just the other batches whose waits lead into it.
- **Stuck batches (rule 4).** A batch is called stuck just when it never finishes, and then it's in or behind a reported circle. It's listed with every vessel that would do, and the batch that never leaves each.
- **The right vessel (rule 5).** Every stage on the chart is in a vessel of its kind, and within any limit.
- **Out of service (rule 6).** No stage on the chart is in a vessel that's out of service, and no finished mix or stuck batch waits for one.
- **Holds.** Every wait of a finished mix is listed with its times and the vessels that would do. It's flagged just when it goes past its own stage's hold limit.

The scheduler always ends, and never panics.

### Harm

This is harm as it's defined above, so it only covers batches that were already in the plan (`is_harmed`, in promises.stet).

- **The list of harmed batches** has every batch that a change harms, once and lowest number first, and no other (harm.stet).
- **A batch that the + button adds harms no other** (placing.stet). That's because each place is checked against that list on every press. The new batch may itself be held too long, or get stuck.
- **A tank that's said to do as well as a new one** harms no batch, against the preview, and doesn't delay the end of a preview that finishes (extra_tank.stet). That's because each tank is checked for both. Making the plan that uses it instead, and adding up when a plan ends, are only tested.

### Edits

These are in plan.stet. They're about due times and pins, and not about where other batches end up on the chart.

- **After any edit,** every stage of every batch is first free, or is pinned to a vessel in service that can do it. Every stage of every recipe has such a vessel. A stage's limit names at least one vessel, and only vessels of its kind.
- **Adding, moving or removing a batch** changes no other batch's due time or pins. Nor does changing or deleting another recipe.
- **A vessel is removed** unless it's the last of its kind, or the only one in service that can do some stage. The stages that were pinned to it become first free, and no other pin changes.
- **A vessel is taken out of service (rule 7)** unless it's the only one in service that can do some stage, and the stages that were pinned to it become first free. It can always be put back. Neither step changes a recipe, a due time, any other pin, whether another vessel is in service, or any vessel's name, kind or place in the order.
- **A plan only counts as unchanged** if it's the same in every way, including its order (`is_same_as`). That the page asks this, and doesn't use `==`, is only tested.

### Where the proofs stop

- Nothing is proved of what the page draws or says, or of which plan it shows or saves.
- Each edit is proved by itself. That a drop, a key, a menu, + or a preview makes the right edits, and no others, is only tested. So is that a move to a vessel that can do the stage is accepted.
- A saved or opened plan is checked as it's read, against the rules under "After any edit".
- The code that explains the waits, dates the circles and adds up the totals isn't proved to return. A panic there would give no chart, and not a wrong one.
- `stet prove` lists `move_time`, `exit_time`, `expiry`, `can_remove`, `using_instead`, `Totals.new` and `Outcome.new` as assumed to return. The functions whose claims name them make those same calls.

## What's only tested

Generated plans have 1 to 4 pumps, up to 12 batches of up to 8 stages, and their own work, transfer and hold limit for each stage (drawn.tests). Some are all pinned, and the others have limits and first-free stages. Some of those have vessels out of service.

- Who goes first in a tie. The scheduler is compared with a minute-by-minute model on generated jobs.
- The batches that are named as the cause of each wait, that a wait is listed only once, and all the totals but the stuck batches. These are compared with a minute-by-minute watch of generated plans.
- What's said of each harmed batch: that it's stuck or freed, its stages and their minutes. These are compared with a slow count (tally.tests).
- That the + button finds a place whenever the plant falls still within the week, that its batch is due no earlier than the others, and that it changes nothing else in the plan.
- The searches for vessels, for the new tank's stages and for fixes. They try one change at a time, so they can miss a better plan. They put fewer stuck batches first, then fewer overlong holds, so a preview can add waiting time. A batch that's held too long at two stages counts twice there, and once in the figures.
- That a fix, for a circle or for a mix that's held too long, is one change that ends it. No batch that wasn't stuck gets stuck, or is held too long at a stage where it wasn't, though it may wait longer, and its preview then says so. The search takes the best change to the first six batches that a problem names, and only tries the others if none of those works.
- That a batch keeps its vessels, or else becomes first free, when its own recipe's stages are changed. That a new batch is pinned, that limits are otherwise kept through edits, that a renamed vessel stays out of service, and that vessels' names differ.
- That the previewed tank can do every tank stage, that the tank which is said to do as well is the topmost that passes every condition above, and that a plan which an earlier page saved has all its vessels in service and is charted as it was.
- Everything on the page: its drawings, labels, words, dragging, undo and saving.

## Stet's parts

It uses the look, icons, dialog, toasts, menus, tooltips, shortcuts, the combobox's MultiSelect, uploads, extra/data_table, extra/undo, and extra/sortable, both for a recipe's stages and for drags on the chart. It leaves out these.

- extra/zoomable scales a whole picture, but here only time should stretch.
- Tabs and extra/panes would hide or crop the chart and its reports, which change together during a drag.
