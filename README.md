# Batches Waiting for Vessels

In a paint plant, a finished mix has nowhere to wait but the vessel that it's in. This page lets an engineer put batches on a chart of mixers and tanks, and see what that waiting costs. It hatches the blocked time, flags mixes that are held too long, names the batches that wait on each other, and previews one more tank. It runs in the browser, with no server.

## Running it

It's written in Stet, whose pages are experimental, and it has only been tried in Chromium.

    stet run --watch    # serves it at http://127.0.0.1:8080, and needs Node 22.15 or later
    stet prove          # proves the claims
    stet test           # runs the tests, which need Chromium
    stet release        # writes the site to site/dist

## An example

A first visit opens on "A busy day", which is also under **Examples**. Its batches are B1 to B7.

1. Look under the chart, at "What goes wrong". It says "Circular wait from 13:20: B6 and B7". B6 is in Mixer 1 and needs Tank 1, while B7 is in Tank 1 and needs Mixer 1, so neither ever finishes.
2. Click **Preview one more tank**. The page says "B1’s Lab check moves to Tank 3. B6’s Deaerate moves to Tank 3." and "No batch is harmed."
3. Click **Discard**, and then the circular wait's **Find a fix**. The page says "B6’s Blend moves to Mixer 2." That ends the circle with no new tank, though B3 is still held too long.
4. Click **Keep the fix** to save it. **Undo** takes it back.

The figures above the chart are as follows, where ∞ is a wait that never ends.

| | All canned by | Vessels blocked | Late starts | Held too long | Stuck |
|-|-|-|-|-|-|
| At first | Never | 2 h 10 min + ∞ | 10 min | 2 batches | 2 batches |
| With the tank | 15:40 | 2 h 35 min | 10 min | None | None |
| With the fix | 15:55 | 2 h 15 min | 45 min | 1 batch | None |

## Planning your own plant

A **recipe** is a list of **stages**, each done in a mixer or a tank. A stage has a time for its work and a time for pumping out, and may have a **hold limit**, which is how long the finished mix keeps. A **batch** is one run of a recipe, and is **due** at the earliest time that it may start.

Each stage of a batch is either pinned or first free. A **pinned** stage has one vessel, and waits for it even if another is empty. A **first-free** stage takes whichever suitable vessel is empty when the mix can move, and the chart marks it with a dashed line.

1. Describe your vessels and pumps in **Plant**, and your recipes with **New recipe**.
2. Drag a recipe onto a vessel to start a batch, or press its **+** to add one after the others. The page pins the batch's stages to vessels that it chooses.
3. Drag a stage sideways to change when its batch is due, or up and down to change its vessel. The arrow keys do the same, and so do the fields that open when you click it. Its vessel menu there can make it first free.
4. Try **Find a fix**, **Preview one more tank** or **Preview all first free**. Each shows the new figures beside the old, and saves nothing until you keep it.
5. Press **Play**, or the time axis, to see what's in each vessel at any minute.

The plan is saved in the browser, and can be downloaded and opened as a file.

## The rules

A vessel **can do** a stage if it's in service, is of the stage's kind, and is among any vessels that the stage is limited to. It **would do** for a batch's stage if that's pinned to it, or is first free and the vessel can do it.

1. No vessel holds two batches, so two full vessels never trade contents.
2. A transfer occupies its source, its destination and a pump together.
3. A stage is stretched until a vessel that would do for the next and a pump are free, and no longer.
4. A circular wait is reported with every batch in the circle. A stuck batch waits on the batch in each vessel that would do for it. A **circle** is a group of stuck batches that wait only on each other, with no smaller such group inside it. Every other stuck batch is listed behind each circle that its waits lead to.
5. No stage is ever planned or charted in a vessel that can't do it. Drags, keys, menus, + and fixes only use those that can, and a refused drop names them.
6. A vessel that's out of service can do no stage, so nothing offers it, takes it or waits for it. A drop on it is refused for that reason.
7. Every stage of every recipe keeps a vessel that can do it, even if the recipe has no batches. The last such vessel can't be taken out of service or removed, and Plant says which stages need it. To plan without it, first give the stage another vessel, or delete its recipe. A recipe isn't saved while one of its stages has none.

### Timing

- A plan starts at 06:00. It has up to 16 vessels, 4 pumps and 40 batches of 8 stages, all due within a week, and at least one mixer and one tank.
- Nothing is reserved ahead, even for a pinned stage.
- Charging the first vessel is part of its work, and needs no pump. The last stage is pumped to a filling line that's always free. Any pump can serve any vessel.
- A mix stays in its vessel, with no transfer, if that would do for its next stage. Otherwise it takes the chart's topmost empty vessel that would do, at the minute when it can move. While it waits, the reports name every vessel that would do, and the batches that held them.
- In a tie, a mix in a vessel goes before a new batch, then the longest wait, and then the lowest number.
- A hold runs from the end of the work to the start of the transfer. A wait of exactly the limit is allowed.

### Vessels and recipes

- No two vessels may share a name. A label on the chart or the floor is the whole name if that fits in three lines, or two in a lane that's out of service. Otherwise "…" marks each cut, and pointing or tapping gives the whole name. A cut keeps what tells the name from the others. If even that won't fit, the label begins with the vessel's place from the top, as in "#3".
- A stage may be **limited to** one or more vessels of its kind. Otherwise any of its kind can do it, including those added later. Changing its kind lifts that limit, but renaming or reordering doesn't. A vessel that's removed leaves every limit.
- Text that's left in **Limited to** counts as picked if it's the whole name of a vessel of the stage's kind, ignoring case and spaces at its ends. With any other text but blanks, the recipe isn't saved, and the editor says which stage has what text.
- A vessel is in service until its **In service** box in Plant is unticked, which takes it out for the whole plan. Each tick or untick is one Undo step, and is saved with the plan. The vessel stays on the chart, on the floor and in the recipe editor, marked "out of service". It keeps its place in the order and in every limit, can be renamed or removed, and counts toward the 16.
- A batch's stage becomes first free if its vessel is removed, is taken out of service or can no longer do it. That's part of the same Undo step, and putting the vessel back doesn't pin it again. A stage that's added to a recipe is first free in that recipe's batches.

### Moving a batch

- A drag with no sideways movement never changes its batch's due time. A tremble of up to 2 pixels doesn't count as one.
- A first-free stage that's dropped in the lane where it was picked up stays first free. Moving it to another lane, by a drag or a key, pins it there. "Not started" is a lane too, so dropping a bar from there on any vessel pins it. If it never starts, the up key pins it to the lowest vessel that can do it.
- A due time before 06:00 that's typed while the day is 1 means that night, on day 2.
- A due time that's typed without Enter counts once something else is pressed, as its own Undo step. The page holds still until that press is over, so it acts on what was under the pointer.

### Harm and previews

A change **harms** a batch that's already in the plan if the batch gets stuck when it wasn't, or if it finishes and at some stage goes further past its hold limit than before. A stage that wasn't reached, or wasn't held too long, was 0 minutes past. A wait that never ended was further past than any other.

- The + button never harms a batch, though a drag may. Its batch is due no earlier than the others. If it finds no harmless place within the week, it adds nothing and says why. It always finds one if the plant falls still within the week, and otherwise may miss one.
- A preview may spoil one batch to save others, so it names just the batches that keeping it would harm, against the saved plan and lowest number first. The list follows each change, and a drag once it's dropped.
- A fix is one change that ends a problem: it moves, pins or frees a stage, or delays a batch. It only frees a stage in a plan that has first-free stages already. No batch that wasn't stuck gets stuck, or is held too long at a stage where it wasn't, though it may wait longer. The search takes the best change to the first six batches that a problem names, and only tries the others if none of those works.
- The previewed tank can do every tank stage, and keeping it adds it to each limited one's vessels. The preview names the first-free stages that take it, and the pinned ones that it moves.
- An existing tank is only said to do as well if it can do all of those stages, and pinning them to it is no worse than the preview. It must harm no batch, and if the preview cans every batch, it must finish no later. It must also rank no lower by the number of stuck batches, then the number of overlong holds, then the total wait, and last the finish. The topmost tank that passes is named.

### Saving

- Opening a file replaces the plan with exactly the file's, as one Undo step, even if only the order of its vessels, recipes or batches differs. A file is turned down if it breaks rule 5, 6 or 7, repeats a vessel's name, or limits a stage to no vessel or an unsuitable one.
- A plan from before there were first-free stages opens all pinned, and one from before vessels could be taken out opens with all in service.
- The page asks before Escape or a reload loses a recipe's changes, and before a reload loses a preview. If another tab changes a recipe that you're editing, yours is saved as a new one. If another tab's change ends a preview, the page says so.
- A saved plan that can't be read is offered as a download, byte for byte. The offer stays through edits and reloads until you dismiss it, which deletes that text.

## Limits

- The new tank can't break a circle that's all mixers, and first-free stages take it even where that makes the plan worse. Its search may miss two moves that only help together, and the page then shows no gain.
- The batch that + adds may itself be held too long or get stuck, since only the others are protected.
- A batch that's stuck both before and after a change doesn't count as harmed. So a preview can say "No batch is harmed" though one more mix spoils.
- "Who waits for whom" only lists finished mixes. A batch that starts late says by how much, and only says who had the vessels if its first stage is first free.
- A file's misspelled key is dropped without a word, so `hold_limt` gives a stage no hold limit.
- A due time past the week's end is changed to 06:00 on day 8, also without a word.
- On a plan that spans a week, a drag that drifts sideways by 3 pixels can move its batch by 20 minutes.
- Once a recipe has been refused, a bad "Work" or "Pump out" is reported as a missing name.
- Names that differ only in their spaces, such as `Tank 1` and `Tank  1`, are accepted, and can read the same.
- Only a few of the batches that never start show at once, and the rest scroll.
- On the largest plans, a review saw Find a fix freeze the page for 9 seconds, and + for over 4.
- A browser that's killed can lose its last minute of saves.
- An older version of the page puts every vessel back in service. One from before first-free stages can't read a plan that has one, and drops the vessels that stages are limited to.

## What's proved

The compiler proves these for every plan. The files are in site/src/rules.

**The chart** and the reports come from `Outcome.new`, whose claims are spelled out in promises.stet.

- What rules 1 to 6 say of vessels, pumps, waits and circles is true of the chart. A batch that's due only waits while every vessel that would do is full.
- Each batch does its stages once each and in order, until it finishes or gets stuck. Each stage is worked for its planned time, in a vessel that would do. No batch starts before it's due, and nothing else is charted.
- A mix stays in its vessel or takes the topmost empty one, as under Timing. No pump makes two transfers at once.
- Each circle is reported once, from the minute when its last batch is ready, and nothing else is called a circle. A batch is called stuck just when it never finishes. It's then in or behind a circle, and is listed with every vessel that would do and the batch that never leaves each.
- Every wait of a finished mix is listed with its times and the vessels that would do. It's flagged just when it goes past its stage's hold limit.
- The scheduler always ends, and never panics.

**Harm** is proved as it's defined above (harm.stet, placing.stet and extra_tank.stet).

- The list of harmed batches has every batch that a change harms, once and lowest number first, and no other.
- A batch that + adds harms no other. That's because each place is checked against that list on every press.
- A tank that's said to do as well harms no batch, against the preview, and doesn't delay the end of a preview that finishes. That's because each tank is checked for both. Making the plan that uses it instead, and adding up when a plan ends, are only tested.

**Edits** are in plan.stet and edits/. These claims are about due times and pins, and not about where other batches end up on the chart.

- After any edit, every pin is to a vessel that can do its stage, and every stage of every recipe has such a vessel. A stage that's limited names at least one vessel, and only vessels of its kind. A saved or opened plan is checked for the same as it's read.
- Adding, moving or removing a batch changes no other batch's due time or pins. Nor does changing or deleting another recipe.
- A vessel is taken out of service unless rule 7 forbids it, and can always be put back. It's removed unless rule 7 forbids it or it's the last of its kind. Either way the stages that were pinned to it become first free, and no other pin or due time changes. Taking it out or putting it back changes nothing else.
- `Plan.is_same_as` says that two plans are the same just when they are in every way, including their order. `==` ignores the order.

The code that explains the waits, dates the circles and adds up the totals isn't proved to return. A panic there would give no chart, and not a wrong one. `stet prove` also assumes that `move_time`, `exit_time`, `expiry`, `can_remove`, `using_instead`, `Totals.new` and `Outcome.new` return, since claims name them.

## What's only tested

The tests use plans that can be worked out by hand (site/src/fixtures), and generated ones of up to 12 batches (drawn.tests).

- Slow models check who goes first in a tie, who is blamed for each wait, that a wait is listed once, the totals, and each harmed batch's stages and minutes.
- The rules under "Harm and previews" are only tested, apart from the three claims above. So is that + pins its batch and changes nothing else.
- The searches for vessels, for the new tank's stages and for fixes try one change at a time, so they can miss a better plan. They put fewer stuck batches first, and then fewer overlong holds, so a preview can add waiting time. A batch that's held too long at two stages counts twice there, and once in the figures.
- Tests check that a batch keeps its vessels, or becomes first free, when its own recipe changes, and that a move to a vessel that can do the stage is accepted. They also check that limits and outages last through edits, that vessels' names differ, and that older saves open.
- Everything on the page is only tested: its drawings, words, dragging and undo, which plan it shows or saves, that each control makes the right edits and no others, and the example above.

## Stet's parts

The page uses the look, icons, dialog, toasts, menus, tooltips, shortcuts, the combobox's MultiSelect, uploads, extra/data_table, extra/undo and extra/sortable. It leaves out extra/zoomable, which scales a whole picture where only time should stretch. It also leaves out tabs and extra/panes, which would hide or crop the chart and its reports while a drag changes both.
