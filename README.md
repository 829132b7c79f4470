# Batches Waiting for Vessels

A chart of a paint plant in which a finished mix keeps its vessel until the next vessel and a pump are free. It hatches the blocked time, flags mixes that are held too long, and names the batches that wait on each other. It runs in the browser, with no server.

It's written in Stet, whose pages are experimental. It has only been tried in Chromium.

    stet run --watch    # serves it at http://127.0.0.1:8080, and needs Node 22.15 or later
    stet prove          # proves the claims
    stet test           # runs the tests, which need Chromium
    stet release        # writes the site to site/dist

## Using it

- **Drag a recipe** onto a vessel to start a batch. Its later stages are given vessels for you.
- **Drag a stage** sideways to change when its batch is due, or up and down to change its vessel. The arrow keys do the same, and so do the fields that open when you click it.
- **Preview one more tank** draws the chart with it, beside the old figures, to keep or discard. **Find a fix** previews one move or delay that ends a problem.
- **Play**, or press the time axis, to see what's in each vessel at any minute.
- **New recipe** and **Plant** describe your own works. The plan is saved in the browser, and can be downloaded and opened as a file.

## The rules

1. No vessel holds two batches, so two full vessels never trade contents.
2. A transfer occupies its source, its destination and a pump together.
3. A stage is stretched until its next vessel and a pump are free, and no longer.
4. A circular wait is reported with every batch in the circle. Those stuck behind it are listed apart.

The brief leaves these open, and the page decides them as follows.

- Each stage of a batch has one vessel, and waits for it even if another is free. Nothing is reserved ahead.
- Charging the first vessel is part of its work, and needs no pump. The last stage is pumped to a filling line that's always free. Any pump can serve any vessel.
- Two stages in a row may use the same vessel, with no transfer between them.
- In a tie, a mix in a vessel goes before a new batch, then the longest wait, and then the lowest number.
- A hold runs from the end of the work to the start of the transfer. A wait of exactly the limit is allowed.
- The previewed tank only takes stages that need a tank, so it can't break a circle that's all mixers by giving a mix somewhere to park.
- A plan starts at 06:00. It has up to 16 vessels, 4 pumps and 40 batches of 8 stages, all due within a week, and at least one mixer and one tank.

## What's proved

These hold for every input, for calls that return. The claims are in site/src/rules.

- **In any timeline** (timeline.stet), no vessel has two batches at the same minute, and two batches that are in the plant together never each go straight into the other's vessel. A mix leaves one vessel and enters the next over the same minutes, through a pump that nothing else is using. No stage's work is cut short. A move that's impossible panics, and isn't recorded.
- **Given who waits on whom** (circles.stet), each circle that's found is a whole one, and none is missed. Working out who waits on whom is only tested.
- **Given a stay and its limit** (holdups.stet), it's flagged just when it waits past the limit or forever. Looking up the limit is only tested.
- **After any edit** (plan.stet), every stage of every batch has a vessel that exists and is of the right kind. A saved or opened plan is checked for that as it's read.

## What's only tested

- That each batch follows its route, moves as soon as it can, and is called stuck only if it is. The scheduler is compared with a minute-by-minute model on generated plants.
- The totals, and the batches that are named as the cause of each wait.
- The searches for vessels, for the new tank's stages and for fixes. They try one change at a time, so they can miss a better plan. They put fewer stuck batches first, then fewer spoiled mixes, so a preview can add waiting time.
- Everything on the page: its drawings, words, dragging, undo and saving.

## Stet's parts

It uses the look, icons, dialog, toasts, menus, tooltips, shortcuts, uploads, extra/data_table, extra/undo, and extra/sortable, both for a recipe's stages and for drags on the chart. It leaves out these.

- extra/zoomable scales a whole picture, but here only time should stretch.
- Tabs and extra/panes would hide or crop the chart and its reports, which change together during a drag.
