# Reviews

## 2027-01-08, at ad51e53

Two small bugs were found, and none in the scheduling. In the plans below there's one pump, Red is Mix (mixer, 30 min, pumped out in 10, keeps 15) and Rest (tank, 60/10), and Blue is Soak (tank, 40/10) and Tint (mixer, 20/10).

### What was tried

All of it was on the built page, in Chromium.

- 300 generated plans with limits, pins and first-free stages, each also with vessels taken out, a fix, a new tank, all first free and a batch from +. The bars, figures, circles and harmed batches agreed with a separately written model on all 1,646 charts. So did 90 drags, some of them refused.
- Files that were cut short, doubled, nested or reordered, or had a byte order mark, odd batch numbers or markup in a name. Odd numbers in the recipe editor, and Delete and Undo keys inside dialogs and fields.
- Two tabs, a frozen tab, Back, full storage, a killed browser and a rollback.
- Plans of about 40 batches of 8 stages in 15 or 16 vessels. The slowest step was a Find a fix that found nothing, which froze the page for 9 seconds. + took up to 4.4.

### Bugs

**1. Opening a file does nothing, and says nothing, if it only differs from the current plan in the order of its vessels.**

- Input: Mixer 1, Mixer 2 and Tank 1. B1 and B2 are Red and due at 06:00. B1 is first free, and B2 is pinned to Mixer 1 and Tank 1. Download the plan, swap the first two entries of `"vessels"` in the file, open it, and answer Replace. Editing the file is the only direct way to reorder vessels, and the order decides which one a first-free stage takes.
- Right answer: the file's plan, since the page said that everything would be replaced. Mixer 2 is on top, vessels are blocked for 1 h 20 min, and nothing starts late. That's what the same file gives when it's opened over an example.
- What it did: kept the old plan, with Mixer 1 on top, 40 min blocked and 40 min of late starts. There's no message and no Undo step, and a reload shows the old plan too.

**2. Vessels with different names get the same label on the chart and on the floor.**

- Input: name two mixers "High-speed disperser no. 1" and "High-speed disperser no. 2", in a window 1,400 pixels wide. Names may have 40 letters, and these have 26.
- Right answer: a way to tell which lane is which. Reports name a vessel in full, and batches are pinned by dropping them on its lane.
- What it did: both lanes read "High-speed disperser", with no sign of a cut and no tooltip. On the floor both read "High-speed di…". There even "Let-down tank 1" and "Let-down tank 2" both read "Let-down tank…", so it doesn't say which is out of service.

### For the owner to decide

These look deliberate, or are gaps that README.md names. Each was seen, and could hurt a user.

- **The only vessel that can do a stage can't be taken out of service,** even if its recipe has no batches. The ticket makes no such exception. To plan with the only mill down, you have to edit or delete its recipes, which is the work that the ticket set out to save.
- **"Would do as well as a new tank" can be said of a tank that finishes later and spoils a mix for longer.** Take three mixers and two tanks, with everything first free. B1, B2 and B3 are Red, due at 06:10, 07:00 and 07:00, and B4 and B5 are Blue, due at 06:30 and 06:00. The tank's preview says "B1's Rest uses Tank 3. Tank 1 would do as well as a new tank." With Tank 3, all is canned by 09:10, and B3 is 5 minutes past its limit. With that stage pinned to Tank 1, it's 09:30 and 25 minutes. The page calls that no worse because the total wait is 20 minutes less. On generated plans, the old tank sometimes harmed batches that the new one didn't.
- **+ may add a batch that itself spoils or never starts,** since only the other batches are protected. With two mixers, one tank and a Red due at 06:00 on day 8, + adds a Red that's 25 minutes past its limit. In a plant that's wholly stuck, it adds one more stuck batch. The reports do show both.
- **A vessel's name that's typed into "Limited to", but not picked, is dropped.** Type "Tank 2" there and click Save recipe. The stage is saved with no limit and no warning.
- **A due time past the week's end is changed without a word.** Step a batch from 14:00 on day 7 to day 8 and back, and it's due at 06:00 on day 7.
- **A killed browser loses recent saves.** It came back with an earlier plan, and no notice.
- **A rollback puts every vessel back in service.** After one edit on the older page, they're still in service on the current one, with no notice.

## 2027-01-08, a second look, at 6826422

This looked where the review above didn't, and found two bugs, neither in the scheduling. The code hasn't changed since that review, so what it lists is still open. Red and Blue are as above, and there's one pump.

### What was tried

All of it was on the released page, in Chromium.

- 3,950 random steps in 79 sessions: drags, canceled drags, keys, menus, Plant, recipe edits, previews, examples, Undo and Redo. Nothing panicked, and at 1,074 points the chart and the reports matched a fresh load of the saved plan.
- 150 generated plans, against a separately written model. The floor agreed at 1,800 minutes, and so did all 276 rows of "Who waits for whom", with the batches that they blame. Each of 128 fixes was one change that ended its problem.
- 260 tank previews. Those of pinned plans were compared with every pair of moves to the new tank.
- Leaving a field half done by a click, a drag, Escape or a reload. Double clicks in Plant, touch drags at a phone's size, drags on a zoomed chart, and storage that's refused.
- Dragging a recipe over 39 batches of 8 stages in 16 vessels, which took up to 0.35 seconds a move.

### Bugs

**1. After a due time is typed, dragging a stage straight to another vessel can also move its batch by hours.**

- Input: open "A busy day", in a window 1,400 pixels wide. Click B7, and type 18:00 (06:00 PM) in Due, without pressing Enter. Then drag B5's Disperse straight down from Mixer 1 to Mixer 2, with no sideways movement.
- Right answer: B7 is due at 18:00, and B5 is in Mixer 2 and still due at 09:20. README.md says that only a sideways drag changes when a batch is due. That's also what happens if Enter is pressed before the drag.
- What it did: saved B5 as due at 13:05, which is 3 h 45 min later. The note by the pointer does show 13:05 during the drag. Undo takes it back, along with the change of vessel.

**2. Two vessels can have names that read the same everywhere.** This one is small.

- Input: in a plant with Tank 1 and Tank 2, rename Tank 2 to `Tank  1`, with two spaces.
- Right answer: a refusal, as `tank 1` gets, or names that can be told apart. README.md says that no two vessels may share a name.
- What it did: accepted it. Both lanes read "Tank 1", a stage's menu offers "Tank 1" twice, and "Who waits for whom" says "Tank 1" for either. Unlike the cut labels above, this reaches the menus and the reports.

### For the owner to decide

These look deliberate, or are gaps that README.md names. Each was seen, and could hurt a user.

- **"No batch is harmed" can be said of a change that spoils one more mix,** if that batch was stuck already. Take two mixers and one tank, with every stage pinned to Mixer 1 or Tank 1. B1 is Red and due at 06:30, B2 is Blue and due at 06:00, and B3 is Red and due at 06:00. B1 never starts, so it spoils nothing. With Preview all first free, it's mixed and then waits forever. "Held too long" goes from 1 batch to 2, just above "No batch is harmed."
- **The tank's preview can show no gain where a mix could be saved.** Green is Mix (mixer, 60/10), Thin (tank, 60/20, keeps 0) and Rest (tank, 90/30). B1 and B2 are Green, due at 06:00 and 08:10, and pinned to Mixer 1, Tank 1 and Tank 2. B2 is held too long, and the preview says "No stage uses the new tank. A pinned stage is only sent there if that helps." Moving both of B2's tank stages there by hand saves it, and ends 30 minutes sooner. The page then says that Tank 1 would do as well. README.md says that the search can miss two moves, but the page doesn't.
- **A misspelled key in a file is dropped without a word.** With `"hold_limt": 15` in Red's Mix, the file opens with no hold limit. Two Reds due at 06:00, with two mixers and one tank, then give "no mix is held too long", though B2 waits 1 h 20 min.
- **On a long plan, a slightly crooked change of lane changes the due time too.** With batches due from day 1 to day 7, in a window 1,400 pixels wide, a drift of 3 pixels made one 20 minutes later.
- **A pinned batch that starts late doesn't say who had its vessel.** It only says "Starts 40 min late", and that wait isn't in "Who waits for whom".
