# Reviews

## 2027-01-08, at ad51e53

Two small bugs were found, and none in the scheduling. In the plans below there's one pump, Red is Mix (mixer, 30 min, pumped out in 10, keeps 15) and Rest (tank, 60/10), and Blue is Soak (tank, 40/10) and Tint (mixer, 20/10).

### What was tried

All of it was on the built page, in Chromium.

- 300 generated plans with limits, pins and first-free stages, each also with vessels taken out, a fix, a new tank, all first free and a batch from +. The bars, figures, circles and harmed batches agreed with a separately written model on all 1,646 charts. So did 90 drags, some of them refused.
- Files that were cut short, doubled, nested or reordered, or had a byte order mark, odd batch numbers or markup in a name. Odd numbers in the recipe editor, and Delete and Undo keys inside dialogs and fields.
- Two tabs, a frozen tab, Back, full storage, a killed browser and a rollback.
- Plans of about 40 batches of 8 stages in 15 or 16 vessels. The slowest step was a Find a fix that found nothing, which froze the page for 9 seconds. + took up to 4.4.

### Bugs

**1. Opening a file does nothing, and says nothing, if it only differs from the current plan in the order of its vessels.**

- Input: Mixer 1, Mixer 2 and Tank 1. B1 and B2 are Red and due at 06:00. B1 is first free, and B2 is pinned to Mixer 1 and Tank 1. Download the plan, swap the first two entries of `"vessels"` in the file, open it, and answer Replace. Editing the file is the only direct way to reorder vessels, and the order decides which one a first-free stage takes.
- Right answer: the file's plan, since the page said that everything would be replaced. Mixer 2 is on top, vessels are blocked for 1 h 20 min, and nothing starts late. That's what the same file gives when it's opened over an example.
- What it did: kept the old plan, with Mixer 1 on top, 40 min blocked and 40 min of late starts. There's no message and no Undo step, and a reload shows the old plan too.

**2. Vessels with different names get the same label on the chart and on the floor.**

- Input: name two mixers "High-speed disperser no. 1" and "High-speed disperser no. 2", in a window 1,400 pixels wide. Names may have 40 letters, and these have 26.
- Right answer: a way to tell which lane is which. Reports name a vessel in full, and batches are pinned by dropping them on its lane.
- What it did: both lanes read "High-speed disperser", with no sign of a cut and no tooltip. On the floor both read "High-speed di…". There even "Let-down tank 1" and "Let-down tank 2" both read "Let-down tank…", so it doesn't say which is out of service.

### For the owner to decide

These look deliberate, or are gaps that README.md names. Each was seen, and could hurt a user.

- **The only vessel that can do a stage can't be taken out of service,** even if its recipe has no batches. The ticket makes no such exception. To plan with the only mill down, you have to edit or delete its recipes, which is the work that the ticket set out to save.
- **"Would do as well as a new tank" can be said of a tank that finishes later and spoils a mix for longer.** Take three mixers and two tanks, with everything first free. B1, B2 and B3 are Red, due at 06:10, 07:00 and 07:00, and B4 and B5 are Blue, due at 06:30 and 06:00. The tank's preview says "B1's Rest uses Tank 3. Tank 1 would do as well as a new tank." With Tank 3, all is canned by 09:10, and B3 is 5 minutes past its limit. With that stage pinned to Tank 1, it's 09:30 and 25 minutes. The page calls that no worse because the total wait is 20 minutes less. On generated plans, the old tank sometimes harmed batches that the new one didn't.
- **+ may add a batch that itself spoils or never starts,** since only the other batches are protected. With two mixers, one tank and a Red due at 06:00 on day 8, + adds a Red that's 25 minutes past its limit. In a plant that's wholly stuck, it adds one more stuck batch. The reports do show both.
- **A vessel's name that's typed into "Limited to", but not picked, is dropped.** Type "Tank 2" there and click Save recipe. The stage is saved with no limit and no warning.
- **A due time past the week's end is changed without a word.** Step a batch from 14:00 on day 7 to day 8 and back, and it's due at 06:00 on day 7.
- **A killed browser loses recent saves.** It came back with an earlier plan, and no notice.
- **A rollback puts every vessel back in service.** After one edit on the older page, they're still in service on the current one, with no notice.
