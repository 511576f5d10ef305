# Reviews

## 2027-01-09, of 936f925

One small bug. No wrong reading, size, power or price was found, and no panic.

### What was tried

All of it was on the built site, in Chromium.

- 4,792 drawn jobs and lathes, against a new model in exact fractions. They had up to six steps,
  both dials, picks, and the levers kept or not, and half drew on the ends of the ranges. Every
  figure in the table, the time, the total and the 897 refusals agreed.
- Odd figures and lists, a Japanese keyboard while it composes, and a stored sheet that's cut short.
- A book of 51 jobs: odd and repeated names, search, sorting, pages, deleting and Undo, and a restart
  of the browser. Replacing a job or its cutting figures, and getting them back.
- 1,880 random clicks and entries in two tabs, checked now and then against a fresh tab.
- Printing to an A4 PDF, windows from 320 to 1,400 pixels wide, and 600 passes with 48 speeds and 48
  feeds, which took under a second.

### Bugs

1. **One space takes away the warning of a made-up lathe.**
   - Input: on a first visit, open **Lathe** and type a space, or press Enter, at the end of
     **Spindle speeds**. Writing its `1100` as `1,100`, or the feed `0.2` as `0.20`, does the same.
   - Right answer: "This is a made-up lathe" stays. README.md says that it shows, "on paper too,
     whenever the speeds and feeds are the made-up ones", and no speed or feed has changed.
   - What it did: the warning went, and stayed away after a reload and on paper. The page still
     planned on the made-up lathe and quoted ¥15,105, with nothing to say so.

### For the owner to decide

These look deliberate, but each could hurt someone.

1. **A half-entered lathe has no warning.** Type just the speeds `60 120 240 480`. The warning goes,
   though the feeds, motor and dial are still made up. The card then gives feeds that the lathe may
   not have, and readings for a radius dial of 0.05 mm.
2. **An unsaved job is easily lost.** Type a job, open another from the book, and change **Pieces**
   or reload. Undo goes, and the typed job with it. The workshop's own cutting figures go in the same
   way, after choosing a metal or a tool. A deleted job's Undo lasts 10 seconds, and the book has no
   backup.
3. **The "quickest" way isn't always the quickest equal split,** as README.md says it is, since the
   odd divisions always go to the later cuts. On a first visit, Ø90 → 80 × 120 gets cuts of 47 and 48
   divisions, and takes 7:35. By the page's own figures for those cuts, 48 and then 47 would take
   7:09, which is ¥390 off a quote of ¥16,425. A model found the like in 165 of 1,905 jobs in whole
   millimeters on that lathe.
4. **Kept levers aren't always at the first cut's setting,** as the ticket asks. Ø159 → 152 is
   roughed at 175 rpm and 0.25, where the first cut alone has 0.32. The motor needs that, and the
   chart says why it's slower.
5. **Clicking the quickest way isn't a pick,** so ticking the box doesn't keep it. For Ø40 → 27 × 200,
   click 4 rough cuts, click 3, and tick the box. It goes to 4, though the ticket says that ticking
   "keeps any picks".
6. **The chart calls a setting "allowed" when it's far too fast,** if it's the slowest. With speeds
   `700 1100` and high-speed steel, Ø100 → 99 runs at 220 m/min where 22 is the limit. The warning
   above the table is right.

## 2027-01-09, second review, of 85f73d6

Two new bugs: the site can't be released, and a double click removes two steps. No wrong reading,
size, power or price was found, and no panic. The bug above is still there.

### What was tried

This looked where the first review didn't. The page was the one from `stet build`, in Chromium.

- README.md's `stet run --watch`, `stet prove` and `stet release`, in a fresh clone.
- 392 drawn jobs, on 1,120 of their passes. The dial's card and angle, the layers' labels and the
  chart agreed with the table, and 23,948 dots were on the right side of the chart's limits. 784
  clicks on another way each gave the time that was listed, and every quote added up.
- A lathe, a pick and a saved job from the release before there were steps, and a tab of that release
  left open. The Back button and a frozen tab, while another tab changed the lathe. Full storage,
  which the page reports.
- Double clicks, seven Undos on offer at once, Undo by keyboard, Ctrl+Z, and adding a step during Play.
- PDFs from a browser in dark mode, on A5, during Play, with Undo on show, and with the table over
  two pages.
- The refusal of over 99 equal cuts, where fewer uneven ones would do. For Ø300 → 60 that took a
  motor as weak as 0.12 kW, so it's unlikely to hurt anyone.

### Bugs

1. **`stet release` fails, so there's no site to publish.**
   - Input: in a fresh clone, run `stet release`. Adding `--no-tests`, or `--no-tests --fresh`, makes
     no difference, and nor does running `stet prove` first.
   - Right answer: it "writes the site to site/dist", as README.md says. With the same toolchain
     (20270108-6ef2da5c2), `stet release --no-tests` does so at 732111b, before a shaft had steps.
   - What it did: it exited with 1, wrote no site/dist, and printed `release: FAILED at
     site/src/rules/plan.stet:130:9 (unproved)` and `A release rejects 13 unproved guards`. They're
     at lines 130, 312, 338, 350, 358 and 367 of plan.stet, and 195, 198 and 204 of sequence.stet.
     It fails with 13 such guards at e88205a too, before the levers could be kept.
   - `stet prove --thorough` passes on the same files, so the gate doesn't show this. The guards are
     under `must not panic`, so the two commands disagree on README.md's "proved that planning …
     can't panic". No input was found that panics. `stet build` and `stet run` still work.
2. **A double click on Remove takes away two steps, and the notice names one.**
   - Input: on a first visit, enter steps of Ø40 × 120, Ø32 × 70 and Ø25 × 30. Double-click step 2's
     **Remove**, with 80 or 250 ms between the clicks.
   - Right answer: only Ø32 goes, and the quote is ¥15,045. That's the step that was pointed at, and
     the only one that the notice gives. A double click on the book's **Delete** takes just one job.
   - What it did: Ø25 went too. The only notice was "Removed step 2.", and the quote was ¥13,290.
     One Undo brings back just one of the two. Changing **Pieces** first takes Undo away, and both
     are lost. Step 1's **Remove** does the same.

### For the owner to decide

Nothing new. The six above still stand.
