# Reviews

## 2027-01-09, of 936f925

One small bug. No wrong reading, size, power or price was found, and no panic.

### What was tried

All of it was on the built site, in Chromium.

- 4,792 drawn jobs and lathes, against a new model in exact fractions. They had up to six steps,
  both dials, picks, and the levers kept or not, and half drew on the ends of the ranges. Every
  figure in the table, the time, the total and the 897 refusals agreed.
- Odd figures and lists, a Japanese keyboard while it composes, and a stored sheet that's cut short.
- A book of 51 jobs: odd and repeated names, search, sorting, pages, deleting and Undo, and a restart
  of the browser. Replacing a job or its cutting figures, and getting them back.
- 1,880 random clicks and entries in two tabs, checked now and then against a fresh tab.
- Printing to an A4 PDF, windows from 320 to 1,400 pixels wide, and 600 passes with 48 speeds and 48
  feeds, which took under a second.

### Bugs

1. **One space takes away the warning of a made-up lathe.**
   - Input: on a first visit, open **Lathe** and type a space, or press Enter, at the end of
     **Spindle speeds**. Writing its `1100` as `1,100`, or the feed `0.2` as `0.20`, does the same.
   - Right answer: "This is a made-up lathe" stays. README.md says that it shows, "on paper too,
     whenever the speeds and feeds are the made-up ones", and no speed or feed has changed.
   - What it did: the warning went, and stayed away after a reload and on paper. The page still
     planned on the made-up lathe and quoted ¥15,105, with nothing to say so.

### For the owner to decide

These look deliberate, but each could hurt someone.

1. **A half-entered lathe has no warning.** Type just the speeds `60 120 240 480`. The warning goes,
   though the feeds, motor and dial are still made up. The card then gives feeds that the lathe may
   not have, and readings for a radius dial of 0.05 mm.
2. **An unsaved job is easily lost.** Type a job, open another from the book, and change **Pieces**
   or reload. Undo goes, and the typed job with it. The workshop's own cutting figures go in the same
   way, after choosing a metal or a tool. A deleted job's Undo lasts 10 seconds, and the book has no
   backup.
3. **The "quickest" way isn't always the quickest equal split,** as README.md says it is, since the
   odd divisions always go to the later cuts. On a first visit, Ø90 → 80 × 120 gets cuts of 47 and 48
   divisions, and takes 7:35. By the page's own figures for those cuts, 48 and then 47 would take
   7:09, which is ¥390 off a quote of ¥16,425. A model found the like in 165 of 1,905 jobs in whole
   millimeters on that lathe.
4. **Kept levers aren't always at the first cut's setting,** as the ticket asks. Ø159 → 152 is
   roughed at 175 rpm and 0.25, where the first cut alone has 0.32. The motor needs that, and the
   chart says why it's slower.
5. **Clicking the quickest way isn't a pick,** so ticking the box doesn't keep it. For Ø40 → 27 × 200,
   click 4 rough cuts, click 3, and tick the box. It goes to 4, though the ticket says that ticking
   "keeps any picks".
6. **The chart calls a setting "allowed" when it's far too fast,** if it's the slowest. With speeds
   `700 1100` and high-speed steel, Ø100 → 99 runs at 220 m/min where 22 is the limit. The warning
   above the table is right.
