# Reviews

## 2027-01-08, at 89bd0fe

**No bug found.** Three gaps could hurt a player, and are listed below for the owner.

### What I tried

All of it was on the built site, in headless Chromium. I didn't try another browser or a real phone, or listen to the sounds.

- About 2,700 handfuls and 400 presses that were empty or interrupted, in days and runs, by Space and the mouse. Reloads, a second tab, hints, half speed and giving up were mixed in at random. A separate model agreed with the coins caught, the dial, the marks, the nails and their order, the possible answers and the drops left. Every ring in a run agreed with its saved fakes.
- The ticket's cases 1 to 3, in a run, and a solved Sunday at 360 × 640 and 640 × 360.
- Keys behind a question, Enter held past a win, a touch that slides off or is canceled, and two tabs letting go together.
- Storage that's full or refused, and eight saved runs that were cut short or altered.
- The accounts of a run of 28 purses, and a Sunday of 200 drops. A fresh Sunday missed no frame while a handful gathered or fell, or for a hint.

### For the owner to decide

**1. A tab that's still running the page from before the nails can spoil a run, or end it.** README.md says to reload such a tab, but nothing on the page does. A rollback would serve that same older page. I opened a build of 4a36979 beside this one, on a run's Wednesday whose fakes were 3 and 8.

- In the new tab, drop coin 3, and then coins 1, 2 and 4–6, which ring true and are marked good. In the old tab, drop coin 10. The new tab now says "A false ring from coins 1–6", and those five marks are gone, even after a reload. The drop isn't given back.
- Or, with two drops left, drop coin 3 in the new tab, and then coins 9, 10, 1, 2 and 4–7. That solves the purse, and the tab offers "On to Thursday". The old tab says "The drops have run out", and its "Start a new run" replaces the living run in both tabs, with no question.

Is that acceptable, if the older page was ever published?

**2. A browser that's killed gives drops back.** README.md says that it may lose "the latest moves", and that can be most of a minute's play. I began a run, dropped four handfuls over 30 seconds, waited 12 more, and killed Chromium. It had 4 drops left, and came back with all 8 and an empty till roll. Is that much acceptable?

**3. A day's best score that can't be saved is lost without a word.** With storage full, solve Monday. The list shows its stars and "best 4", with no notice, and after a reload they're gone. A run that can't be saved gets a notice. Should a score get one too?
