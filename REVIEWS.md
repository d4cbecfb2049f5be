# Reviews

## 2027-01-08, at 89bd0fe

**No bug found.** Three gaps could hurt a player, and are listed below for the owner.

### What I tried

All of it was on the built site, in headless Chromium. I didn't try another browser or a real phone, or listen to the sounds.

- About 2,700 handfuls and 400 presses that were empty or interrupted, in days and runs, by Space and the mouse. Reloads, a second tab, hints, half speed and giving up were mixed in at random. A separate model agreed with the coins caught, the dial, the marks, the nails and their order, the possible answers and the drops left. Every ring in a run agreed with its saved fakes.
- The ticket's cases 1 to 3, in a run, and a solved Sunday at 360 × 640 and 640 × 360.
- Keys behind a question, Enter held past a win, a touch that slides off or is canceled, and two tabs letting go together.
- Storage that's full or refused, and eight saved runs that were cut short or altered.
- The accounts of a run of 28 purses, and a Sunday of 200 drops. A fresh Sunday missed no frame while a handful gathered or fell, or for a hint.

### For the owner to decide

**1. A tab that's still running the page from before the nails can spoil a run, or end it.** README.md says to reload such a tab, but nothing on the page does. A rollback would serve that same older page. I opened a build of 4a36979 beside this one, on a run's Wednesday whose fakes were 3 and 8.

- In the new tab, drop coin 3, and then coins 1, 2 and 4–6, which ring true and are marked good. In the old tab, drop coin 10. The new tab now says "A false ring from coins 1–6", and those five marks are gone, even after a reload. The drop isn't given back.
- Or, with two drops left, drop coin 3 in the new tab, and then coins 9, 10, 1, 2 and 4–7. That solves the purse, and the tab offers "On to Thursday". The old tab says "The drops have run out", and its "Start a new run" replaces the living run in both tabs, with no question.

Is that acceptable, if the older page was ever published?

**2. A browser that's killed gives drops back.** README.md says that it may lose "the latest moves", and that can be most of a minute's play. I began a run, dropped four handfuls over 30 seconds, waited 12 more, and killed Chromium. It had 4 drops left, and came back with all 8 and an empty till roll. Is that much acceptable?

**3. A day's best score that can't be saved is lost without a word.** With storage full, solve Monday. The list shows its stars and "best 4", with no notice, and after a reload they're gone. A run that can't be saved gets a notice. Should a score get one too?

## 2027-01-08, a second look, at 7647f3e

**One small bug,** and two more gaps for the owner. I found no wrong ring, mark, nail or count of drops.

The third gap above is mistaken: with storage full or refused, a score that can't be saved does get a notice. That notice is the bug.

### The bug

**1. The notice about a score or a setting that can't be saved hides the game's one button.**

- **Input:** open the page at 390 × 750, with storage refused or full. Solve Monday, or just tap Half speed.
- **The right answer:** the notice leaves the button clear, as the one for an unsaved run does. style.css moves that one to the top because "a notice would cover the trap's button", and on a phone there's no other way to play.
- **What it did:** "Your changes couldn't be saved on this device" lay over the whole of "Hold to open the trap", or of "Monday again" and "On to Tuesday". Holding a finger there for four seconds didn't open the trap, and a tap didn't go on to Tuesday. It was still there a minute later, and went when I tapped Dismiss. It came for the setting, and again for the first score. At 1280 × 800 it covers about four fifths of those buttons, though Space still works.

### What I tried

I used the release build in headless Chromium, and looked where the last review didn't. Again there was no other browser, real phone or listening.

- Where the focus goes after a win, a closing and a question. Space behind each dialog, Caps Lock and modifier keys, and a double tap on "End the run…".
- A tab that's hidden and frozen in the middle of a press, and one that Back brings back after another has set best scores.
- Failing the downloads that follow the first screen, as a lost network would. Play and the dialogs go on. If the closing accounts' table hadn't been fetched yet, it's missing without a word, and appears once the network is back.
- Two hours of idle frames on a Sunday, with no growth in memory. With the processor six times slower, Sunday mostly ran at 30 frames a second or better. Its longest stall was 0.15 s in play, and 0.65 s after a run's last drop.
- Large text, a 320 × 256 window, reduced motion and forced colors. In that window the button is below the fold, and with 24 px text at 390 × 750 it partly is.
- A separate solver made par on every layout of all seven days. In 800 deals of a run's Monday, the fake was spread evenly. The tests that `stet test --js` can run pass.

### For the owner to decide

**1. Desktop Chromium can lose a round that's under way, with no question.** README.md warns of browsers, "chiefly on phones", that don't ask on a reload or a close. But Chromium also discards a background tab to save memory. On Thursday, I dropped coins 2–4 and left the tab in the background for ten and a half minutes. chrome://discards then listed it as discardable, and I pressed Proactive Discard there, in place of waiting for the browser to do it. The tab came back as a fresh Monday, with no notice. You chose not to save ordinary rounds. Is this loss acceptable too, and should README.md name it?

**2. Forced colors, as in Windows' contrast themes, hide figures that the player needs.** With a light theme, a run's drops left and the count of exposed fakes are cream on white, and the till roll doesn't give the drops left. With a dark one, the coin numbers on the till roll are dark brown on black. I saw both through Chromium's emulation. Should the page support those themes?
