# The Coin That Rings False

A one-button puzzle, in HTML and SVG. A shopkeeper's coins roll round a track, and a few are fakes. Drop them on the counter a handful at a time, and expose every fake in as few drops as you can.

It's written in Stet, whose pages are experimental. It has only been tried in Chromium.

    stet run --watch                  # serves the page, with Node 22.15 or later
    stet prove --thorough
    stet test --thorough --scripts

## How to play

- **Hold** the button or Space to open the trap, which catches each coin that passes the arrow. **Let go** to drop them together.
- A clean ripple means that all are good, and a jagged one that at least one is a fake. The coins go back to their places with all that's now proved marked on them, except that an exposed fake is nailed to the counter. A chalk zigzag runs beside a stretch that still hides a fake.
- While you hold, the dial gives the chance of a false ring. A handful tells you most near 50%.
- Each drop speeds the track up, to at most 5.2 coins a second. There's no clock, and no way to lose an ordinary round.
- The week runs from Monday's 1 fake in 8 coins to Sunday's 4 in 24, and any day can be chosen. Par earns three stars, up to two drops more earn two, and any other finish earns one.
- **H** gives a hint, **S** halves the speed, **M** mutes, and **?** opens the help.

A press that catches nothing costs no drop. Nor does one that's interrupted, as by leaving the window or opening a dialog. The browser keeps each day's best score, unless you had a hint. Half speed earns the same stars and records.

### Nailed fakes

As soon as a fake is exposed, whether or not it was in the last handful, it leaves the track and is nailed to the counter. It stays there until new coins are dealt, in ordinary rounds and runs alike. These must always hold:

- The coins nailed to the counter are just the fakes that you've exposed in this purse, and the trap never catches one.
- A press that catches no coin costs no drop.

Its place on the track stays empty, so the other coins keep their numbers and places, and a lap takes as long as before. The open trap catches nothing from an empty place, and makes no tick for it. It catches every other coin, including those that are marked good.

- A handful can reach across an empty place, and so can a hint or a zigzag. The white ring goes to the next coin that can be caught.
- A handful of everything that's still rolling is called, say, "all 9 coins on the track".
- Coins are nailed to the counter's front, below the ripple. They go from left to right in the order that they were exposed, so none has to move for another.
- A run that was saved before fakes were nailed keeps its rings, even for a handful that had an exposed fake in it.

### Leaving a round

An ordinary round is **under way** from when its first handful is let go until the purse is solved. These must always hold:

- A round that's under way only ends when you solve it or agree to leave it, in any browser that lets the page ask.
- Until then, its fakes never change, and no drop of yours is lost or altered.
- An interruption never costs you a drop.

So while a round is under way, choosing a day or the run asks first. Reloading, closing the tab or going to another page brings up the browser's own question. At any other time nothing is asked, unless there's a run that the browser can't keep.

- A falling handful lands before either question. If it solves the purse, its score is kept and there's nothing to ask.
- If you stay, you have the same round, and a hint that you had still counts. Coins that you were gathering are put back at no cost.
- If you leave, the round is lost, since it's never saved. Unless a run is unfinished, the next visit deals new coins, for the first day that has no score. But a browser may keep a page that you've left in memory, as Chromium does, and then its Back button resumes the round as it was.
- **Some browsers, chiefly on phones, may not ask.** There a reload or a closed tab loses the round without a word. Chrome and Edge need version 119 or later.
- **A tab that the browser discards, or that crashes,** loses an ordinary round without asking.

### Runs

A **run** is purse after purse on one stock of drops, from Monday to Sunday and week after week. Its score is the number of purses solved, and the best is kept as soon as it's beaten.

- It starts with 5 drops. Each purse pays in more when it's dealt: its par in week 1 and one less each week after, but always at least 1. Each handful costs one when it's let go.
- After a solved purse you choose when to go on, even with no drops left. A purse can't be skipped or dealt again.
- The run is over when its last drop lands and leaves the purse unsolved, or when you end it, after a question. The closing accounts then take the till roll's place.
- There are no hints or stars, and the days' best scores are left alone. Half speed is allowed.

These must always hold:

- Your drops left are 5, plus what the run's purses have paid, less the handfuls that you've let go in it, and never below zero.
- No reload, other tab or other day gives a drop back, costs you one, changes a purse's fakes or revives a finished run.
- Rings and marks are as true in a run as on any day.

### Coming back to a run

The browser keeps one run, and saves it as each handful is let go. While it's unfinished, the page opens on it, and a handful that was falling has landed. So leaving the page asks nothing. Nor does choosing a day, which sets the run aside.

- A second tab, or a page that Back brings back, catches up before a handful can be dropped. If that happens during a press, the coins are put back at no cost.
- **If the browser can't keep the run,** it plays on in that tab alone, the page says so, and leaving asks first, even from another day. The last copy that was saved is removed, since going back to it would return drops. So a player who leaves loses the run, and other tabs lose it at once. Each later move tries to save it again, but never over a run that another tab has begun. A browser that refuses even the removal may later bring that older copy back.
- A kept run that can't be read is discarded with a notice, and the best scores survive. A tab whose run has gone from the browser says so, and opens an ordinary day.
- **Nothing stops a player who reads or edits the browser's storage,** which holds the fakes and the drops.
- **A browser that's killed can lose about the last minute of a run,** and so give those drops back.
- A browser has no lock on its storage, so it may lose a move if two tabs make one within a few milliseconds.

### Tabs that run an older page

This must always hold:

- No other tab, even one running an older page, changes a ring of your run, gives a drop back, or ends or replaces the run without your agreeing.

So this page keeps its run where no earlier page looks.

- An unfinished run that any earlier page saved is carried over, with its rings and drops, as soon as this page finds it. Older tabs then lose sight of it.
- **Once this page has begun a run or carried one over, it ignores every run that an older tab saves in that browser.** Such a run can be played in the older tab, but it's gone when that tab is reloaded.
- Carrying a run over needs no more room, so it works when storage is full. If the browser still won't save it, it plays on in that tab alone, as above.

### Keeping the game in sight

This must always hold:

- No notice keeps you from opening the trap or going on.

A notice says when a score, a setting or a run can't be saved. Every notice is drawn near the top of the page, clear of the tools, the trap's arrow and the buttons, and the page scrolls there when one comes. If there are too many for that space, they scroll within it.

With the browser's text at up to 24 pixels, the whole wheel and the button show together at 360 × 640, 390 × 750 and 640 × 360. The sentence above the button grows with the text. In a small window the title and the buttons don't, and the machine shrinks to make room for a long sentence.

With the browser's forced colors, words and figures take the theme's colors, except on the coins, the dial and the signs, which keep their own. The chosen day and a setting that's on have the theme's two colors swapped. On the till roll, a ring is told by its shape, and a coin is hollow until it's marked gold or red.

## The rules, and what's proved

Here a *move* is one step of the game, such as opening the trap, letting go, dealing or letting time pass. Reloading or leaving the page isn't one. A *layout* is one way of hiding the fakes among the coins.

**1. A handful rings false exactly when it contains a fake.** It's proved that:

- A handful is just the coins that reached the trap while it was open, in the order that they came (`Track.swept`, `Track.caught`).
- Closing the trap releases that handful, and no other move releases one. It lands once and unaltered as time passes, unless the player gives up first (`Game`).
- Only time moves the track, and each drop raises the day's pace until it reaches the top one (`Game`, days.stet).
- The purse and the track have the day's number of coins, and each handful is cut from a track of that size (`Game`).
- The ring is right for any purse and any handful, including one that runs past the last coin to the first, or across an empty place (`Round.drop`).

**2. A coin is marked good or fake only when the results and the stated number of fakes prove it.** It's proved that:

- A mark agrees with every layout that fits the results and the number of fakes, and a coin stays unmarked only while it could still be either (`Evidence.mark`).
- So no fake is passed as good, and no good coin is condemned (`Round.marks`).
- A round counts as solved exactly when every coin has its true mark (`Round.is_solved`).

**3. The fakes never change during a round.** It's proved that:

- A purse hides as many fakes as its day states, and no move changes them, except a new deal (`Round`, `Game`).
- While an ordinary round is under way, the only move that deals new coins is giving up, which needs a yes in a dialog (`Game.move_on`, app.stet).
- No move loses or alters a drop, except a new deal (`Game`).

Those moves are made in vault.stet, and the compiler checks that no other file can go round them:

- The game is a var in vault.stet, and only a var's own file can change it. So no other file, shop.stet included, can put another game in its place, whether that's a new one, one that was given up, or an earlier copy of the same round.
- Only `vault.give_up` can give up a purse. It asks the question itself, so its callers can't reuse a yes (app.stet).
- Coins can only be dropped through vault.stet, so another file can't play a copy of the game instead. The one exception is `Run.round`, which replays the handfuls that a run has already paid for (app.stet).
- Apart from the first game, only the buttons for the days and the run, those that follow a finished purse, and catching up with another tab can deal (app.stet).

**4. A run is played on one stock of drops.** It's proved that:

- The drops left are the starting stock, plus what the purses have paid, less the handfuls that were let go, and never below zero. The closing accounts add up to them (`Run`, `Run.accounts`).
- A purse pays its par, less one for each week gone, and at least 1 (`pay_of`). That the stock starts at 5, and which day and week a purse has, are only tested.
- Letting go of a handful costs exactly one drop, and no other move costs any (`Game`).
- The trap is shut whenever the run says that it can't pay (`Game`). That it says so just when no drops are left, or it has been ended, is only tested.
- A run can go on to its next purse exactly when this one is solved and the run hasn't been ended. No other move changes its fakes (`Run.go_on`, `Run`).
- A run is over exactly when it was ended, or its last drop has left a coin unmarked, and no move changes it after that. Ending it early needs a yes in a dialog (`comes_back_as_it_was`, `Run`, app.stet).
- Rules 1 and 2 hold in a run too, since its purse is a `Game` like any other.
- A saved run reads back with the same fakes, rings and marks (`reads_back`, `comes_back_as_it_was`). That's only for this version of the page. That an older one can't reach the run, and that its own run carries over, are only tested.
- The page checks for another tab's moves before it opens the trap, lets go or goes on to the next purse (app.stet). That the check notices them is only tested.
- Entering a run's score keeps the higher one and leaves the days alone, and a day's score leaves the best run alone (`Ledger`).

**5. An exposed fake is nailed to the counter.** It's proved that:

- The list of nailed coins has just those that are marked fake, each once, and never a good one (`Evidence`, `nails_just_the_exposed`). That the page draws those coins on the counter, and the rest on the track, is only tested.
- Until new coins are dealt, that list only grows at its end (`Game`).
- The trap never catches a nailed coin, and catches every other that reaches it while it's open (`Game.caught`).
- If no coin reaches the trap during a press, nothing falls and no drop is spent, however many empty places go by (`Game.close_trap`).

**What the player is told.** It's proved that:

- The lists of coins that were dropped, cleared or exposed are exact, and a solved purse's list of fakes leaves none out (`Handful.coins`, `Evidence.coins_marked`, `newly_marked`, `names_coins_truly`). Putting them into sentences is only tested.
- Each layout that fits the results is counted once, and no other is, for "Possible answers" and for the dial (`Evidence`).
- The dial's figure is the share of those layouts in which the handful would ring false, to the nearest percent. It's 0 or 100 only when the ring is certain (`odds_of`, `Odds.percent_false`).
- Its words are "sure to ring true" or "sure to ring false" exactly when that's certain, so the ring never contradicts them (`is_sure_just_when_certain`).
- A zigzag's stretch holds a fake, and two zigzags that share a coin get different lanes (clues.stet). That the fake is still hidden, and not one that's already exposed, is only tested.
- Entering a score keeps that day's lower one, and leaves the other days alone (`Ledger.enter`). Which score is entered, and that a hint sets no record, are only tested.
- A true ring is never given a harsh tone, nor a false one a pure tone (`sounds.ring`). No tone is sent unless the speaker has just said that it's running (`sounds.play`).

### Where the proofs stop

- No claim says what a view draws, or which values it passes to these functions. Nor does one say that a key or a frame reaches the game.
- The claims about the page assume Stet's experimental model of pages, and most claims cover only calls that don't panic.
- They can't say when the first game is dealt, so `first_game` checks at run time that the page is still loading.
- In the code, a move is a method of `Game`, `Round` or `Run`, including one that's added later. A plain function in their own files could go round those claims, but none does.
- **Rule 3 still rests on reading vault.stet,** which has about 110 lines. No claim would stop that file from assigning another game to its var, lending the var out, or dealing twice for one yes. It does none of these, and a test checks that no control brings back a purse that was given up.
- **Rule 4's claims are about one run, and not about which copy of it a page has.** That each move is saved, that a page takes the newest copy, and that a new run never replaces an unfinished one, rest on tests and on reading vault.stet and keeper.stet. The compiler checks that only vault.stet begins a run or hands one to keeper.stet, which carries an older page's run over by itself.

## What's only tested

- Par can always be made. A test follows the hints through every layout of the fakes, on all seven days.
- The zigzags and the marks together leave out nothing that the drops showed, on generated rounds.
- Which sentence follows a drop, against a plain model, and how a list of coins is worded, by reading it back.
- That no cut is more even than the hint, on generated rounds, and that each layout of a small purse is dealt about as often.
- That an empty place makes no tick and leaves a lap as long, and which coin has the white ring.
- That a reload keeps the nailed coins in their order, and that a run which was saved before fakes were nailed keeps its rings.
- That nailed coins are clear of the handful, the ripple and a run's plate, in four window sizes, and that their numbers fit a phone. A fake's slide to its nail isn't tested.
- The stars, the dial's other words, and that the track rolls at the day's pace.
- That the browser asks just while a round is under way, and what staying and leaving do. A page test's tab always agrees to leave, so test/leaving.mjs also stays at a real Chromium's question, after a reload, a close and a move to another page.
- That moving to another window puts the coins back. That script sends the page the browser's blur event, in place of a real second window.
- That half speed earns the same stars and record.
- A run's score and its best, and that it has no hints or stars.
- That no reload, other tab or other day alters a run. Page tests also use tabs that miss each other's moves, full storage and damaged runs. test/leaving.mjs tries Chromium's own Back button, and storage that's refused or really full.
- That nothing an older tab saves alters, replaces or revives a run, and that a run is carried over only once. The tests write to storage as older pages do, and don't run those pages.
- The controls and the saving. Page tests play whole days, interrupt gestures, use the other controls while a handful gathers or falls, overlap the keys and the mouse, and play in two tabs at once.
- That no part is cut off or covered, in 60 window sizes, at the start of a day, after a drop and at the end, and in a run at a solved purse and at closing time.
- That no notice covers the arrow or a button, in 31 window sizes, and that a finger can play past one with storage full or refused (test/notices.mjs).
- That the wheel, the sentence and the buttons show together with text of 16 to 24 pixels, on six screens in six window sizes (test/large-text.mjs).
- That words and figures have a contrast of at least 4.5 to 1 with forced colors, on ten screens, and that the chosen day, the settings and the till roll's marks stand out. test/contrast.mjs measures pictures of Chromium's emulated light and dark themes, and not Windows' own.
- Which tones are played and when, with a fake speaker. The first touch on a touch screen has no ticks, since the browser allows no sound until it ends.
- What the page draws, including that it shows the proved rings, marks and odds, and that the coin at the arrow is the one that's caught. The zigzags are read back through a round of Saturday, and with up to ten crossing at once.

Nobody has listened to the sounds.

## The code

It's all in site/src, apart from the scripts in test/, which need Node and Chromium.

| Part | Files |
|-|-|
| The rules, which have no vars or views | handful, layouts, evidence, round, track, run, game, clues, advice, days, ledger |
| Positions and sentences | geometry, poses, flight, words |
| State, input and sound | vault, keeper, shop, scores, preferences, controls, tools, sounds, speaker |
| Views | app, machine, slate, dial, coin, ripple, scenery, cat, receipt, takings, week, help, warnings |

The page uses Stet's look, icons, dialog, tooltips and shortcuts, data_table for the closing accounts, and toasts for trouble with saving a run. It leaves out these parts:

- **data_table,** for the till roll, since that's a drawing of the drops, with nothing to sort or filter.
- **tabs,** since their arrow keys select at once, and choosing a day gives up the round.
- **toasts,** for results, since a result has to stay beside the button until the next drop.
- **Notices,** since a notice in the page's flow would move the button, so style.css places Stet's own instead.
- **shortcuts,** for Space alone, since it doesn't hear a key being let go.
- **router.ask_before_leaving,** since a falling handful has to land before the page knows whether to ask.
- **storage.slot,** for the run, since keeper.stet has to remove a copy that's unreadable or out of date.
