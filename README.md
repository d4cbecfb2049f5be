# The Coin That Rings False

This is a one-button puzzle, in HTML and SVG. A shopkeeper's coins roll round a track, and a few are fakes. You drop them on the counter a handful at a time, listen to how they ring, and expose every fake in as few drops as you can.

It's written in Stet, whose pages are experimental. To start it, run this with Node 22.15 or later, and open http://127.0.0.1:8080:

    stet run --watch

## How to play

**Hold** the button or Space to open the trap, which catches each coin that passes the arrow, even one that's known to be good. The next coin that it can catch has a white ring. **Let go** to drop the handful. A true ring makes a clean ripple, and a false ring a jagged one. The coins then go back to their places, gold if they're proved good and silver if they could still be either. A chalk zigzag runs beside a stretch that still hides a fake, and the till roll lists your drops.

While you hold, the dial gives the chance of a false ring. A handful tells you most near 50%. There's no clock, but each drop speeds the track up, to at most 5.2 coins a second.

**H** gives a hint, **S** halves the speed, **M** mutes, and **?** opens the help.

### Your first Monday

A first visit opens on Monday, which has one fake in 8 coins. These three drops solve it, wherever the fake is. If you miss a coin, wait for it to come round again.

1. Hold when coin 1 has the white ring, and let go when the button says "Let go to drop 4 coins". Whichever way they ring, four coins turn gold and four stay silver.
2. Drop the two silver coins that have the lowest numbers. Now two are silver.
3. Drop the lower of those two by itself. The page names the fake, and says "You took 3 drops, and par is 3."

### Days and scores

Each set of coins that's dealt is a *purse*. The week runs from Monday to Sunday's 4 fakes in 24 coins, and you can choose any day for an *ordinary round*, which can't be lost. Par earns three stars, up to two drops more earn two, and any other finish earns one. The browser keeps each day's best score, except from a purse in which you had a hint. Half speed counts the same as full speed, in runs too.

### Nailed fakes

As soon as a fake is exposed, whether or not it was in the last handful, it's nailed to the counter's front, below the ripple. The nails fill from left to right, and a coin keeps its nail until new coins are dealt.

Its place on the track stays empty, so the other coins keep their numbers and a lap takes as long. An empty place makes no tick, and a handful, a hint or a zigzag can reach across it. A handful of everything that's still rolling is called, say, "all 9 coins on the track".

### Leaving a round

An ordinary round is *under way* from when its first handful is let go until the purse is solved. During that time, choosing a day or the run asks first, and reloading, closing the tab or going to another page brings up the browser's own question. Otherwise leaving asks nothing, unless there's a run that can't be saved.

A falling handful lands before any question. If it solves the purse, its score is kept and you're free to leave. If you stay, you have the same round, and a hint that you had still counts. If you leave, the round is lost, since it's never saved, though Back resumes it if the browser has kept the page in memory.

The page opens on your run if that's unfinished, and otherwise on new coins for the first day that has no score.

### Runs

A *run* is purse after purse on one stock of drops, from Monday to Sunday and week after week. Its score is the number of purses solved, and the best is kept as soon as it's beaten. It has no hints or stars, and doesn't affect the days' scores.

Each purse pays drops in when it's dealt: its par in week 1 and one less each week after, but always at least 1. After a solved purse you choose when to go on, even with no drops left. A purse can't be skipped or dealt again, but choosing a day sets the run aside until you come back.

The run is over when its last drop lands and leaves the purse unsolved, or when you end it, after a question. The closing accounts then take the till roll's place.

### How a run is saved

The browser keeps one run, and saves it as each handful is let go, so one that was falling has landed when you return. A second tab, or a page that Back brings back, catches up before it can drop a handful.

- **If the browser can't save the run,** the page says so, and it plays on in that tab alone. The last saved copy is removed, since going back to it would return drops. So other tabs lose the run at once, and you lose it by leaving the page, which asks first even from another day. Each later move tries to save it again, but never over a run that another tab has begun.
- **If the saved run can't be read,** it's discarded with a notice, and the best scores survive. A tab whose run has gone from the browser says so, and opens an ordinary day.
- **If an earlier version of the page saved an unfinished run,** this page carries it over as soon as it finds it, even when storage is full, and older tabs lose sight of it. The run keeps its drops and rings, even for a handful that had an exposed fake in it, from before fakes were nailed.
- **Once this page has begun a run or carried one over,** it ignores every run that an older tab saves in that browser. Such a run can be played in the older tab, but it's gone when that tab is reloaded.

### Notices, large text and contrast themes

A notice says when a score, a setting or a run can't be saved. Notices are drawn in a band near the top of the page, clear of the tools and the trap's arrow, and the page scrolls there when one comes. If there are too many for the band, they scroll within it.

With the browser's text at up to 24 pixels, the whole wheel and the button show together at 360 × 640, 390 × 750 and 640 × 360. The sentence above the button grows with the text. In a small window the title and the buttons don't, and the machine shrinks to make room for a long sentence.

With forced colors, words and figures take the theme's colors, except on the coins, the dial and the signs. The chosen day and a setting that's on have the theme's two colors swapped. On the till roll, a ring is told by its shape, and a coin is hollow until it's marked gold or red.

## Rules that must always hold

Unless they say otherwise, these hold in ordinary rounds and runs alike.

1. A handful rings false exactly when it contains a fake.
2. A coin is marked good or fake only when the results and the stated number of fakes prove it.
3. While a purse is being played, its fakes never change, and no drop of yours is lost or altered.
4. An ordinary round that's under way only ends when you solve it or agree to leave it, in any browser that lets the page ask.
5. The coins nailed to the counter are just the fakes that you've exposed in this purse, and the trap never catches one.
6. A press that catches no coin costs no drop. Nor does one that's interrupted, as by another window, a dialog or another tab's move, which puts its coins back.
7. A run's drops left are 5, plus what its purses have paid, less one for each handful that you've let go in it, and never below zero.
8. No reload, other day or other tab, even one running an older page, changes a run's fakes or rings, gives a drop back, costs you one or revives a finished run. Nor does it end or replace the run without your agreeing.
9. No notice keeps you from opening the trap or going on.

## Known limits

- The game has only been tried in Chromium, and nobody has listened to its sounds.
- Some browsers, chiefly on phones, may not ask before a reload or a close, and so lose an ordinary round without a word. Chrome and Edge need version 119 or later to ask. A tab that crashes, or that the browser discards, loses its round too.
- A browser that's killed can lose about the last minute of a run, and so give those drops back.
- A browser has no lock on its storage, so it may lose a move if two tabs make one within a few milliseconds.
- A browser that refuses even to remove an unsaved run's last copy may later bring that copy back.
- Nothing stops a player who reads or edits the browser's storage, which holds a run's fakes and drops.
- A tab from before there were runs erases the best run's score when it saves a day's score.
- A notice can cover the top of the wheel, the corner counts or part of the till roll.
- The closing accounts lack their table until it can be fetched.
- In a window as small as 320 × 256, the button is below the fold.
- The first touch on a touch screen has no ticks, since the browser allows no sound until it ends.

## What's proved, and what's only tested

These commands check it all. The tests need Chromium.

    stet prove --thorough
    stet test --thorough --scripts

### What's proved

The proofs are about *moves*, such as opening the trap, letting go, dealing or letting time pass. Reloading or leaving the page isn't one. A *layout* is one way of hiding the fakes among the coins.

- **Rule 1 is proved** for any purse and handful (`Round.drop`). So is it that a handful is just the coins that reached the open trap, in order, and that only closing the trap releases it (`Track.caught`, `Game`).
- **Rule 2 is proved** (`Evidence.mark`, `Round.marks`). A coin also stays unmarked only while it could be either, and a purse counts as solved exactly when every coin has its true mark (`Round.is_solved`).
- **Rule 3 is proved** of every move but a new deal. A purse also has as many coins and fakes as its day states, and a falling handful lands once as time passes (`Round`, `Game`).
- **Rule 4 is proved for the page's own buttons.** Giving up is the only move that deals while a round is under way, and it needs a yes in a dialog (`Game.move_on`, app.stet). The browser's question is only tested.
- **Rule 5 is proved** of the list of nailed coins, which only grows at its end, and of the trap, which catches every other coin (`nails_just_the_exposed`, `Game`, `Game.caught`).
- **Rule 6 is proved** for an empty press, however many empty places go by, and for the move that puts coins back (`Game`). That each interruption makes that move is only tested.
- **Rule 7 is proved,** and the closing accounts add up to it (`Run`, `Game.close_trap`). So are what a purse pays, that the next one is as promised, when a run can go on, when it's over, and that ending it needs a yes (`pay_of`, `Run.go_on`, `comes_back_as_it_was`, app.stet). That the stock starts at 5, which day and week a purse has, and that the trap stays shut just when the run is ended or has no drops are only tested.
- **Rule 8 is proved only in part.** A run that this version saves reads back with the same fakes, rings and marks, and no move changes one that's over (`reads_back`, `comes_back_as_it_was`, `Run`). The page checks for another tab's moves before it opens the trap, lets go or goes on (app.stet). That the check notices them, and all the rest of saving, is only tested.
- **Rule 9 is only tested.**

These smaller things are proved too:

- "Possible answers" counts each layout that fits the results once (`Evidence`). The dial gives the share of those that would ring false, to the nearest percent, and says 0, 100 or "sure" exactly when the ring is certain (advice.stet).
- The lists of coins that were dropped, cleared or exposed are exact, and a solved purse's list of fakes leaves none out (`Handful.coins`, `newly_marked`, `names_coins_truly`).
- A zigzag's stretch holds a fake, and two zigzags that share a coin get different lanes (clues.stet). That the fake is still hidden is only tested.
- Only time moves the track, and each drop raises the pace until it reaches the top one (`Game`, days.stet).
- Entering a score keeps the better one, and changes no other (`Ledger`).
- A true ring never has a harsh tone, nor a false one a pure tone, and no tone is sent unless the speaker has just said that it's running (sounds.stet).

### Where the proofs stop

No claim says what a view draws, which values it passes to the proved functions, or that a key or a frame reaches the game. The claims about the page assume Stet's experimental model of pages, and most claims cover only calls that don't panic.

The game is a var in vault.stet, so no other file can put another in its place. The compiler checks the claims in app.stet, which say who may deal, drop coins, give up, begin a run, or hand one to keeper.stet. These gaps rest on reading the code:

- No claim stops vault.stet itself from assigning another game to its var, lending the var out, or dealing twice for one yes. Nor can one say when the first game is dealt, so `first_game` checks that at run time.
- A move is any method of `Game`, `Round` or `Run`, so a plain function in their own files could go round the claims. None does.
- The claims about a run don't say which copy of it a page has. That's up to vault.stet and keeper.stet, which also carries an older page's run over by itself.

### What's only tested

Whatever isn't called proved above is at most tested. That includes the wording of sentences, the stars, which score is entered, the sounds' timing, the controls and all that the page draws.

- One test follows the hints through every layout of all seven days, to show that par can always be made. Others check on generated rounds that no cut is more even than the hint, and that the zigzags and marks leave nothing out. Each layout of a small purse is dealt about as often.
- Page tests play whole days and runs, interrupt presses, play in two tabs at once, and use full storage and damaged runs. They check that no part is cut off or covered in 60 window sizes. They imitate older pages by writing to storage as those do, and use a fake speaker.
- The scripts in test/ play the built site in Chromium, for what a page test can't do. They try the browser's own question and Back button, storage that's refused or really full, notices in 31 window sizes, large text, and a contrast of 4.5 to 1 with forced colors. The contrast themes and the move to another window are emulated.
- A fake's slide to its nail isn't tested.

## The code

The program and its tests are in site/src. The tests share the helpers in player.tests, which plays the page, and helpers.tests, which builds runs and evidence. The scripts share test/player.mjs.

| Part | Files |
|-|-|
| The rules, which have no vars or views | handful, layouts, evidence, round, track, run, game, clues, advice, days, ledger |
| Positions and sentences | geometry, poses, flight, words |
| State, input and sound | vault, keeper, shop, scores, preferences, controls, tools, sounds, speaker |
| Views | app, machine, slate, dial, coin, ripple, scenery, cat, receipt, takings, week, help, warnings |

A view learns how the purse stands from `shop.stage`. The page's three layouts, and every breakpoint, are in app.css.

The page uses Stet's look, icons, dialog, tooltips and shortcuts, data_table for the closing accounts, and toasts for trouble with saving a run. It does without these parts:

- The till roll isn't a **data_table,** since it's a drawing with nothing to sort or filter.
- The days aren't **tabs,** since their arrow keys select at once, and choosing a day gives up the round.
- Results aren't **toasts,** since a result has to stay beside the button until the next drop.
- style.css places Stet's own notices, since **Notices** in the page's flow would move the button.
- Space isn't one of the **shortcuts,** since those don't hear a key being let go.
- Leaving doesn't use **router.ask_before_leaving,** since a falling handful has to land before the page knows whether to ask.
- The run isn't in a **storage.slot,** since keeper.stet has to remove a copy that's unreadable or out of date.
