# The Coin That Rings False

A one-button puzzle, in HTML and SVG. A shopkeeper's coins roll round a track, and a few are fakes. Drop them on the counter a handful at a time, and expose every fake in as few drops as you can.

It's written in Stet, whose pages are experimental. It has only been tried in Chromium.

    stet run --watch                  # serves the page, with Node 22.15 or later
    stet prove --thorough
    stet test --thorough --scripts

## How to play

- **Hold** the button or Space to open the trap, which catches each coin that passes the arrow. **Let go** to drop them together.
- A clean ripple means that all are good, and a jagged one that at least one is a fake. The coins go back to their places with all that's now proved marked on them. A chalk zigzag runs beside a stretch that still hides a fake.
- While you hold, the dial gives the chance of a false ring. A handful tells you most near 50%.
- Each drop speeds the track up, to at most 5.2 coins a second. There's no clock, and no way to lose.
- The week runs from Monday's 1 fake in 8 coins to Sunday's 4 in 24, and any day can be chosen. Par earns three stars, up to two drops more earn two, and any other finish earns one.
- **H** gives a hint, **S** halves the speed, **M** mutes, and **?** opens the help.

A press that catches nothing costs no drop. Nor does one that's interrupted, as by leaving the window or opening a dialog. The browser keeps each day's best score, at either speed, unless you had a hint. A reload deals new coins, for the first day that has no score.

## The rules, and what's proved

1. **A handful rings false exactly when it contains a fake.** This is proved for any purse and any handful, including one that runs past the last coin to the first (`Round.drop`).
2. **A coin is marked good or fake only when the results and the stated number of fakes prove it.** It's proved that a mark agrees with every way of hiding that many fakes that fits the results, and that a coin stays unmarked only while it could still be either (`Evidence.mark`). So no fake is passed as good, and no good coin is condemned (`Round.marks`).
3. **The fakes never change during a round.** It's proved that nothing a round can do changes them, and that a deal hides as many as it's asked to (`Round`). That the page deals only when a day is started is tested.

It's also proved that a round counts as solved exactly when every coin has its true mark, that a handful only grows at its end as the track rolls, and that entering a score keeps that day's lower one and leaves the other days alone.

## What's only tested

- The trap catches just the coins that reach it while it's open. This is compared with a plain model.
- Par can always be made. A test follows the hints through every layout of the fakes, on all seven days.
- The zigzags and the marks together say exactly what the drops did, on generated rounds.
- The dial's odds, the count of possible answers, the stars, the pace and the sentences.
- The controls, the saving, and what the page draws, including that it shows the proved rings and marks. Page tests play whole days, interrupt gestures, and try six window sizes.

The tests run the code for the sounds, but nobody has listened to them.

## The code

It's all in site/src.

| Part | Files |
|-|-|
| The rules, which have no vars or views | handful, layouts, evidence, round, track, clues, advice, days, ledger |
| Positions and sentences | geometry, poses, flight, words |
| State, input and sound | shop, preferences, controls, tools, sounds |
| Views | app, machine, slate, dial, coin, ripple, scenery, cat, receipt, week, help |

The page uses Stet's look, icons, dialog, tooltips and shortcuts. It leaves out these parts:

- **data_table,** since the till roll is a drawing of the drops, with nothing to sort or filter.
- **tabs,** since their arrow keys select at once, and choosing a day gives up the round.
- **toasts,** since a result has to stay beside the button until the next drop.
- **shortcuts,** for Space alone, since it doesn't hear a key being let go.
