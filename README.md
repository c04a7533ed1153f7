# One More Before Morning

A phone tally for an overnight patching window. It counts finished servers, and keeps enough time in hand to roll them all back before the window closes. It has no server, and saves everything in the browser.

It's written in Stet, whose pages are experimental. It has only been tried in Chromium, and not on a real phone.

    stet run --watch    # serves it locally, and needs Node 22.15 or later
    stet test           # runs the tests, some of which need Chromium
    stet prove          # proves the claims
    stet release        # writes the site to site/dist

## Using it

1. Edit the sample batch, or clear it and paste in your own hosts. Each has its minutes to patch and to roll back.
2. Give the closing time and begin. Or practice first, on a clock that runs at a minute a second.
3. Tap **Start**, and then **Passed** or **Failed**. The page says whether one more fits, and shows the sum.
4. Watch the moon move forward and the red ribbon creep back. Where they meet is the last moment to turn back.

**Servers** lets you tap any server out of turn. **Way back** is the timetable for rolling everything back. **Log** lists the taps, which you can copy for a ticket. **Plan** changes the batch or the closing time. **Undo** takes back taps, one at a time.

## Its rules

- A server may start exactly when its patching, its rollback and the existing reserve all fit in the time left.
- A result may always be recorded, even after closing, or for a server that was never started.
- The reserve is the rollback time of every server that has started, passed or failed. A failed server stays in it until it's rolled back.
- Undo restores the tally, and leaves the clock alone. It doesn't undo edits to the plan.

Where [the brief](SPEC.md) is silent, the page decides as follows. The first two are the ones most worth a second opinion.

- **One at a time is an assumption, and not a lock.** The brief says "exactly when", so a second server that fits can be started from the list, with a warning. The forecast counts patches one after another.
- **The pace** is the time that patches took, divided by the time planned for them. An estimate is a server's plan at that pace, rounded up to a minute. A result less than 30 seconds after its start doesn't count. A failure counts only if it had overrun, and a patch that's still running doesn't count yet. Rollback times are never scaled.
- A server that's in the reserve can't be started again until it's rolled back, but its result can be changed.
- The forecast goes down the batch, and passes over a server that's too long. It leaves out those that were rolled back.
- A rollback stays in the reserve, in full, until it's tapped as done.
- A server that has been tapped can't be removed. Correcting its minutes does change the reserve and the pace.
- The window closes the first time that the clocks show the closing time after it was opened. If they jump forward over that time, it closes as they jump.

## What's proved

The rules are in site/src/rules. These claims hold for every batch and every time, to the second, for calls that return.

- A waiting or rolled back server starts exactly when the sum fits, and a refusal changes nothing. After a start, there's time for that server's estimated patch and then the whole reserve.
- A result is always taken, and changes no other server. No result but a rollback shrinks the reserve, and that only by its own server's share.
- An undo straight after a tap gives back exactly the tally from before it.
- Adding, removing and reordering servers never changes the reserve.
- An estimate is the plan scaled by the pace and rounded up. Adding a failure to the pace never shortens an estimate.
- The moment to turn back is the closing time less the reserve. The way back has each server in the reserve once, and runs without a gap from that moment to closing.
- The verdict is that one more fits exactly when a waiting server does, after the time allowed for what's under way.
- Changing the practice clock's speed doesn't make it jump.
- The book is only closed after a yes to a question. This one rests on Stet's experimental model of a page.

## What's only tested

- Timing the patches and gathering them into a pace, and undoing several taps in a row. These are compared with a plain model, on generated nights.
- The time allowed for a patch that's under way, how many more servers the forecast picks, and the order of the way back.
- That the page gives the rules the right time, including across midnight and when the clocks go back, and that Undo doesn't rewind it.
- All that's shown: the figures, the sentences, the ribbon, the strokes and the log.
- The forms, reloading, double taps, two tabs at once, damaged or full storage, and a 320-pixel screen.

The page also keeps the screen on during a window, and opens offline after a first visit. Those two were checked by hand, and have no tests.

## The code

site/src/book.stet has the saved state, words.stet the main sentences, and views/ the views, with their styles and tests beside them.

It uses Stet's look, icons, dialog, toasts, tabs, sortable and data_table. It leaves out extra/undo, because the taps are already a saved log, and undoing from that works after a reload and keeps later edits to the batch. Menus, tooltips and shortcuts are left out because it's meant for a thumb, and a sheet has room for the sum. The serif is the device's own.
