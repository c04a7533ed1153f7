# One More Before Morning

A phone tally for an overnight patching window. It counts finished servers, and keeps enough time in hand to roll them all back before the window closes. It has no server, and saves everything in the browser.

It's written in Stet, whose pages are experimental. It has only been tried in Chromium, and not on a real phone.

    stet run --watch    # serves it locally, and needs Node 22.15 or later
    stet test           # runs the tests, some of which need Chromium
    stet prove          # proves the claims
    stet release        # writes the site to site/dist

## Using it

1. Edit the sample batch, or clear it and paste in your own hosts. Each has its minutes to patch and to roll back.
2. Give the closing time and begin. Or practice first, on a clock that runs at a minute a second.
3. Tap **Start**, and then **Passed** or **Failed**. The page says whether one more fits, and shows the sum.
4. Watch the moon move forward and the red ribbon creep back. Where they meet is the last moment to turn back.

**Servers** lets you tap any server out of turn. **Way back** is the timetable for rolling everything back. **Log** lists the taps, which you can copy for a ticket. **Plan** changes the batch or the closing time. **Undo** takes back taps, one at a time.

## Its rules

- A server may start exactly when its patching, its rollback and the existing reserve all fit in the time left.
- A result may always be recorded, even after closing, or for a server that was never started.
- The reserve is the rollback time of every server that has started, passed or failed. A failed server stays in it until it's rolled back.
- Undo restores the tally, and leaves the clock alone. It doesn't undo edits to the plan.

Where [the brief](SPEC.md) is silent, the page decides as follows. The first two are the ones most worth a second opinion.

- **One at a time is an assumption, and not a lock.** The brief says "exactly when", so a second server that fits can be started from the list, with a warning. The forecast counts patches one after another.
- **The pace** is the time that patches took, divided by the time planned for them. An estimate is a server's plan at that pace, rounded up to a minute. A result less than 30 seconds after its start doesn't count. A failure counts only if it had overrun, and so does a pass that she changes to a failure. A patch that's still running counts, for the servers after it, once it has been slower than the pace. Rollback times are never scaled.
- A server that's in the reserve can't be started again until it's rolled back, but its result can be changed.
- The forecast goes down the batch, and passes over a server that's too long. It leaves out those that were rolled back.
- A rollback stays in the reserve, in full, until it's tapped as done.
- A server that has been tapped can't be removed. Correcting its minutes does change the reserve and the pace.
- A form or question is refused, with a message, if another tab has changed what it was about.
- The window closes the first time that the clocks show the closing time after it was opened. If they jump forward over that time, it closes as they jump.

## What's proved

The rules are in site/src/rules. These claims hold for every batch and every time, to the second.

**The tally**

- The taps and the stages agree. Each server stands where its last tap left it, each tap's server is in the batch, and each tap follows from that server's tap before it. Between nights there are no taps.
- A waiting or rolled back server starts exactly when the sum fits, and a refusal changes nothing. After a start, there's time for that server's estimated patch and then the whole reserve.
- A result is always taken, and changes no other server. No result but a rollback shrinks the reserve, and that only by its own server's share.
- An undo straight after a tap gives back exactly the tally from before it. Undoing any number of taps puts every server back where it stood before them, and keeps any edits that were made to the batch meanwhile.
- Adding, revising, removing or moving a server does just that, and leaves the other servers and all the taps alone. An edit is refused only if the name is taken, the server has gone, or the one to remove has been tapped. Of these edits, only revising can change the reserve.

**The pace**

- It adds up exactly the patches that the rule above says count, each timed from its start to its result, beside its planned minutes as they now stand.
- An estimate is the plan scaled by the pace and rounded up.
- The pace is never quicker than the plan unless a patch passed early, and she hasn't changed that to a failure. Counting a failure never shortens an estimate.

**The forecast**

- The moment to turn back is the closing time less the reserve. The way back has each server in the reserve once, newest first, and runs without a gap from that moment to closing.
- The time allowed for what's under way is what remains of each running patch's estimate, added together. One that has overrun adds nothing.
- Up to the moment to turn back, the verdict is that a patch may run too long exactly when that time reaches past it. Otherwise, one more fits exactly when a waiting server does after that time, and no more will fit exactly when some are waiting and none does. After that moment it's too late, and from closing time the window is closed.
- The servers that should fit are chosen down the batch, passing over only those that are too long. If each takes its estimate, one after another, there's still time to roll everything back.

**The page**

- The practice clock doesn't jump when its speed changes, and never runs backward unless the phone's own clock does.
- The book is only closed after a yes to a question. This one rests on Stet's experimental model of a page.

**Where the proofs stop.** They cover calls that return, so they don't rule out an overflow. They take the time, the closing time and the server that was tapped as given, and say nothing of what's drawn.

## What's checked at run time

Each time that a save is read, it's checked against the first rule of the tally above. One that fails isn't repaired. The page says that it couldn't be read, and shows the sample batch. At the next save, the old text is kept in the browser's storage as "book.unread".

## What's only tested

- That the page hands each tap, edit and new closing time to the rules, that Undo doesn't rewind the clock, and that the batch can't be replaced during a night. Four random nights are tapped out on the page and compared with a plain model. The rules themselves are compared with that model on hundreds of generated nights.
- That the page gives the rules the right time and closing time, including across midnight and when the clocks go forward or back.
- All that's shown: the figures, the sentences, the ribbon, the strokes and the log.
- The forms, saving and reloading, double taps, two tabs at once, damaged or full storage, and a 320-pixel screen.
- When the page asks to keep the screen on and to let it sleep, and that it opens offline after a first visit. These tests use stand-ins, so the browser's real wake lock and service worker were only checked by hand, in Chromium.

## The code

site/src/book.stet has the saved state, words.stet the main sentences, and views/ the views, with their styles and tests beside them. The plain model is rules/model.tests.

It uses Stet's look, icons, dialog, toasts, tabs, sortable and data_table. It leaves out extra/undo, because the taps are already a saved log, and undoing from that works after a reload and keeps later edits to the batch. Menus, tooltips and shortcuts are left out because it's meant for a thumb, and a sheet has room for the sum. The serif is the device's own.
