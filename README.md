# One More Before Morning

This page is a phone tally for an overnight patching window. An administrator taps each server as she patches it. The page keeps a *reserve*, which is the time that it would take to roll back every server that she has touched. From that and tonight's pace, it tells her whether one more server fits, and the last moment at which she can turn back. It has no server, and saves everything in the browser.

## Running it

The page is written in Stet, whose pages are experimental. Run these commands from the top of the project.

    stet run --watch    # serves it locally, and needs Node 22.15 or later
    stet test           # runs the tests, some of which need Chromium
    stet prove          # proves the claims
    stet release        # writes the site to site/dist

## Tallying a night

She edits the sample batch, or pastes in her own hosts, each with its minutes to patch and to roll back. She gives the closing time and begins. The *card* in the middle of the page then offers one server at a time, and she taps **Start**, and then **Passed** or **Failed**. A moon moves forward through the window while a red ribbon creeps back, and where they meet is the last moment to turn back. If it all has to come off, she taps **Turn back**, and the card leads her through the rollbacks.

Further down, **Servers** lets her tap any server out of turn, and **Way back** is the timetable for rolling everything back. **Log** lists the taps, which she can copy for a ticket. **Plan** changes the batch or the closing time. **Undo** takes back taps one at a time, and **Redo** puts them back.

You can follow this example on a first visit, when the page has the sample batch and closes at 04:00. The practice clock begins at 02:00, and runs at a minute a second until it's paused.

1. She taps **Practice on a fast clock**, and then **Pause**. The headline is "One more fits.", and the card offers web-01, with "6 patching + 3 rollback + 0 reserve = 9 needed".
2. She taps **Start web-01**. The headline is "One more after this.", the reserve is 3 min, and she has to turn back by 03:57.
3. She taps **+5 min**, and then **Passed**. The tally has its first stroke, and the card offers web-02, with "6 patching + 3 rollback + 3 reserve = 12 needed".
4. She taps **Start web-02**, and then **Failed**. The page says "web-02 failed, and still holds 3 min of the reserve." The reserve is 6 min, and she has to turn back by 03:54.
5. She taps **Rolled back**. The reserve is 3 min again, and she has until 03:57.

## What's proved, and what's only tested

The sums are proved: when a server may start, the reserve, both paces, the forecast and the way back. So is what each tap, edit, Undo and Redo does to the tally. In the rules below, a ✓ means that its item is proved up to that point, for every batch and every time, to the second.

The proofs cover calls that return, so they don't rule out an overflow. They take as given the phone's time, the closing time, which server was tapped, and the page's record of what she saw when a form opened.

Take whatever no ✓ covers as only tested. So is all that's drawn or worded, even for a rule that's proved, and so are the forms, saving, and the page's handing of the right taps and times to the rules. The rules are compared with a plain model on hundreds of generated nights, and the page itself on sixteen. Other tests cover double taps, two tabs at once, earlier versions' saves, damaged or full storage, clock changes and a 320-pixel screen.

The tests use stand-ins for text at 150%, for keeping the screen on and for opening offline, so the real ones were only checked by hand. The page has only been tried in Chromium, and not on a real phone.

## The rules

These include what the page decides where [the brief](SPEC.md) is silent.

### Starts, results and the reserve

- A waiting or rolled back server may start exactly when its patching, its rollback and the existing reserve all fit in the time left, whether or not she's turning back. A refused start changes nothing. ✓
- A result may always be recorded or changed, even after closing, while she's turning back, or for a server that was never started. It changes no other server. ✓
- The reserve adds up the rollback estimate of every server that has started, passed or failed, or is rolling back. ✓
- Of the results, only Rolled back shrinks the reserve. An untimed rollback gives back just its server's share, and a timed one that kept within its estimate gives back at least that. ✓
- The taps and the stages agree. Each tap's server is in the batch, each tap follows from that server's last, and each server stands where its last tap left it. Between nights there are no taps. ✓
- One at a time is an assumption, and not a lock. The Servers list starts any server that fits, with a warning if a patch or a rollback is running, and each patch is timed from its own tap.

### The patching pace

- The pace is the time that patches took, divided by their planned minutes as those now stand. A patch's estimate is its plan at that pace, rounded up to a minute. ✓
- A pass counts unless it came less than 30 seconds after its start. A failure counts only if it had overrun its estimate, and so does a pass that she changes to a failure. ✓
- Begin rollback on a running patch counts as Failed would. So does going straight from started to rolled back, with the planned rollback taken off the time. ✓ The log shows the whole time.
- Until three passes count, no estimate is shorter than its plan, though a slow pace counts at once. That includes a running patch's estimate, and the one that says whether a failure had overrun. Failures and running patches aren't among the three, nor is a pass that she undoes or changes to a failure. ✓ The note on the pace says when a quick one is being held back.
- Only an early pass that still stands can make the pace quicker than the plan. A patch that ends in a failure or a rollback leaves no estimate shorter than the earlier patches alone would give. ✓
- For the servers that are yet to start, a running patch counts once it has been slower than the pace. If several have, just those that are at least as slow as the resulting pace count. ✓ No other choice of them gives a slower pace.
- While nothing is tapped or edited, time passing never shortens an estimate. ✓

### The forecast and the headline

- The moment to turn back is the closing time less the reserve, plus the time spent on each running rollback, up to its estimate. ✓ The headline, the forecast and the ribbon's tip follow that moment.
- The forecast first allows for what remains of each running patch's estimate, at the pace of the patches that have ended. One that has overrun adds nothing. It then goes down the waiting servers, and passes over only those that are too long. ✓
- If the servers in the forecast follow one after another, each taking its present estimate, there's still time to roll back all that remains. ✓ With one patch running, they still fit if it ends at that moment.
- Unless she's turning back, the headline gives the first of these that's true, so it never offers one more while a rollback is overdue. ✓
  1. The window has closed.
  2. The moment to turn back has passed.
  3. What's under way is due to end after that moment.
  4. A rollback is overdue.
  5. A waiting server fits after what's under way.
  6. Some are waiting, and none fits.
  7. None is waiting.
- The last two read "Make this the last." and "This is the last one." while a patch runs. Otherwise they read "No more will fit." and "That's the batch.", even if a rollback is running.

### The card

- Time passing never changes which server a Start button would start, and neither does skipping ahead in practice. A press on Start starts the server that it named, or none.
- When the card's server stops fitting, the card keeps it, with Start disabled and saying how short it is. **Move on**, below the card, names the next server that fits, and only puts it on the card.
- After a tap on the tally, an Undo or Redo, a change to the batch or the closing time, or a reload, the card takes the first waiting server that fits. When none fits, it shows the shortest.

### Rolling back

- **Begin rollback** is taken exactly for a started, passed or failed server, at any hour, and several rollbacks may run at once. It changes no other server, and the whole estimate stays in the reserve and in every sum. ✓ It's offered wherever that server's Rolled back is.
- A server that's rolling back has no stroke, and takes the card as a running patch does. The card has Rolled back, Failed and It ended earlier. Passed is only in the list, since on the card it could be taken to mean that the rollback had worked.
- Rolled back ends a rollback, and logs its whole time. ✓ Passed or Failed abandons it and changes neither pace, so a pass still counts after Failed has abandoned its rollback.
- **It ended earlier** is for a Rolled back tap that she knows is late. It ends the rollback, is logged at the time of the tap with no length, and leaves the rollback pace alone. ✓ If another tab has ended that rollback meanwhile, it's just Rolled back.
- The rollback pace begins at the plan. When a timed rollback of 30 seconds or more finishes, the pace becomes the time that all such took, divided by their planned minutes. But one that kept within its estimate as it finished never makes the pace slower, though its time stays in the total. All of this goes by the plans as they now stand. ✓
- A rollback's estimate is its plan at that pace, to the nearest minute with halves up, and is never less than its plan. The sum, the forecast and the way back all use it. ✓ So does the ribbon, and the note on the pace says when rollbacks are over plan, to the nearest percent.
- A rollback is *overdue* once it has run longer than its estimate. ✓ Under any headline, and in place of the last call to turn back, the page then says how late she'd be back if it ended now, or how much she'd have to spare. That's what Back by would say after Rolled back on each overdue rollback, in the order of their Begin rollback taps.
- The way back has each server in the reserve once, with running rollbacks first and then the rest, newest first. Their estimates run without a gap up to closing. ✓ A running rollback shows when it began, and one that's abandoned goes back to its old place.

### Turning back

- **Turn back** is taken exactly when there's a reserve and she isn't turning back already. It changes no server, and lasts until she taps **Carry on patching** or starts a server. ✓ It's offered below the card.
- Meanwhile the card never offers Start, though the list and the ribbon go on showing what would fit if she carried on. When no rollback is running, the card offers Begin rollback for the first server on the way back, below any running patch. If that server has failed, its row below the card has only Rolled back.
- The headline is "Turning back." until closing, and then "The window has closed.", with no last call. While the reserve is empty, at any hour, it's "All rolled back.", and she's neither early nor late. ✓
- **Back by** is now, plus the reserve, less the time spent on running rollbacks up to their estimates, rounded up to a minute. She's told the minutes to spare, rounded down, or the minutes late, rounded up. Ending exactly at closing is on time. ✓
- After closing, the card and Back by go on leading her until the reserve is empty. The page then shows the night's ending, at any hour, and **Back at** takes the place of Back by, with the logged time of the last Rolled back tap.
- If she turns back in time, and rolls servers back one at a time, with no gap and each within its estimate as it begins, she's never told that she's late or past turning back, and no rollback is called overdue. ✓ That isn't proved if she edits the plan on the way. No row of the way back is marked late either.

### Undo and Redo

- Every tap on the tally is logged, copied, saved, undone and redone alike. That includes Begin rollback, It ended earlier, Turn back and Carry on patching.
- Undo straight after a tap gives back exactly the tally from before it. Any number of Undos put every server back where it stood, and keep any edits that were made to the batch meanwhile. ✓
- Redo straight after Undo gives back exactly the tally from before it, so several Undos are redone in turn. The tap keeps its original time, and since it isn't a new start, it needn't fit. ✓
- Neither changes the clock or the closing time. If another tab has changed which tap is shown or offered, they do nothing. ✓
- The offer of Redo ends exactly when something else changes the tally or the closing time, as a tap, a change to the batch or closing the book does. A refused start, an edit that changes nothing and the practice clock's controls don't end it. ✓
- Redo is offered in a row above Undo that names the tap, and the offer outlasts a reload. A double tap undoes or redoes just one.

### Editing the batch

- Adding, revising, removing or moving a server does just that, and leaves the other servers and all the taps alone. A name that's taken is refused, and a server that has been tapped can't be removed. Any other edit is refused only if its server has gone or its form is out of date. ✓
- Of those edits, only revising can change the reserve. ✓ Correcting a server's minutes changes both paces too.
- **Edit as a list** is offered before a night and during one. Its box has one server to a line: name, minutes to patch, minutes to roll back.
- Commas or tabs part the fields. Blank lines, and spaces around a field, are ignored. An empty fourth field isn't, since it may mean that the columns have slipped. A name may hold a comma or a tab only if it's already in the batch.
- Save makes the batch that list, in that order. A name that's already in the batch, whatever its case, is the same server, which takes the listed spelling and minutes and keeps its stage and taps. No server's taps pass to a host of another name. A new name is a new waiting server, and a waiting server that isn't listed is dropped. ✓
- The form counts how many will be added, changed and dropped. A new spelling is a change, and a move isn't. ✓
- A list can't be saved, and changes nothing, if it's empty or has a bad line or a repeated name. The first such line's number is given, counting blank ones. ✓ The form says what's wrong and disables Save. What makes a single line blank or bad is only tested.
- Nor can a list be saved if it leaves out a server that has been tapped, even one that's rolled back, since its share would leave the reserve or its taps the log. ✓ The form gives the line to put back. To rename such a server, she uses its own Edit form.
- Saving the batch's own plans changes nothing. ✓ The untouched box reads back as just those plans.
- An early save may have two names that now count as one, such as zürich and ZÜRICH. They're a repeated name until she renames one by its Edit form or leaves one out, and the spelling that she keeps says which stays.

### The window and its clock

- The window closes the first time that the clocks show the closing time after it was opened. If they jump forward over that time, it closes as they jump.
- A window is only made longer than 12 hours, and the book is only closed, after a yes to a question. ✓ That proof rests on Stet's experimental model of a page.
- She's asked about a long window when she begins a night, real or practice, or moves its closing time, and isn't asked about a shorter one. The question gives the length from opening to closing, rounded up to a minute. Any answer but yes changes nothing and leaves what she typed, though a reload resets this form as it does any other. A night opens at her yes, and she's asked again if it would by then be longer than she was told.
- The practice clock doesn't jump when its speed changes, and never runs backward unless the phone's own clock does. ✓

### Other tabs and saving

- Only a form or a question can end a night, move its closing time, or change or remove a server's plan. Only Undo and closing the book take taps away. ✓
- A form or a question never overwrites or discards a night, tap or plan that another tab has changed since she was asked. If nothing has changed, it's accepted, unless it's Clear or Use sample during a night, or a list that can't be saved. ✓ A refusal comes with a message.
- A list is refused if another tab has changed the batch's plans or order since it was opened. A tap there only matters if it's on a server that the list leaves out.
- Earlier versions' saves are read. Every save is checked as it's read, to see that its taps and stages agree, along with any taps that are left to redo. One that fails isn't repaired. The page says that it couldn't be read, and shows the sample batch. At the next save, the old text is kept in the browser's storage as "book.unread".

### The screen

- Long names and large text wrap. On a 360-pixel screen with text up to 150%, the headline, figures, card, Undo and Redo need no sideways scrolling.
- Undo and Redo always have their tap and its time beside them, with the whole of a name of up to 60 characters, or the start of a longer one. Move on has the whole name.
- The screen is kept on while the window is open, and after that for as long as she's turning back and has a reserve.
- The page opens offline after a first visit.

## The limits

### Of the estimates

- After three passes, nothing limits how quick the pace gets. Taps made to catch up, or a mistyped plan, can make it far too quick.
- An estimate can still fall when she taps Failed, Begin rollback or Rolled back, if that takes time out of the pace: a pass that no longer counts, a patch that was running slow but hadn't overrun its estimate, or the planned rollback of a slow patch. So giving up a slow patch with Rolled back alone can forget that it was slow.
- The forecast doesn't promise that each of its servers will be allowed to start. The pace may change, and while a rollback runs, a server may be forecast that can't start until it ends.
- A second start can promise the same minutes twice, since its sum leaves out the rest of the first patch.
- A running, abandoned or untimed rollback doesn't count in the rollback pace. So one that hangs lengthens no other estimate until it's tapped as rolled back, and one without a Begin rollback tap never does.
- The figures, the sums and the starting rule take no notice of an overdue rollback. While one is overdue, the list and the ribbon go on showing what should fit, and Start in the list works.
- A late Rolled back tap counts in full. She has to use It ended earlier, and can't give the time that it really ended.
- Rounding can hide slow rollbacks. At 16% over plan, a 3-minute rollback is still given 3, however many are in the reserve.

### Of the way back

- Turn back by allows for no pause, before the first rollback or between one and the next. With nothing to spare, a pause of a second makes her late.
- Back by allows nothing for a running patch, so she may have less to spare if it can't be interrupted.
- A quick rollback can shorten the estimates of the rest after she has turned back. So she can keep to the timetable that she was first shown, and still be told that she's late.
- Mending a mistaken Rolled back with Passed, and not with Undo, makes that server the newest on the way back.

### Of saving

- A list that's saved in practice, like any other edit, changes the real batch for good. The form doesn't say so.
- With the phone's storage full, she's warned as she taps. A reload then loses the taps that weren't saved, and the warning with them.
- An earlier version of the page may not be able to read a night that this one has saved. A tab that's left open from that version can then overwrite the night, and neither tab says so. The night is kept as "book.unread".

### Of the screen

- In the hour that's repeated when the clocks go back, a time doesn't say which of the two it means.
- The page needs HTTPS, or localhost, to keep the screen on and to open offline. Over plain HTTP it does neither, and doesn't say so.
- With text larger than 150%, a small screen may need sideways scrolling.
- In the list's box, Tab types a tab, and Escape doesn't close the form. Escape and then Tab moves on to the buttons.

## The code

The rules and their claims are in site/src/rules.

| File | What it holds |
|-|-|
| book.stet | It has what's saved and every change to it. A new tap or edit goes through `change`, which ends Redo's offer. |
| tally.stet | It has the log, the stages and the taps. Its parts, in tally/, have the reserve, Undo and the edits to the batch. |
| pace.stet, rollback_pace.stet | Each works out one pace from the tally, and gives its estimates. |
| outlook.stet | It makes the forecast, and decides all that the top of the page says. |
| way_back.stet, running_rollbacks.stet | The first is the timetable. The second says how far the running rollbacks have got, and which are overdue. |
| listing.stet, revision.stet | The first writes and reads the list, and the second works out what it makes of the batch. |
| server.stet, tap.stet, need.stet, night.stet, clock.stet, sample.stet | These have the small types and the sample batch. tap.stet also upgrades the taps of earlier saves. |

In site/src, app.stet is the page, and book.stet keeps the book in the browser. words.stet has the main sentences, local_time.stet deals with the phone's zone, long_window.stet asks about a long window, and screen.stet keeps the screen on. The views are in views/, each with its styles beside it.

Most tests are beside the file that they test. Whole nights on the page are in estimates.tests, rollbacks.tests, turning_back.tests and redo.tests, the checks of a small screen are in small_screen.tests, and they share helpers.tests. The plain model is rules/model.tests. It looks like a copy of the code that it checks, as spec functions such as `timings` and `picked` do. Keep them all separate from that code, or one slip would change both.

The page uses Stet's look, icons, dialog, toasts, tabs, sortable and data_table, and code_view's field for the list, since that numbers the lines. It leaves out extra/undo, because the taps are already a saved log, and undoing and redoing from that works after a reload and keeps later edits to the batch. Menus, tooltips and shortcuts are left out because the page is meant for a thumb, and a sheet has room for the sum. The serif is the device's own.
