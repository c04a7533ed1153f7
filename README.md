# One More Before Morning

A phone tally for an overnight patching window. It counts finished servers, and keeps enough time in hand to roll them all back before the window closes. It has no server, and saves everything in the browser.

It's written in Stet, whose pages are experimental. It has only been tried in Chromium, and not on a real phone.

    stet run --watch    # serves it locally, and needs Node 22.15 or later
    stet test           # runs the tests, some of which need Chromium
    stet prove          # proves the claims
    stet release        # writes the site to site/dist

## Using it

1. Edit the sample batch, or clear it and paste in your own hosts. Each has its minutes to patch and to roll back. **Edit as a list** takes all three from a spreadsheet.
2. Give the closing time and begin. Or practice first, on a clock that runs at a minute a second.
3. Tap **Start**, and then **Passed** or **Failed**. The page says whether one more fits, and shows the sum.
4. Watch the moon move forward and the red ribbon creep back. Where they meet is the last moment to turn back.
5. If it all has to come off, tap **Turn back**. The card leads you through **Begin rollback** and **Rolled back** for each server, and the page says when you'll be back.

**Servers** lets you tap any server out of turn. **Way back** is the timetable for rolling everything back. **Log** lists the taps, which you can copy for a ticket. **Plan** changes the batch or the closing time. **Undo** takes back taps, one at a time, and **Redo** puts them back.

## Its rules

- A server may start exactly when its patching, its rollback and the existing reserve all fit in the time left.
- A result may always be recorded, even after closing, or for a server that was never started.
- Both of those hold whether or not she's turning back.
- The reserve is the rollback estimate of every server that has started, passed or failed, or is rolling back. Each holds at least its planned rollback until it's rolled back.
- If she turns back in time, and each rollback follows at once and keeps within its estimate, she's never told that she's late.
- While nothing is tapped or edited, time passing never shortens an estimate.
- The headline never offers one more while a rollback is overdue.
- Undo restores the tally, and leaves the clock alone. It doesn't undo edits to the plan.
- Redo straight after Undo gives back exactly the tally from before it, and leaves the clock alone.
- Opening the batch as a list and saving it untouched changes nothing. Nor does a list with a bad line.

Where [the brief](SPEC.md) is silent, the page decides as follows.

- **One at a time is an assumption, and not a lock.** The brief says "exactly when", so a second server that fits can be started from the list, with a warning. Its sum leaves out the rest of the first patch, and each is timed from its own tap. The forecast adds up what remains of each running patch.
- **The pace** is the time that patches took, divided by the time planned for them. An estimate is a server's plan at that pace, rounded up to a minute. A result less than 30 seconds after its start doesn't count. A failure counts only if it had overrun, and so does a pass that she changes to a failure. A patch that's still running counts, for the servers after it, once it has been slower than the pace. If several have, just the one or several that together give the slowest pace count, along with any that leaves it the same.
- **Until three passes count in the pace, no estimate is shorter than its server's plan.** That includes a running patch's, and the one that says whether a failure had overrun. Failures and running patches aren't among the three, and neither is a pass that she undoes or changes to a failure. A slow pace counts at once, and the note on the pace says when a quick one is being held back.
- **A server that goes straight from started to rolled back** is a failure to the pace, after the time between the two taps less its planned rollback. So it counts only if that had overrun. The log shows the whole time.
- A server that's in the reserve can't be started again until it's rolled back, but its result can be changed.
- The forecast goes down the batch, and passes over a server that's too long. It leaves out those that were rolled back.
- **Time passing never changes which server a Start button would start,** and neither does skipping ahead in practice. When the card's server stops fitting, the card keeps it, with Start disabled and saying how short it is. **Move on**, below the card, names the next server that fits, and only puts it on the card. After a tap on the tally, an undo or redo, a change to the batch or the closing time, or a reload, the card takes the first waiting server that fits. When none fits, it shows the shortest. The Servers list starts any server that fits.
- A server that has been tapped can't be removed. Correcting its minutes does change the reserve and both paces.
- **Redo** is offered after an Undo, in a row above it that names the tap. It puts that tap back with its original time. It isn't a new start, so it needn't fit. Several Undos are redone in turn, also after a reload, and a double tap redoes one. Any other tap on the tally, a change to the batch or the closing time, or closing the book ends the offer. A refused start, an edit that changes nothing and the practice clock's controls don't. If another tab has changed the offer, Redo does nothing.
- **Long names and large text wrap.** Undo and Redo always have their tap and its time beside them, with the whole of a name of up to 60 characters, or the start of a longer one. Move on has the whole name. On a 360-pixel screen with text up to 150%, the headline, figures, card, Undo and Redo need no sideways scrolling.
- A form or question is refused, with a message, if another tab has changed what it was about.
- A save that disagrees with itself is kept aside, and not repaired.
- The window closes the first time that the clocks show the closing time after it was opened. If they jump forward over that time, it closes as they jump.
- **A window of more than 12 hours, from opening to closing, needs her yes.** She's asked when she begins a night, real or practice, or moves its closing time. The question gives the length, rounded up to a minute. Any other way out of it changes nothing and leaves what she typed, though a reload resets this form as it does any other. A night opens at her yes, and she's asked again if it would by then be longer than she was told.

### Editing the batch as a list

- **Edit as a list** is offered before a night and during one. Its box has one server to a line: name, minutes to patch, minutes to roll back. Save makes the batch that list, in that order.
- A name that's already in the batch, whatever its case, is the same server. It takes the listed spelling and minutes, and keeps its stage and taps. A new name is a new waiting server, and a waiting server that isn't listed is dropped.
- **A list that leaves out a server that has been tapped can't be saved,** even if that server has been rolled back. Dropping it would take its share out of the reserve, or its taps out of the log. The form gives the line to put back. To rename such a server, use its own Edit form.
- The form says how many will be added, changed and dropped. A new spelling is a change, and a move isn't.
- Commas or tabs part the fields. Blank lines, and spaces around a field, are ignored. An empty fourth field isn't, since it may mean that the columns have slipped. A name may hold a comma or tab only if it's already in the batch.
- A bad line or a repeated name disables Save, and the form gives the first such line's number, counting blank ones, and what's wrong. An empty list can't be saved.
- The list is refused if another tab has changed the batch's plans or order since it was opened. A tap there only matters if it's on a server that the list leaves out.
- An early save may have two names that now count as one, such as zürich and ZÜRICH. They're a repeated name until she renames one by its Edit form or leaves one out, and the spelling that she keeps says which stays.

### Rolling back

- **Begin rollback** is offered for a started, passed or failed server, at any hour, wherever Rolled back is. The server is then rolling back, and has no stroke. It takes the card as a running patch does, and Start in the list warns of it. Several may run at once. On a running patch, the tap counts in the patching pace as Failed would.
- Rolled back ends a rollback, and the log gives its time. Passed or Failed abandons it, and changes neither pace, so a pass still counts after Failed has abandoned its rollback. The card has Rolled back, Failed and It ended earlier. Passed is only in the list, since on the card it could be taken to mean that the rollback had worked.
- **It ended earlier** is for a Rolled back tap that she knows is late. It's Rolled back, but untimed: it's logged at the time of the tap with no length, and doesn't count in the rollback pace. It's saved, undone and redone like any other tap. If another tab has ended that rollback meanwhile, it's just Rolled back.
- With only rollbacks running, the headline is "No more will fit." or "That's the batch.", where a running patch has "Make this the last." or "This is the last one."
- **The rollback pace** begins at the plan. When a timed rollback finishes, it becomes the time that all such took, divided by their planned minutes as those now stand. But one that kept within its estimate never makes it slower, though its time stays in the total. That goes by its estimate as it finished, worked out from the plans as they now stand. One under 30 seconds doesn't count.
- **A rollback's estimate** is its plan at that pace, to the nearest minute with halves up, and never less than its plan. It's used in the reserve, the sum, the ribbon, the forecast and the way back. The note on the pace says when rollbacks are over plan, to the nearest percent.
- **While a rollback runs,** its whole estimate stays in the reserve and in every sum. The time spent on it, up to its estimate, moves the moment to turn back later. The verdict, the forecast and the ribbon's tip follow that moment, so a server may be forecast that can't start until the rollback ends.
- **A rollback is overdue once it has run longer than its estimate.** While one is, the headline is "A rollback is running long.", in place of any that says whether more will fit or that none is waiting. Under any headline, and in place of the last call, the sentence says how late she'd be back if it ended now, or how much she'd have to spare. That's worked out and rounded as Back by would be after Rolled back. Several are all taken as ending now, in the order of their Begin rollback taps. The figures, the sums and the starting rule take no notice.
- The way back lists running rollbacks first, with when they began. The rest follow, newest first, ending at closing. A server whose rollback is abandoned goes back to its old place.

### Turning back

- **Turn back** is offered below the card whenever the reserve isn't empty. It changes no server. It lasts until she taps **Carry on patching**, or starts a server from the list.
- Meanwhile the card never offers Start. When no rollback is running, it offers Begin rollback for the first server on the way back, below any running patch. If that server has failed, its row below the card has only Rolled back. The list and the ribbon go on showing what would fit if she carried on.
- The headline is "Turning back.", with no last call. **Back by** is now, plus the reserve, less the time spent as above, rounded up to a minute. It allows nothing for a running patch.
- She's told the minutes to spare, rounded down, or the minutes late, rounded up. Ending exactly at closing is on time.
- From closing, the headline is "The window has closed.", but the card and Back by go on leading her, and the screen is kept on until the reserve is empty.
- While the reserve is empty, at any hour, the headline is "All rolled back.", above the night's ending, and nothing is said of being early or late. **Back at** then takes the place of Back by, with the time of the last Rolled back tap, as the log gives it.
- Begin rollback, Turn back and Carry on patching are logged, copied, saved and undone like any other tap.

## Its limits

**The estimates**

- After three passes, nothing limits how quick the pace gets. Taps made to catch up, or a mistyped plan, can make it far too quick.
- An estimate can still fall when she taps Failed, Begin rollback or Rolled back, if that takes time out of the pace: a pass that no longer counts, a patch that was running slow but hadn't overrun its estimate, or the planned rollback of a slow patch. So giving up a slow patch with Rolled back alone can forget that it was slow.
- A running, abandoned or untimed rollback doesn't count in the rollback pace. So one that hangs lengthens no other estimate until it's tapped as rolled back, and one without a Begin rollback tap never does.
- While a rollback is overdue, the list and the ribbon go on showing what should fit, and Start in the list works.
- A late Rolled back tap counts in full. She has to use It ended earlier, and can't give the time that it really ended.
- Rounding can hide slow rollbacks. At 16% over plan, a 3-minute rollback is still given 3, however many are in the reserve.
- A second start can promise the same minutes twice, since its sum leaves out the rest of the first patch.

**The way back**

- Turn back by allows for no pause, before the first rollback or between one and the next. With nothing to spare, a pause of a second makes her late.
- Back by allows nothing for a running patch, so she may have less to spare if it can't be interrupted.
- A quick rollback can shorten the estimates of the rest after she has turned back. So she can keep to the timetable that she was first shown, and still be told that she's late.
- Mending a mistaken Rolled back with Passed, and not with Undo, makes that server the newest on the way back.

**Saving**

- A list that's saved in practice, like any other edit, changes the real batch for good. The form doesn't say so.
- With the phone's storage full, she's warned as she taps. A reload then loses the taps that weren't saved, and the warning with them.
- Earlier saves are read, but an earlier version of the page may not be able to read a night that this one has saved. A tab that's left open from that version can then overwrite the night, and neither tab says so. The night is kept in the browser's storage as "book.unread".

**The screen**

- In the hour that's repeated when the clocks go back, a time doesn't say which of the two it means.
- It needs HTTPS, or localhost, to keep the screen on and to open offline. Over plain HTTP it does neither, and doesn't say so.
- With text larger than 150%, a small screen may need sideways scrolling.
- In the list's box, Tab types a tab, and Escape doesn't close the form. Escape and then Tab moves on to the buttons.

## What's proved

The rules are in site/src/rules. These claims hold for every batch and every time, to the second.

**The tally**

- The taps and the stages agree. Each server stands where its last tap left it, each tap's server is in the batch, and each follows from that server's tap before it. Between nights there are no taps.
- A waiting or rolled back server starts exactly when the sum fits, by tonight's clock and closing time, and a refusal changes nothing in the tally. After a start, there's time for that server's estimated patch and then the whole reserve. That leaves out any other patch that's still running.
- A result is always taken, and changes no other server. Of the results, only Rolled back shrinks the reserve. An untimed rollback gives back just its own server's share, and a timed one that kept within its estimate gives back at least that.
- A running rollback that she says ended earlier is logged with no length, and leaves the rollback pace alone. Otherwise Rolled back logs its whole time.
- The reserve adds up a share for every server that's touched and not rolled back, and no share is less than its planned rollback.
- Begin rollback is taken exactly for a started, passed or failed server, and changes no other server, nor the reserve.
- Turn back is taken exactly when there's a reserve and she isn't turning back already. It changes no server, and lasts until she carries on or starts one. The rules above for a start and a result hold either way.
- An undo straight after a tap gives back exactly the tally from before it. Undoing any number of taps puts every server back where it stood before them, and keeps any edits that were made to the batch meanwhile.
- Redo straight after Undo gives back exactly the tally from before it, with whatever was then left to redo, so several are redone in turn. The offer ends exactly when something else changes the tally or the closing time.
- Adding, revising, removing or moving a server does just that, and leaves the other servers and all the taps alone. Unless its form is out of date, an edit is refused only if the name is taken, the server has gone, or the one to remove has been tapped. Of these edits, only revising can change the reserve.

**The list**

- A list is read exactly when it has a line that isn't blank, and no bad line or repeated name. Otherwise the first such line's number is given, counting blank ones, and saving it changes nothing. Reading a single line is only tested: whether it's blank or bad, and what name and minutes it gives.
- Saving makes the batch exactly the plans that were read, in order, and leaves the taps alone. A name that's in the batch keeps its server and its stage, and a new one is waiting. The counts of added, changed and dropped are exact.
- If nothing has changed since the form opened, a list that has been read is refused exactly when it leaves out a server that has been tapped. A refusal changes nothing. No server's taps pass to a host of another name.
- Saving the batch's own plans changes nothing. That the untouched box reads back as those plans is only tested.

**The pace**

- The pace comes from exactly the patches that the rules above say count, against their planned minutes as those now stand. Each is timed from its start to its result or to Begin rollback, less its planned rollback if it went straight to rolled back.
- For the servers that are yet to start, it also counts running patches. Of those that would slow it if they passed now, it counts exactly the ones that are at least as slow as the pace that results. That no other choice of them is slower is only tested.
- While nothing is tapped or edited, time passing never shortens the estimate of a server that's yet to start. No other estimate goes by the time.
- An estimate is the plan scaled by the pace and rounded up, but it's never shorter than the plan until three passes count. Until then, a start leaves time for that server's planned patch and then the whole reserve.
- Only an early pass that she hasn't changed to a failure can make the pace quicker than the plan.
- A patch that ends in a failure or a rollback leaves no estimate shorter than the earlier patches alone would give. The estimate on the page can still fall at that tap, as the limits above say.
- The rollback pace is the one that the rules above give, from exactly the rollbacks that they say count. A rollback's estimate is its plan at that pace, to the nearest minute with halves up, and never less than the plan. One that kept within its estimate lengthens no other.

**The forecast**

- The moment to turn back is the closing time less the reserve, plus the time spent on each running rollback, up to its estimate. The way back has each server in the reserve once, running rollbacks first and then newest first, and their estimates run without a gap up to closing.
- The time allowed for what's under way is what remains of each running patch's estimate, at the pace of those that have ended, added together. One that has overrun adds nothing.
- Unless she's turning back, the verdict is the first of these that's true:
  1. The window has closed.
  2. The moment to turn back has passed.
  3. What's under way is due to end after that moment.
  4. A rollback is overdue.
  5. A waiting server fits after what's under way.
  6. Some are waiting, and none fits.
  7. None is waiting.
- So the verdict never offers one more while a rollback is overdue. Under any verdict, there's a figure for ending it now exactly when one is overdue. That figure's minutes, and the headline's words, are only tested.
- The servers that should fit are chosen down the batch, passing over only those that are too long. If they follow what's under way, one after another, and each takes its present estimate, there's still time to roll everything back. That counts only what remains of any running rollback. It doesn't promise that each will be allowed to start, since the pace may change.

**Turning back**

- Back by, and the minutes to spare or late, are worked out and rounded as the rules above say. There's no last call. All is rolled back exactly when the reserve is empty, and she's then never late.
- If there's time for the whole reserve, and she rolls servers back one at a time, with no gap and each within its estimate, she's never late or past turning back, and no rollback is called overdue. That means each one's estimate as it begins, which may be shorter than the way back first showed. This isn't proved for rollbacks that overlap, or if she edits the plan on the way.

**The page**

- Undo takes back the tap that's shown or nothing, and Redo puts back the tap that was offered or nothing. Both leave the clock and the closing time alone.
- Only a form or a question can end a night, move its closing time, or change or remove a server's plan. Only Undo and closing the book take taps away.
- A form or question never overwrites or discards a night, tap or plan that has changed since she was asked. If nothing has changed, it's accepted, unless it's Clear or Use sample during a night, or a list that can't be saved.
- The practice clock doesn't jump when its speed changes, and never runs backward unless the phone's own clock does.
- The book is only closed, and a window only made longer than 12 hours, after a yes to a question. These rest on Stet's experimental model of a page.

**Where the proofs stop.** They cover calls that return, so they don't rule out an overflow. They take as given the phone's time, the closing time, which server was tapped, and the page's record of what she saw when a form opened. They say nothing of what's drawn, or of saving, which is only tested.

## What's checked at run time

Each time that a save is read, it's checked against the first rule of the tally above, and so are any taps that are left to redo. One that fails isn't repaired. The page says that it couldn't be read, and shows the sample batch. At the next save, the old text is kept in the browser's storage as "book.unread".

## What's only tested

- That the page hands each tap, edit and new closing time to the rules, and that an accepted form or question does what it says. Sixteen random nights are tapped out on the page and compared with a plain model. The rules themselves are compared with that model on hundreds of generated nights.
- That each line of a list gives the name and minutes that it shows, or the right complaint. Hundreds of generated batches, with commas, tabs and odd spaces in their names, are read back from their own lists.
- That with one patch running, the servers that are promised after it still fit if it ends at that moment.
- That what she's told of overdue rollbacks is what Back by would say after Rolled back on each, oldest first.
- That a press on Start starts the server that it named, or none, and that time passing never changes which that is.
- That the card leads her down the way back and never offers Start meanwhile, and that no row of the way back is marked late while she keeps to it.
- That abandoning a rollback leaves the patching pace alone.
- That going straight to rolled back gives the pace that Failed and then Rolled back would, if the rollback took as long as planned.
- That the yes to a long window is to a question that gave its length, that a shorter window isn't asked about, and that a no changes nothing.
- That the page gives the rules the right time and closing time, including across midnight and when the clocks go forward or back.
- All that's shown: the figures, including Back at, the sentences, the ribbon, the strokes and the log.
- The forms, saving and reloading, reading an earlier version's save, double taps, two tabs at once, damaged or full storage, and a 320-pixel screen.
- Long names and large text. The tests stand a narrower screen in for text at 150%, so the browser's own setting was only checked by hand, in Chromium.
- When the page asks to keep the screen on and to let it sleep, and that it opens offline after a first visit. These tests use stand-ins, so the browser's real wake lock and service worker were only checked by hand, in Chromium.

## The code

site/src/rules/book.stet has what's saved and every change to it, and tap.stet beside it upgrades the taps of earlier saves. There too, listing.stet writes and reads the list, and revision.stet works out what it makes of the batch. In site/src, book.stet keeps that in the browser, long_window.stet asks about a long window, words.stet has the main sentences, and views/ has the views, with their styles and tests beside them. The plain model is rules/model.tests.

It uses Stet's look, icons, dialog, toasts, tabs, sortable, data_table, and code_view's field for the list, since it numbers the lines. It leaves out extra/undo, because the taps are already a saved log, and undoing and redoing from that works after a reload and keeps later edits to the batch. Menus, tooltips and shortcuts are left out because it's meant for a thumb, and a sheet has room for the sum. The serif is the device's own.
