# Reviews

## 2027-01-08, at 5c7aa57

**No bug found.** I read the rules and the views, and drove the built page in Chromium at phone sizes, with touches and the clipboard, and through page tests that aren't committed. I tried:

- Lists with tabs, CR and CRLF endings, byte order marks, no-break spaces, quotes, decimal commas, huge numbers and both spellings of é. Saving the box untouched changed nothing, even with tabs and control characters in names.
- Double taps on the card, on a failed server's row, in the sheet, on Save and on Undo, with up to three patches running. Each counted once.
- A list left open while another tab tapped or edited, full storage, a save cut short, a reload offline, waking after closing, the phone's clock set back, and the night that the clocks go back.
- 3,000 servers, where Save took about 2 s and a tap under 0.3 s.

I didn't try a real phone, another browser, or an earlier build of the page.

### For the owner to decide

The page follows README.md in each of these, but each could hurt her. The worst come first. Unless it says otherwise, each has the sample batch and opens at 09:00.

1. **A hung rollback is met with an offer of more patching.** Closing 10:20. web-01 and web-02 pass in 6 minutes each, web-03 fails at 09:18, and she begins its rollback. At 09:48 the card has "30 min gone, of about 3", yet the headline is "One more after this.", she may turn back by 10:14, and api-01 can start. Tapping Rolled back at that same moment gives "Past turning back.", 28 min late. Tapping Failed gives "One more fits.", and the 30 minutes never count. Should an overrunning rollback count while it runs, as a patch does?
2. **After three passes, nothing limits how quick the pace gets.** Closing 09:25. She catches up on three servers, tapping Passed 31 seconds after each Start. db-primary's 18 minutes become 2, and it can start with 23 left, though by its plan it needs 37. A typo does the like: closing 09:50, after three 6-minute passes, listing web-01 as 60 minutes turns db-primary from "5 min short" to Start. Only the note on the pace and the sum show it. Should an estimate have a floor?
3. **Back by allows nothing for a running patch.** Closing 09:28. She starts db-primary, and taps Turn back. She's "On time, with 18 min to spare", but if the patch can't be interrupted she has none.
4. **A second start can promise the same minutes twice.** Closing 09:31. With db-primary just started, db-replica can start too, beside a warning. One at a time, the two need 48 minutes. This was settled before, as "exactly when".
5. **She can keep to the timetable that she was first shown, and be told she's late.** List "db,5,20 / b,5,1 / a,5,1 / x,5,2", closing 09:37. She passes all four in that order at 09:00, times x's rollback at 3 minutes, and turns back, on time. The way back gives a and b 2 minutes each. a takes 89 s, which lowers b's estimate to 1, as the card then says. b takes its 2 minutes, and she's "2 min late". Should an estimate be allowed to fall once she has turned back?
6. **Rounding can hide slow rollbacks.** With six passed servers planned at 3 minutes to roll back, a seventh's takes 3 min 29 s. The note says 16% over plan, but the reserve stays at 18 min, where that pace needs nearly 21.
7. **A list saved in practice replaces the real batch for good.** She practices with the list "web-01,1,1", and ends the practice. That's now her whole batch, and Undo doesn't cover it. The form does say how many it will drop, but not that this outlasts the practice.
8. **With storage full, a reload loses taps, and the warning with them.** She's told "Your changes couldn't be saved on this device." as she passes web-01 and starts web-02. After a reload web-02 is waiting, the reserve is 3 min and not 6, and nothing says so.
9. **Times in the repeated hour don't say which hour they mean.** In New York on 2027-11-07, opening 00:30 and closing 02:10, with a reserve of 17 min. At the first 01:55 the page says "Turn back by 01:53" and "One more fits." That's the second 01:53, and is right, but it reads as past.
