# Reviews

The owner has since decided the cases below. 1, 10, 12 and 17 were mended. The rest stay as they are, and are among README.md's limits.

## 2027-01-08, at 5c7aa57

**No bug found.** I read the rules and the views, and drove the built page in Chromium at phone sizes, with touches and the clipboard, and through page tests that aren't committed. I tried:

- Lists with tabs, CR and CRLF endings, byte order marks, no-break spaces, quotes, decimal commas, huge numbers and both spellings of é. Saving the box untouched changed nothing, even with tabs and control characters in names.
- Double taps on the card, on a failed server's row, in the sheet, on Save and on Undo, with up to three patches running. Each counted once.
- A list left open while another tab tapped or edited, full storage, a save cut short, a reload offline, waking after closing, the phone's clock set back, and the night that the clocks go back.
- 3,000 servers, where Save took about 2 s and a tap under 0.3 s.

I didn't try a real phone, another browser, or an earlier build of the page.

### For the owner to decide

The page follows README.md in each of these, but each could hurt her. The worst come first. Unless it says otherwise, each has the sample batch and opens at 09:00.

1. **A hung rollback is met with an offer of more patching.** Closing 10:20. web-01 and web-02 pass in 6 minutes each, web-03 fails at 09:18, and she begins its rollback. At 09:48 the card has "30 min gone, of about 3", yet the headline is "One more after this.", she may turn back by 10:14, and api-01 can start. Tapping Rolled back at that same moment gives "Past turning back.", 28 min late. Tapping Failed gives "One more fits.", and the 30 minutes never count. Should an overrunning rollback count while it runs, as a patch does?
2. **After three passes, nothing limits how quick the pace gets.** Closing 09:25. She catches up on three servers, tapping Passed 31 seconds after each Start. db-primary's 18 minutes become 2, and it can start with 23 left, though by its plan it needs 37. A typo does the like: closing 09:50, after three 6-minute passes, listing web-01 as 60 minutes turns db-primary from "5 min short" to Start. Only the note on the pace and the sum show it. Should an estimate have a floor?
3. **Back by allows nothing for a running patch.** Closing 09:28. She starts db-primary, and taps Turn back. She's "On time, with 18 min to spare", but if the patch can't be interrupted she has none.
4. **A second start can promise the same minutes twice.** Closing 09:31. With db-primary just started, db-replica can start too, beside a warning. One at a time, the two need 48 minutes. This was settled before, as "exactly when".
5. **She can keep to the timetable that she was first shown, and be told she's late.** List "db,5,20 / b,5,1 / a,5,1 / x,5,2", closing 09:37. She passes all four in that order at 09:00, times x's rollback at 3 minutes, and turns back, on time. The way back gives a and b 2 minutes each. a takes 89 s, which lowers b's estimate to 1, as the card then says. b takes its 2 minutes, and she's "2 min late". Should an estimate be allowed to fall once she has turned back?
6. **Rounding can hide slow rollbacks.** With six passed servers planned at 3 minutes to roll back, a seventh's takes 3 min 29 s. The note says 16% over plan, but the reserve stays at 18 min, where that pace needs nearly 21.
7. **A list saved in practice replaces the real batch for good.** She practices with the list "web-01,1,1", and ends the practice. That's now her whole batch, and Undo doesn't cover it. The form does say how many it will drop, but not that this outlasts the practice.
8. **With storage full, a reload loses taps, and the warning with them.** She's told "Your changes couldn't be saved on this device." as she passes web-01 and starts web-02. After a reload web-02 is waiting, the reserve is 3 min and not 6, and nothing says so.
9. **Times in the repeated hour don't say which hour they mean.** In New York on 2027-11-07, opening 00:30 and closing 02:10, with a reserve of 17 min. At the first 01:55 the page says "Turn back by 01:53" and "One more fits." That's the second 01:53, and is right, but it reads as past.

## 2027-01-08, a second look, at 72facea

**No bug found.** I read the code again, and drove the release build in Chromium where the review above didn't go. I tried:

- Nights begun in three earlier builds (80d5394, 2e50af9 and d0ea942), and opened in this one. Each kept its whole log.
- Killing the browser just after a tap, and just after closing the book. Going back to a tab, or thawing one, after another had tapped. Nothing was lost. With storage blocked she's warned, and can still tap.
- 27 random nights, with taps, undos, lists and reloads, against a model of my own. The headline and the three figures agreed at all 1,215 steps.
- 684 closing times in seven zones, around clock changes of 30 minutes, of two hours and at midnight, and around New Year. All were right. Also minutes typed in five locales.
- Reordering by drag, by taps and by keys, quick repeated keys on the card, and practice on the real clock.
- Scrolling and sorting a log of 120 taps, and a night of 1,000 taps, where a tap took about 0.2 s on a processor slowed four times.
- Long host names, a phone on its side, dark mode, large text and plain HTTP.

I didn't try a real phone, another browser or a screen reader.

### For the owner to decide

These go on from the nine above. README.md rules out none of them, but each could hurt her. The worst come first. Unless it says otherwise, each has the sample batch and opens at 09:00.

10. **One Undo too many can take a running patch out of the reserve, with no way to start it again.** Closing 09:40. web-01 passes at 09:06, and she starts db-primary. At 09:16 she taps Undo by mistake. "Make this the last." becomes "One more fits.", and the moment to turn back goes from 09:27 to 09:37. db-primary is still patching, but its Start is now "7 min short". Only recording a result that hasn't happened puts it back in the reserve. Should there be a Redo?
11. **A tab of an earlier build overwrites the night, and neither tab says so.** Closing 10:00. She starts web-01 in a tab of 2e50af9, opens this build in a second tab, and there passes web-01, web-02 and web-03 by 09:18. The old tab still shows web-01 patching, and she taps Passed on it. Both tabs now have 1 passed, and a reserve of 3 min where it was 9, even after a reload. The six taps are kept as "book.unread", but the page doesn't mention that. README.md says only that an earlier version can't read the night. It takes a tab that stays open across a release.
12. **A forgotten Rolled back tap can tell her to give up the night.** Closing 11:00. web-01 and web-02 pass in 6 minutes each, and web-03 fails at 09:18. She begins its rollback, which takes 3 minutes, but forgets to tap. She passes api-01 and api-02 from the list, and taps Rolled back at 09:37. The reserve goes from 17 min to 1 h 28 min, and the page says "Past turning back." with 1 h 23 min left. Undo, Failed and then Rolled back would leave it untimed, but nothing tells her so. Should she be able to correct a tap's time?
13. **"Turn back by" allows for no pause at all.** Closing 09:40, after three 6-minute passes. She turns back at 09:31:00, as told, and takes 30 seconds to reach each server. Every rollback keeps to its 3 minutes, and she ends 90 seconds after closing. If she hasn't turned back, it's "Past turning back." from 09:31:01, beside "Turn back by 09:31". Should the reserve have a margin?
14. **Giving up a slow patch can forget that it was slow.** Closing 09:50. db-primary, planned at 18 minutes, has run for 27, and db-replica's estimate is 20. She taps Rolled back with no Failed. That estimate falls to 13, and db-replica can start with 23 left, where at the slow pace it needs 27. This follows the rule that was settled before, which assumes that the planned rollback was part of that time.
15. **Mending a mistaken Rolled back changes the order of the way back.** web-01, web-02 and web-03 pass in that order. She taps Rolled back on web-01 by mistake, and mends that with Passed, and not Undo. The way back is then web-01, web-03, web-02, so the oldest patch comes off first, under "newest first".
16. **Over plain HTTP, the screen isn't kept on and the page doesn't open offline.** Served that way under a name other than localhost, as from her laptop, it tallies and saves as usual. But the browser offers no wake lock, and a reload with the network down gives its error page. Neither the page nor README.md says that it needs HTTPS.
17. **Long names and large text hide what she needs.** On a 360-pixel screen, with prod-eu-west-1-web-frontend-01.example.com, the line beside Undo has only the start of the name, and not which tap it would take back. "Move on to" is cut before the host's number. With the browser's text at 150%, the sum runs off the right edge, and at 200% so do the reserve and Undo. She can scroll to them.
