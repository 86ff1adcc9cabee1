# Reviews

## 2027-01-08, at 6f15ecb

Played the built site in Chromium. In all four courts, 880 screens from random games were compared with a separate model: verdicts, odds, forecasts, who is cleared, the sentence under a theory, outcomes, rows, titles and the Night Court's secrecy. None differed. Also tried: Back and a change of court while accusing, two tabs, hidden and frozen tabs, double clicks and taps, held keys, odd addresses, old, damaged and full storage, 5,000 cases on file (the list opens in 0.8 s), and windows from 320 to 1920 pixels wide.

### Bugs, worst first

**1. After one failed save and a move in another tab, a tab stops saving, and everything played in it is lost.**

- Input: open `?case=2` in one tab and `?case=3` in another. In the first, sniff Cleo. Fill the site's storage, sniff Otto, and dismiss "Your changes couldn't be saved on this device". Free the storage. In the second tab, sniff Ada, which is saved. Back in the first, sniff Cleo with Femi, accuse Cleo and Otto with Femi in the cologne, press "Next case" and sniff Ada. Then open `?case=2` afresh. (In a test, `set_storage_full` fills and frees the storage.)
- Right: case 2 is proved and the next case is on file, since there was room when those moves were made. That's what happens if the second tab's sniff is left out. At the least, the player is told that they weren't saved.
- Seen: the first tab says "Proved" and lists both its cases, with no new warning, but doesn't list case 3. Afterward case 2 is open again, with 342 explanations and 11 sniffs left, and the next case is gone. No copy is kept in storage.

**2. The same hint is charged again after a sniff that rules nothing out.** This is minor.

- Input: in `?case=2`, sniff Cleo and ask the clerk. Press "Reuse group 1", sniff, and ask her again.
- Right: two hints are left, since she repeats herself, and README.md says that "hearing the same one again is free".
- Seen: she picks Ada to Juno both times, one hint is left, and Case files says "2 hints". All three can go on the same group in this way.

### For the owner to decide

- **The question before an accusation can go out of date.** In `?case=2`, name Ada and Bo with Cleo in the cologne, press Accuse, and sniff Cleo in a second tab. The dialog still says "That fits the notebook, but it's a 1 in 3,420 guess", while the page behind it says that it can't be right. "Accuse anyway" then loses the case.
- **Two tabs that save at the same instant can lose a move.** With Sniff pressed together by a script in cases 2 and 3, one case was missing from the save in 3 of 12 tries. At 100 ms apart none was, so a person is unlikely to meet it.
- **A save that's cut short empties the whole list,** even of the cases before the cut. The text is kept in storage, as README.md says, but the page has no way to bring it back.
- **On a 390 by 800 phone, the Night Court's "Accuse them" appears over the top half of Accuse.** A quick double tap is ignored, but a second tap 0.45 s later made the accusation.
- **In the Night Court, a pause of 1.5 s between typing 1 and an initial** picks that volunteer instead of marking them. The help doesn't mention a time limit.
- **The empty list says "A case is filed at its first sniff",** but a hint or a pencil mark files it too.

## 2027-01-09, at e5852fc

**No new bug found.** The code hasn't changed since the review above, so its two bugs stand, and weren't tried again. This one played the built site in Chromium, where that one hadn't looked:

- **Whether a control makes the move that's on the screen.** In 1,885 random clicks, keys, Backs and reloads in two tabs, each of the 66 sniffs and 10 accusations was saved as the page had shown it, and no other case changed. Back in the last milliseconds of a sniff, or together with "Accuse anyway", never put the move in the wrong case.
- **Leaving the site and coming Back,** in the middle of a sniff, with a dialog open, with storage full, and after moves were made elsewhere. Also storage that's blocked or cleared, and a browser that's closed or killed.
- **Other ways to play:** Tab and Space alone, Caps Lock and other keyboard layouts, keys behind each dialog, dark mode, high contrast, large text, and short and sideways phones. A shared result was pasted and its link followed, over plain HTTP too.
- **Long use.** 75 cases in one tab added no elements to the page, and its memory stayed under 5 MB. With the processor slowed fourfold and 1,000 open cases on file, a hint took 0.3 s, an accusation 0.5 s and Case files 1.3 s.

### For the owner to decide

- **A browser that's killed forgets the latest moves, and can reopen a closed case.** In `?case=2`, sniff Cleo, wait 7 s, sniff Otto, and accuse Ada and Bo with Cleo in the cologne. Kill Chromium 30 s later, and start it again. The case is open, with only Cleo's sniff, though the player has seen the truth. Nothing was lost when it was killed after 75 s, or closed normally at once. The delay is Chromium's, and README.md doesn't mention it.
- **An accusation that's refused still makes its case the latest.** In `?case=2`, press Accuse on a guess and leave the question open. In a second tab, close case 2 with other names, and then sniff Ada in `?case=3`. The first tab still asks "Accuse without proof?". "Accuse anyway" is rightly ignored, but case 2 goes to the top of the list, and choosing the High Court now starts a new case, though case 3 is open and has the last move that counted.
- **On a phone 360 pixels wide, the tallies' "Wrong" column is cut through its digits.** At 320, or at 390 with the browser's text at 24 pixels, it's out of sight. The table can be scrolled sideways, and it fits at 390 with ordinary text, which is the only width that the ticket names.
- **On a phone that shows 390 by 664, the Sniff bar hides the whole row from Otto to Tariq,** so the High Court seems to have fourteen volunteers until the page is scrolled. That court's fit is tested at 375 by 740, and a browser's own bars can leave less.
