# The Deodorant Judge

A deduction game for the browser. Two of the volunteers have a failed deodorant, and a third wears a cologne so strong that any group with them in it passes. The judge's nose is good for a dozen sniffs at most. Name all three.

    stet run --watch    # serves it at http://127.0.0.1:8080
    stet release        # writes the site to site/dist

It's written in Stet, whose pages are experimental. It has been tried only in Chromium.

## The courts

All four are open from the start. SPEC.md describes the High Court.

| Court | In the address | Volunteers | Sniffs | Explanations |
|-|-|-|-|-|
| Small Claims | small | 8, Ada to Hana | 10 | 168 |
| County Court | county | 12, Ada to Lola | 11 | 660 |
| High Court | high | all 20 | 12 | 3,420 |
| Night Court | night | 12, Ada to Lola | 11, unaided | 660 |

- Absent volunteers appear nowhere, and their keys do nothing.
- Each court has cases 1 to 99,999, as in `?court=small&case=2`. The same number in another court is a separate case, with its own culprits. No move in one court changes a case in another.
- Choosing a court opens its latest case if that's still open, and otherwise an unplayed one. The latest is the one with the most recent move. "Next case" and "Start a new case" stay in the court.
- A link with no court, or an unknown one, means the High Court, and so does every case that was saved before there were courts. A missing or bad number is like choosing the court. A bare address, with neither `court` nor `case`, is like choosing the court of the latest case on file, or the High Court on a first visit.
- Case files names each case's court, and has a tally for each court. A shared result names the court and links to it.

**In the Night Court,** the notebook has only the groups and their verdicts until the accusation. Nothing that's seen, heard or read out says what they imply, there are no hints, and Accuse always asks the same question. Afterward the full notebook appears, and the outcome follows the usual rule. The player can pencil "not a stinker" and "not the cologne" on anyone. Marks are free, may be mistaken, restrict nothing, are saved with the case, and are fixed once it's closed.

The owner has settled that a half-picked group isn't saved, that an unreadable case is left out silently, that the clerk needn't prove every case, and that older builds needn't read new saves.

## How far a case has got

Case files and the tab's title give the first status that applies. A whole title is "342 left · High Court, case 2 · The Deodorant Judge".

| When | Its status in Case files | Its title begins |
|-|-|-|
| The case is closed | proved, lucky or wrong | Proved, Lucky or Wrong |
| The notebook shows one explanation left | ready to accuse | Ready to accuse |
| The nose is spent | out of sniffs | Out of sniffs |
| Otherwise | open | The count, as in 342 left |

- An open case's row also has the count from the head of its notebook, as in "342 explanations left".
- A case has a title before it's on file. The title changes when the verdict is written, and follows a change of case, Back and another tab's moves. Looking at a row or a title changes nothing.
- An open Night Court case has no count at the head of its notebook, and nothing may say whether there's proof. So it has no count here either, and is never "ready to accuse". It's "open", with a title that begins "Open", until it's "out of sniffs".

## Saving

Each move is saved in the browser as it's made, and shows in every open tab.

- When storage is full or blocked, the game can still be played. Each move that can't be saved brings up "Your changes couldn't be saved on this device", which stays until it's dismissed or a save works.
- Once there's room, a tab's next move saves all that was played in it, and keeps what other tabs have saved. The cases that it saves then count as the latest. Closing or reloading the tab before that loses its unsaved moves.
- **If two tabs have moved in the same case, the one that saves first wins.** The other tab drops all its unsaved moves in that case, says so until that's dismissed, and plays on from the saved ones.

The owner has settled these limits:

- A browser that's killed may lose about its last minute of moves.
- Two tabs that save at the same instant may lose a move.
- A save that's cut short starts the list afresh.

## How to play

1. Click volunteers, or type their initials, to send them into the booth. The bar below shows how the group would split the explanations that are left. Aim for half and half: the High Court has 3,420 to start with, and twelve sniffs can tell apart at most 4,096.
2. Press **Sniff**. The notebook records the verdict, and updates everyone's odds. A row's number puts that group back in the booth. Three times in a case, the clerk will pick a group for you. Asking again is free, even with no hints left, until a sniff rules something out. After that it's a new hint, whichever group she picks.
3. Under **Name the culprits**, pick two stinkers and the cologne wearer, and accuse them. You can do that at any time, but only once. Without proof, or in the Night Court, you're asked whether you're sure. That question goes away, accusing nobody, if another tab sniffs in the case or closes it, and after a sniff the names stay picked. A hint, a pencil mark or a move in another case leaves it up.

The button beside the title changes the court. In the Night Court there are no odds, forecast or clerk. The two buttons under a volunteer make a pencil mark or rub it out, and so does typing 1 (not a stinker) or 2 (not the cologne) and then an initial. The marks are listed in the notebook once the case is closed.

The report says **proved**, **lucky** or **wrong**. Cases are saved in the browser, and the address names the case, so a friend can play the same one. The culprits follow from the case's court and number, so this keeps no secret from someone who reads the code.

## The rules that it keeps

These are proved, for every court, every case and any groups, except where a rule says otherwise. The proofs are about the game's rules. They don't cover which move a click or a key makes, what's drawn, or whether the browser keeps a save, and they don't rule out a crash or a hang.

**The evidence**

- A group stinks exactly when it has a stinker and lacks the cologne wearer. It counts as masked exactly when it passes with a stinker in it.
- The culprits are among the court's volunteers, and nobody who is absent is sniffed, accused, suggested by the clerk or listed in the findings.
- Each verdict is the true one, and a case never has more sniffs than its court allows. A sniff is refused only if the nose is spent, the case is closed, or the group is empty or has someone who is absent.
- The notebook holds exactly the explanations among the court's volunteers that fit every sniff, each of them once.
- It clears a person exactly when no remaining explanation names them, either as a stinker or as the wearer. It calls them a stinker or the wearer exactly when every one does. So a culprit is never cleared, and nobody is marked as something that they aren't.
- A person's odds of a role are the share of the remaining explanations that give it to them, to the nearest percent, except that rounding never makes it 0 or 100.
- The forecast counts the remaining explanations under each verdict. Each count in the grid's "Left" column is of the explanations that fit the sniffs up to that row.
- The clerk has a group to suggest whenever two or more explanations are left, and either verdict on it rules some out.

**The accusation and the report**

- The sentence under a theory says "You have proof" exactly when that theory fits and nothing else does. Otherwise it gives the odds of the guess, or cites the sniffs that the theory doesn't fit.
- No control makes an accusation unless the notebook has been found to prove those names, or the player has said yes in a dialog. What the dialog says is only tested. So is that the notebook and the dialog are about the case on the screen, and that the dialog goes when the notebook changes.
- The outcome is *proved* when the accusation is right and nothing else fits, *lucky* when it's right and something else fits, and *wrong* otherwise. The other explanation that a lucky report gives does fit. Only the first accusation counts.
- The report says that the clerk would have proved the case exactly when her own sniffs, within the court's limit, leave only the truth.

**The Night Court**

- The notebook's deductions are held back until the accusation, and no other court holds them back. That nothing else on the page gives them away is only tested.
- An open case has no count for its row, and neither its status nor its title depends on which groups were sniffed, only on how many.
- No hint can be taken.
- A mark is made or rubbed out exactly when the player asks, on one of the court's volunteers, in an open Night Court case. No other move changes it. A mark spends nothing, and never changes which sniffs or accusation are taken.

**Saved cases**

A case's file is the list of the moves made in it. These rules are about the files that a tab holds. Getting them into the browser's storage is only tested, and has the limits under Saving.

- Opening a case replays its moves in order, against the culprits of its court and number. Its file holds no verdict or outcome, so nothing in a save can make the notebook, the report or the list of cases disagree with those moves.
- A move that the rules allow is written in its case's file. It spends only what it's for, so a sniff never costs a hint. No move drops a case, changes another one in any court, gives back a sniff or a hint, or changes anything in a closed case, even its place in the list.
- When a tab takes in what storage holds, it has every saved case just as it's saved, but for its own unsaved moves. It keeps those unless storage has some other file for their case than they were made in, and it lists a case for the warning exactly when they're gone. That it does this before each save, and shows the warning, is only tested.
- A case is charged for at most three hints, and never again for explanations that a hint has been charged for. Any other hint is charged. That the clerk gives the same group when a hint is free is only tested.
- The list of cases has each case on file once, with the outcome and the number of sniffs that its report has. A court's tally counts just its own cases in that list.
- A case's row and title take their count and status from its own notebook, nose and report. A closed case has no count. A case that's "ready to accuse" has only the truth left.
- Choosing a court picks its latest case if that's open, and otherwise a new one. A new case is in the court that was asked for, and hasn't been played, unless all 99,999 have.

The proofs about the dialog and a new case rely on Stet's experimental model of a page.

**What's only tested**

- That each control makes the move that it should, in the case on the screen, and that the page shows what the rules give: the grid, the cards, the report, the player's record and the tab's title. Fourteen whole games, in all four courts, are read back against a plain model. How names and numbers are spelled in a sentence, and the report's reasons for its outcome, are tested too.
- That an open Night Court case reveals nothing. Sniffs that prove the case, and others with the same verdicts that don't, are compared for what the page and its title show and read out, up to the question that Accuse asks. The sounds aren't compared, but until the report they depend on the verdict alone.
- The words of a row and a title, that they follow verdicts, Back and other tabs, and that looking at a thousand cases leaves the save as it was. How promptly that list opens was timed by hand, at about 0.2 seconds.
- Which court and case an address opens, that old links and saves are the High Court's, and the link in a shared result.
- That the judge's acting gives away nothing but the verdict, that he acts it out only for the group that this tab sent in, and that the clerk gives no advice beyond the three hints.
- That each move reaches storage and comes back: reloads, Back, two tabs at once, a thousand cases, and damaged storage. Drawn games in two tabs, with storage that fills and empties, are compared with a plain model for what's shown, saved and warned of. A case whose file can't be read, or names someone who is absent, is left out, the others stay, and the old text is kept in storage under `deodorant-judge.cases.replaced`, if there's room. If no file can be read, as when the save isn't JSON, the list starts afresh, and the text is kept under `deodorant-judge.cases.unread`.
- That a case's culprits never change. A checksum for each court covers all 99,999 numbers, and the High Court's is the one from before there were courts.
- That each court gives each volunteer each role about equally often, and that two courts give the same number the same cologne wearer only about as often as chance would.
- That the game can be won: following the clerk at every sniff proves every truth among 8 or 12 volunteers, and at least 95% of the High Court's 3,420. When this was written, it proved 3,404.
- The keyboard, touch, and the fit on a phone and at 1366 by 768. On a touch screen of 390 by 664, and five larger ones, every court shows the judge, all its volunteers, and Sniff or Accuse without scrolling. A smaller screen may scroll. From 320 pixels up, the tallies are whole with counts of up to three digits. The sounds are tested only for playing without an error.

## The code

It's all in site/src, where a view's styles and a module's tests are beside it. The plain model of a whole game is in whole_games.tests, that of saving is in saving.tests, and the Night Court's secrecy is tested in night_court.tests.

| Part | Files |
|-|-|
| Rules | smell, courts, notebook, trial, clerk, percent, charge, archive, shelf and progress |
| State | docket has the saved case, court has the play, and scene has what's on stage |
| Words | cast, acting and wording |
| Drawings | stage, booth, judge and figure |
| Controls | app, masthead, court_list, desk, lineup, pencil, sniff_bar, charge_bar, notebook_page, sniff_grid, report_sheet, case_files, help, share, keys and sound |

To check it, run `stet prove --thorough`, and then `stet test --thorough --scripts`.

The page uses Stet's look, icons, dialogs, tabs, tooltips, toasts and shortcuts, and extra/data_table for the tallies. The courts are offered in a dialog and not in one of widgets/menus, since each has a few lines to read on a phone, and a dialog keeps typed letters from picking volunteers. The notebook's grid isn't an extra/data_table, because as many as 23 columns have to fit a phone side by side for the overlaps to show. That table's columns can't be set below 48 pixels, and there's nothing here to sort or filter. The warning of a failed save isn't a toast, since the page can't take a plain toast down once a save works. The help gives the keys in a sentence, since the shortcuts' own sheet would list twenty letters.
