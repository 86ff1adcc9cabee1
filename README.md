# The Deodorant Judge

This is a game for the browser, for people who enjoy deduction. Two volunteers, the *stinkers*, have a failed deodorant, and a third wears an overpowering cologne. You send groups into a booth, and the judge sniffs them. A group stinks exactly when it has a stinker and lacks the cologne wearer. You have a dozen sniffs at most to find all three.

## Play a case

Run this in the project's folder. It needs Stet, and Node 22.15 or later.

    stet run

Open <http://127.0.0.1:8080/?court=small&case=195>. The notebook starts with 168 *explanations*, each of which is a choice of two stinkers and a wearer.

1. Click **Cleo**, and then **Sniff**. She stinks, which leaves 42 explanations.
2. Sniff **Edie**. She stinks too, which leaves 6.
3. Sniff **Cleo** and **Femi** together. They pass, so Femi is masking Cleo, and 1 is left.
4. The page has turned to **Name the culprits**. Click **Cleo**, **Edie** and **Femi**, and then **Accuse**.

The report is stamped **proved**, and begins "Cleo and Edie stink, and Femi wears the cologne. You proved it in 3 sniffs."

Those were fortunate picks. In **Next case**, try groups that split the explanations about in half.

## The rules

### Courts and cases

The button beside the title changes the court, and all four are open from the start. SPEC.md describes the High Court.

| Court | In the address | Volunteers | Sniffs | Explanations |
|-|-|-|-|-|
| Small Claims | small | 8, Ada to Hana | 10 | 168 |
| County Court | county | 12, Ada to Lola | 11 | 660 |
| High Court | high | 20, Ada to Tariq | 12 | 3,420 |
| Night Court | night | 12, Ada to Lola | 11 | 660 |

- Absent volunteers appear nowhere, and their keys do nothing.
- Each court has its own cases, from 1 to 99,999. A case's culprits follow from its court and number and never change, so they're no secret from someone who reads the code.
- Choosing a court opens its *latest* case, the one with the most recent move, if that's still open. Otherwise it opens an unplayed one, as "Next case" and "Start a new case" do in the present court.
- The address names the case, and "Challenge a friend" copies your result with its court and that link. A link or a save with no court means the High Court, and so does a link with an unknown one. A missing or bad number is like choosing the court.
- An address with neither `court` nor `case` is like choosing the court of the latest case on file, or the High Court if there's none.

### Sniffing

- Click volunteers or type their initials to fill the booth, or click a row's number in the notebook to reuse its group. Enter presses Sniff or Accuse, and Backspace empties the booth.
- Before a sniff, a bar forecasts how many explanations each verdict would leave. After it, the notebook keeps those that fit every sniff.
- A person's odds of a role are the share of those explanations that give it to them, to the nearest percent, but never rounded to 0 or 100. They're cleared when none names them, and called a stinker or the wearer when every one does.
- The clerk will pick a group for you three times in a case. Asking again is free, even with no hints left, until a sniff rules something out. After that it's a new hint, whichever group she picks.

### Accusing

- You can accuse at any time, but only once, and nothing changes in the case after that. You have *proof* when your names fit every sniff and no others do.
- The outcome is **proved** if you're right with proof, **lucky** if you're right without it, and otherwise **wrong**. The report also marks each group that passed with a stinker in it as masked, and says how the clerk would have done alone.
- Without proof, you're asked whether you're sure. That question goes away, accusing nobody, if you leave the case or another tab sniffs in it or closes it. After such a sniff, the names stay picked. A hint, a pencil mark or a move in another case leaves the question up.

### The Night Court

- Until you accuse, the notebook has only the groups and their verdicts, and nothing that's seen, heard or read out says what they imply. There are no odds, counts, forecasts or hints, and Accuse always asks the same question. Afterward the full notebook appears.
- You can pencil "not a stinker" or "not the cologne" on anyone, or rub it out. Use the two buttons under them, or type 1 or 2 and then their initial. Marks are free, may be mistaken and restrict nothing. They're saved with the case, and listed in the notebook once it's closed.

### Case files and the tab's title

Case files lists each case that has had a move, and tallies each court's outcomes. A row and the tab's title give the first status that applies, as in "342 left · High Court, case 2 · The Deodorant Judge".

| When | Its status in Case files | Its title begins |
|-|-|-|
| The case is closed | proved, lucky or wrong | Proved, Lucky or Wrong |
| The notebook shows one explanation left | ready to accuse | Ready to accuse |
| The nose is spent | out of sniffs | Out of sniffs |
| The notebook shows a count | open | The count, as in 342 left |
| It shows none, as in the Night Court | open | Open |

An open case's row also has the notebook's count, if it shows one. A case has a title before it's on file, and the title follows each verdict, a change of case, Back and other tabs. Looking at a row or a title changes nothing.

### Saving

Each sniff, hint, mark and accusation is a *move*, which is saved in the browser as it's made and shows in every open tab. A half-picked group isn't saved.

- When storage is full or blocked, you can still play. Each move that can't be saved brings up a warning, which stays until it's dismissed or a save works.
- Once there's room, a tab's next move saves all that was played in it, and keeps what other tabs have saved. The cases that it saves then count as the latest. Closing or reloading the tab before that loses its unsaved moves.
- If two tabs have moved in the same case, the one that saves first wins. The other drops all its unsaved moves in that case, says so until that's dismissed, and plays on from the saved ones.
- A case whose file can't be read, or names someone who is absent, is silently left out, and the old text is kept under `deodorant-judge.cases.replaced` if there's room. If no file can be read, as when the save is cut short, the list starts afresh, and the text is kept under `deodorant-judge.cases.unread`.
- A browser that's killed may lose about its last minute of moves, and two tabs that save at the same instant may lose one. An older build may not read a newer one's save.

## What is proved

These hold for every court, every case and any groups. They're about the answers that the rules give, and not about what's drawn or what the browser keeps, and they don't rule out a crash or a hang. Those about the dialog and about choosing a case rely on Stet's experimental model of a page.

- **Verdicts.** Each is the true one, and so is each "masked". A sniff is refused exactly when the nose is spent, the case is closed, or the group is empty or has someone who is absent. Nobody who is absent is a culprit, or is accused, suggested or listed in the findings.
- **The notebook.** It holds exactly the explanations that fit, once each. Its counts, forecasts, odds and findings follow the rules above, so a culprit is never cleared, and nobody is called something that they aren't.
- **The clerk.** She has a group whenever two or more explanations are left, and either verdict on it rules some out. A hint is charged just as the rules say.
- **The accusation.** The sentence under your names says "You have proof" exactly when you do. Otherwise it gives the odds of the guess, or cites the sniffs against it. No control accuses unless a notebook has been found to prove those names, or you've said yes in a dialog.
- **The report.** Only the first accusation counts, and its outcome is the right one. The other explanation that a lucky report offers does fit. The report says that the clerk would have proved the case exactly when her own sniffs, within the court's limit, leave only the truth.
- **The Night Court.** It alone holds back the notebook's deductions, and it gives no hint. An open case's row and title depend on how many groups were sniffed, and not on which. A mark comes or goes exactly when it's asked for, on someone who is present, in an open case there, and never affects a sniff or an accusation.
- **A case's file.** It holds moves and no verdicts, and opening it replays them, so no save can make the notebook, the report or the list disagree with its moves. A move that's allowed is written down, and spends only what it's for. No move drops a case, changes another, gives back a sniff or a hint, or changes a closed case or its place in the list.
- **Two tabs.** A tab that takes in storage has every case as it's saved, but for its own unsaved moves. It keeps those unless storage has some other file than they were made in, and names a case for the warning exactly when they're gone.
- **Case files.** Each case on file is listed once, with the outcome, sniffs, count and status of its own page, and is tallied under its own court. One that's "ready to accuse" has only the truth left.
- **Choosing a court** picks the case that the rules say. A new one is in that court and is unplayed, unless all 99,999 have been played.

## What is only tested

The page has been tried only in Chromium.

- **Controls and what's drawn.** Tests check that each click, key and touch makes the right move in the case on the screen, and that the page and its title show what the rules give, in the right words. Fourteen whole games are read back against a plain model.
- **The question before an accusation** is tested for what it says, for being about the notebook on the screen, and for when it goes.
- **Keeping secrets.** The judge acts out only the verdict, and only on his own tab's group. The clerk gives no advice beyond the three hints, and a free one repeats her group. In the Night Court, sniffs that prove the case look and read just like others with the same verdicts.
- **Storage.** Tests cover reloads, Back, two tabs at once, a thousand cases, and old and damaged saves. Random games in two tabs, with storage that fills and empties, are compared with a plain model for what's shown, saved and warned of.
- **Links.** Tests check which case an address opens, and the link in a shared result.
- **The culprits.** A checksum for each court holds them fixed. Each volunteer gets each role about equally often, and two courts give a number the same wearer only about as often as chance would.
- **Winning.** Following the clerk proves every case among 8 or 12 volunteers, and at least 95% of the High Court's possible truths. She needn't prove them all.
- **The fit.** On a touch screen of 390 by 664, and five larger ones, every court shows the judge, all its volunteers, and Sniff or Accuse without scrolling. A smaller screen may scroll. The page also fits 1366 by 768, and from 320 pixels up, the tallies are whole with counts of up to three digits.
- **The sounds** are tested only for playing without an error. Until the report, they depend on the verdict alone.

## The code

It's written in Stet, whose pages are experimental. Start at site/src/app.stet. A view's styles and a module's tests are beside it, under the same name, and site/style.css has the page's frame and the styles that views share.

| Part | Modules in site/src |
|-|-|
| The rules of a case | `smell` gives a verdict, `courts` lists the courts, `notebook` deduces, and `trial` holds the truth and reports. `clerk`, `charge` and `percent` have the advice, the names being picked and the rounding. |
| What's saved | `case_file` has one case's moves, and `hints` is a part of it. `archive` has every file, `salvage` reads a save, and `shelf` merges one with a tab's unsaved moves. |
| Summing up | `summary` makes the rows and tallies with `quick_search`, and `progress` gives a status and a title. |
| The page's state | `saving` talks to storage, `docket` knows which case is open, `game` has the play, and `scene` has what's on stage. |
| Words | `cast` has the volunteers, `acting` the judge's lines, `wording` the sentences on the evidence, and `phrases` the small ones that views share. |
| Drawings | `stage`, `booth`, `judge` and `figure` draw the courtroom, and `layout` says how each court shares out the screen. |
| Controls | `masthead` opens `court_list`, `help` and `case_list`. `desk` holds `lineup`, `pencil`, `sniff_bar` and `charge_bar`. The rest are `notebook_page`, `sniff_grid`, `report_sheet`, `share`, `keys` and `sound`. |

Three test files cut across modules: `whole_games`, `night_court` and `question`. The tests share their steps in `playing`, and make their saves with `test_saves`. The plain models in whole_games.tests, saving.tests and notebook.tests must stay apart from the code that they check.

    stet run --watch                  # serves the page, and reloads it as you edit
    stet prove --thorough             # proves the claims
    stet test --thorough --scripts    # runs the tests, which takes several minutes
    stet release                      # writes the site to site/dist

The page uses Stet's look, icons, dialogs, tabs, tooltips, toasts and shortcuts, and extra/data_table for the tallies. It passes over four ready-made parts:

- The courts are in a dialog and not a menu, since each has a few lines to read on a phone, and a dialog keeps typed letters from picking volunteers.
- The notebook's grid isn't a data table, whose columns can't be under 48 pixels, since as many as 23 have to fit a phone.
- The warning of a failed save isn't a toast, which the page couldn't take down once a save works.
- The help gives the keys in a sentence, since the shortcuts' own sheet would list twenty letters.
