# The Deodorant Judge

A deduction game for the browser. Of twenty volunteers, two have a failed deodorant, and a third wears a cologne so strong that any group with them in it passes. The judge's nose is good for twelve sniffs. Name all three.

    stet run --watch    # serves it at http://127.0.0.1:8080
    stet release        # writes the site to site/dist

It's written in Stet, whose pages are experimental. It has been tried only in Chromium.

## How to play

1. Click volunteers, or type their initials, to send them into the booth. The bar below shows how the group would split the explanations that are left. Aim for half and half: there are 3,420 to start with, and twelve sniffs can tell apart at most 4,096.
2. Press **Sniff**. The notebook records the verdict, and updates everyone's odds. A row's number puts that group back in the booth. Three times in a case, the clerk will pick a group for you.
3. Under **Name the culprits**, pick two stinkers and the cologne wearer, and accuse them. You can do that at any time, but only once.

The report says **proved**, **lucky** or **wrong**. Cases are saved in the browser, and the address names the case, so a friend can play the same one. The culprits follow from the case's number, so this keeps no secret from someone who reads the code.

## The rules that it keeps

These are proved, for every case and any groups:

- A group stinks exactly when it has a stinker and lacks the cologne wearer.
- Each verdict is the true one, and a case never has more than twelve. A sniff is refused only if the nose is spent, the booth is empty or the case is closed.
- The notebook holds exactly the explanations that fit every sniff, each of them once.
- It clears a person exactly when none of those names them, either as a stinker or as the wearer. So a culprit is never cleared, and nobody is marked as something that they aren't.
- The report says *proved* when the accusation is right and nothing else fits, *lucky* when it's right and something else fits, and *wrong* otherwise. The other explanation that a lucky report gives does fit. Only the first accusation counts.
- A person's odds of a role are zero exactly when no explanation gives it to them, so rounding never rules anyone out.
- The forecast counts the remaining explanations under each verdict.
- The clerk has a group to suggest whenever two or more explanations are left, and either verdict on it rules some out.

These are only tested:

- That the page shows what those rules give: the grid, the odds, the report's sentences and the player's record. The rounding of the odds, and which sniffs are marked as masked or as contradicting a theory, are tested too.
- That the judge's acting gives away nothing but the verdict.
- Saving and replaying a case, the limit on hints, reloads, Back, two tabs at once, and storage that's full or damaged.
- That case numbers give each volunteer each role about equally often.
- That the game can be won: following the clerk at every sniff proves at least 95% of the 3,420 possible truths. When this was written, it proved 3,404.
- The keyboard, and the fit on a phone. The sounds are tested only for playing without an error.

## The code

It's all in site/src, where a view's styles and a module's tests are beside it.

| Part | Files |
|-|-|
| Rules | smell, notebook, trial, clerk, percent, charge and archive |
| State | docket has the saved case, court has the play, and scene has what's on stage |
| Words | cast, acting and wording |
| Drawings | stage, booth, judge and figure |
| Controls | app, masthead, desk, lineup, sniff_bar, charge_bar, notebook_page, sniff_grid, report_sheet, case_files, help, share, keys and sound |

To check it, run `stet prove --thorough`, and then `stet test --thorough --scripts`.

The page uses Stet's look, icons, dialogs, tabs, tooltips, toasts and shortcuts. The notebook's grid isn't an extra/data_table, because its 23 columns have to fit a phone side by side for the overlaps to show. That table's columns can't be set below 48 pixels, and there's nothing here to sort or filter. The help gives the keys in a sentence, since the shortcuts' own sheet would list twenty letters.
