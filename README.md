# Roll Call on the Ceiling

This is a game for the browser about how hard it is to know a face upside down. You're the substitute teacher, and you get one look at each pupil. Then the levitation lesson goes wrong, and you have to find them among visiting look-alikes. Some visitors have a different nose or mouth, and others have the same features, spaced differently. A closing report shows which kind fooled you, each way up.

## Build it and play a class

The game is written in Stet, whose pages are experimental, and it has been tried only in Chromium. You need `stet` and Node 22.15 or later. Run this in the project's folder:

    stet run --watch

1. Open `http://127.0.0.1:8080/?class=small-417`, and press "Meet the class". You can meet a class only once, so use a private window to try this again.
2. You meet Gus, Noor, Pia and Teo, and can't go back to any of them. Press "Next pupil" three times, then "Begin the lesson", and then "Call the roll".
3. Each call names a pupil and shows four faces, half of the time on the ceiling. You pick one with the pointer or the keys 1 to 4. Press these sixteen keys, and let each lineup settle first:

       4 3 3 1   1 1 1 1   4 1 1 1   2 1 2 4

   The first four children answer "Here!", "Present!", "That’s me!" and "Here!". The fifth is a visitor, and says "We’ve never met!".
4. The report says "You got 10 of 16 calls right.", and charts these marks:

   | | Upright | Upside down |
   |-|-|-|
   | Different nose or mouth | 3 of 4 | 2 of 4 |
   | Different spacing | 2 of 4 | 3 of 4 |

   It concludes, "Upside down, you lost the most on noses and mouths." Your worst mistakes are "1. Noor", "2. Noor" and "3. Teo", and each turns slowly the right way up. Any other miss opens from the register below.

Without a link, you get a new class of 4, 6 or 8 pupils, on an ordinary day or on twins day. "Challenge a friend" copies a link to the class that you've just taught. The browser keeps your lesson and your marks, so you can carry on later, and chart all of a day's classes together.

These commands check the game and build it for a host:

    stet prove           # proves the claims
    stet test --scripts  # runs the tests, which need Chromium and take about ten minutes
    stet release         # writes the site to site/dist

## What's proved, and what's only tested

For every class, it's proved that a pupil's measurements never change, and that each lineup has its pupil exactly once. A visitor is proved to differ in features or in spacing, never both, and to have the pupil's hair and clothes. It's also proved that a lesson never goes back, that the report's figures are true to your answers, and that no class counts twice in your marks.

The proofs are about the game's data, and they leave three gaps:

- **The screen is only tested.** No proof says what's drawn or written there, or when the page moves on. Tests play the page as a person would, and compare its words, drawings, layout and pixels.
- **The browser's storage is only tested.** No proof says that anything gets saved, stays saved or is read back, or that other tabs keep up. Tests interrupt lessons at every step, damage the saved marks at every character, and fill the storage while three tabs play.
- **Crashes aren't covered.** The proofs say nothing of a step that stops with an error.

## The rules

### Faces and lineups

These are proved:

- Every call is for the same child that the class began with under that name, and no two classmates share a name.
- A lineup has its pupil once, among four children who all differ. They share hair, clothes, skin, freckles and the shape of the head.
- All three visitors differ in the way that the report counts their lineup under, and in no other. Of the features, only the nose and the mouth ever differ. A pupil has the same visitors either way up.
- No face is the odd one out. One change is to the nose or to where the eyes are, and another is to the mouth. The four faces have neither, one, the other and both.
- Every move of the eyes or the mouth is the same number of steps, and two different spacings never put them in the same places.

These are only tested:

- A pupil is drawn alike when introduced, at each call and in the report. Another nose, mouth or spacing shows in the drawing, and changes nothing else. No style marks out one of a lineup, which is checked by the pixel for twelve calls.
- One lineup can't be solved without remembering. Each of the four is as likely to be the pupil, and they're shuffled afresh for each call, with every order as likely.
- The labels for a screen reader are enough to get every call right. No real screen reader has been tried.

### The lesson

These are proved:

- Each pupil is introduced once, and is called once in each of the four conditions: both kinds of lineup, both ways up.
- A lesson can't change an answer, skip a call, go back or get stuck. A verdict is for the call that was just answered.
- A lesson begins only after the check that you haven't met its class. Adding to the list of met classes forgets none.
- The code in a friend's link reads back as the same class: its number, size and day.

These are only tested:

- The first call is on the ceiling, and nobody is called twice running. Half of each kind of lineup is met upside down first, so practice favors neither way up.
- The page moves on by itself after an answer. A double click or a held key doesn't use up a look or a call, and the report ignores the pointer for its first half second.
- Everyone who opens a link gets the same pupils, visitors, places and order of calls, whatever they answer. If the browser won't copy a link, the page shows it until it's dismissed.
- A class stays met once you've begun it, even if you give it up or clear its marks, and a link to it then gives you a new one. Without the browser's storage, a link can be replayed.

### Twins day

On twins day, you need a face's name too. A link reads `?class=twins-small-417`, which is another class than `small-417`.

These are proved:

- Twins differ in features or in spacing, as a visitor would, and there are as many pairs of one kind as of the other. They're introduced one after the other, and only they share a haircut or a color of clothes.
- A pair shares the lineup of its own kind. It has both twins and two visitors, the same four whichever twin is called, and only that one is the right answer. No other lineup has a classmate.
- Each of the report's four bars has equally many calls that showed both twins: two in a class of 4 or 6, and four in a class of 8.
- A miss is a mix-up exactly when a classmate was picked, and it's given that child's name. The report counts those each way up, out of the calls that showed both twins.

These are only tested:

- A class of 4 has two pairs, a class of 6 adds two pupils without twins, and a class of 8 has four pairs. Twins differ by one change, the other or both equally often, and each one's nameplate names the other.
- Either twin may be introduced first. One is first called to their lineup upside down, and the other upright. Neither the way up nor the order of introductions tells you which.
- The register is read four times, each in a fresh order, which by chance may be an earlier one. Either twin is as likely at any turn, but a reading doesn't begin with the twin of whoever was just called.
- Until the report, picking the twin looks like any other miss. The report names the twin wherever one is turned over.

### The report

These are proved:

- Each bar counts just the calls and right answers of its own condition, out of the number of pupils. A percentage is the nearest whole one.
- A day's totals add up every class of that day in the marks, and no other.
- The conclusion is the one that the marks bear out. It never blames a kind of lineup that went better upside down, or says that all is well when one went worse.
- The worst mistakes are three different misses on the ceiling, or as many as were made. They're in order, and any that's left out is milder. Two differences are worse than one, and ties go to lineups that you got right on the floor, and then to earlier calls.
- The differences that are listed for a mistake are all real, and are all there are.

How the report shows these is only tested. So is that it offers totals once two classes of its day are finished, and that those are its own day's.

### The kept lesson

These are proved:

- A lesson that's carried on from its save has the same pupils, calls, places and answers. It's at the same point, or one step on if a verdict was showing. A tab that's behind can catch up likewise, and repeats no introduction.
- The page carries on only from a save that it has just read. Before it saves a lesson, it checks that this won't turn the kept one back, or replace another that's unfinished.
- The step that gives up a lesson only runs after a yes.

These are only tested:

- The browser keeps one lesson, for both days and all tabs, and saves it at every step. The welcome screen says how far it had got, and offers "Carry on".
- "Staff room" and beginning another class both ask before they give up an unfinished lesson, and nothing else gives one up.
- A tab that's behind takes no answer as it catches up. If its lesson has been given up, it returns to the welcome screen.
- From the last answer, the report waits as "See your report". It goes, with no question, when you leave the report by "Staff room" or begin another class. "Staff room" during the last verdict doesn't ask, and leaves it waiting. A report that's open stays open, whatever other tabs do.

### Keeping and clearing marks

These are proved:

- No class is in a tab's marks twice, whatever text was saved. The step that drops repeats keeps one of each class, and makes none up.
- The step that records a class only runs for a finished lesson. It loses no other class, and adds none that's already there or is listed as cleared.
- A tab's marks are all those that it last read, and those that it couldn't save. An unsaved class stops waiting only when it's found among the saved or cleared classes, or the tab takes what it reads for a clearing.
- Of two tabs that have read the same marks, one loses no class by reading what the other saves, and has none left once it reads the other's clearing of a class or more.
- The step that clears the marks only runs after a yes. The classes to clear are just those with marks, and that of a waiting report unless it's been cleared already. What it tries to save has no marks and no warning of lost ones, and lists as cleared just those classes and the ones that were cleared before.

These are only tested:

- The marks are saved with the last answer, beside all that other tabs have saved. What older versions of the page saved still carries on and adds up.
- "Clear my marks" is on the welcome screen whenever a class has marks. Its question counts both days, and the tab's own unsaved marks. "Keep them" has the focus, and dismissing the question keeps them too. If another tab finishes a class meanwhile, it's asked again.
- A yes deletes every class's marks, even those that another tab couldn't save, and a waiting report. It takes the totals from an open report, and an unfinished lesson still counts when it's finished. The browser keeps only each cleared class's number, size and day.
- Cleared marks don't come back, and aren't reported as lost. Nothing else deletes sound marks, and a later no stops a clearing.
- If the browser refuses any part of a clearing, the page says so, and the marks and the report stay. Saved marks can still be cleared when the storage is full.

### A full storage or a damaged save

These are only tested:

- If a lesson can't be saved, its tab plays on by itself and tries again at each step. Only then does a reload ask. The earlier save is removed, since it would lead back to a pupil or a call that you've passed.
- Marks that can't be saved wait in their tab, and count in its totals. Once there's room, they're saved with the next class that the tab finishes, and closing or reloading it before then loses them. Until they're saved or cleared, each report and the welcome screen has a warning, which "Dismiss" hides on that screen alone.
- A class that can't be saved as met waits too, with no notice. Once there's room, it's saved beside other tabs' as soon as the tab begins, gives up or finishes a class.
- A saved class is dropped if its text is broken, if its marks are impossible, or if it's there a second time. The others are kept, and the welcome screen says once that some marks couldn't be read. No one damaged character moves a class to the other day.
- The lists of met and of cleared classes keep what can be read, with no notice, and damage to them alone costs no marks.
- A kept lesson is dropped, with a notice of its own, if it can't be read or no play could reach it. That includes one that disagrees with its class's marks, and a finished one whose class was never begun. If a waiting report's marks are missing, they're saved again from its answers.

### On a phone

These are only tested, with the fonts that the tests' Chromium has:

- On any screen of at least 320 by 454, or 640 by 280, an introduction shows the name, any "Twin of …", the whole face and the button without scrolling. The face is no smaller than a lineup's. On a short screen, the advice is just "This is your one look."
- At 390 by 760, all of "Meet the class" shows without scrolling, so long as no lesson is kept and no warning shows. "Clear my marks" may be below the fold.
- A register of eight fits that screen too, with one row for each pupil and a word for each kind of mark.

## Limits

- **Earlier lineups can help with later ones,** as the report says. All four faces of a spacing lineup have the pupil's true nose and mouth, and all four of the other kind have the true spacing. A verdict helps too when its lineup comes back. Simulated players who ignored the introductions, but remembered every lineup, got about 80% of calls right, where the chart puts guessing at 25%.
- **On twins day, a verdict can stand in for a name.** A simulated player who ignored names got 75% right in classes of 4, which is half of the shared calls. But someone who keeps track of a pair's first verdict can work out its other three.
- **The welcome screen's children are the class `small-12`,** so whoever gets that class has already seen its faces, without their names.
- **A few calls are a small sample,** as the report says. This is a game, and not a test of anyone's ability.
- **"Link copied" covers "Next pupil" on a screen of 360 by 512,** for up to five seconds, if you begin another class straight after copying a link.
- **A tab that still has an older page can do harm.** One from before twins day may drop a twins class's marks or lesson as damage, though it never counts it as an ordinary one. One from before "Clear my marks" drops the list of cleared classes when it next saves. If one of its saves has failed, its totals can go on showing cleared marks, but it doesn't save them again.
- **Damage to the record of cleared classes can pass for the truth.** A changed digit names another class, which then counts as met and cleared, so its marks won't be saved. And a tab with unsaved marks can miss a clearing, and keep them, if that clearing's entries are damaged before it reads them.
- **Damage before that record can bring a false notice.** If it stops the save from being read, the page can't tell whether a class was lost. So it says that some marks couldn't be read, even if there were none.
- **A storage that's all but full can keep a report, without its marks or the note that its class was met.** The tab warns of the marks as usual. A reload or a new tab then drops that report with "Your saved lesson couldn't be read", as it looks like one whose class was never begun.
- **Two tabs can disagree after answers within a few milliseconds,** as a browser's storage has no lock. The later answer is kept, and the class counts once. But one tab can go back to the welcome screen in mid-lesson, or the two can show different reports, which a reload may then drop as unreadable. Likewise, a class that's finished that close to a clearing can undo it or be lost.
- **A browser that's killed can undo a clearing,** with no notice, as it can lose its last minute of saves.

## The code

| In site/src | What it holds | Its tests |
|-|-|-|
| app.stet | The page's frame and keys, and the claims about what the page may do | app.tests |
| game.stet | The lesson in play, its timing, and keeping up with other tabs | game.tests |
| shelf.stet | The one lesson that the browser keeps, as a bookmark | game.tests |
| met.stet | The classes that have been met | met.tests |
| marking.stet | A class's marks, from their recording to their clearing | marking.tests |
| clearing.stet | The question that "Clear my marks" asks | clearing.tests |
| reconciling.stet | The check of a kept lesson against the marks and the met classes | damaged_saves/lesson.tests |
| rules/ | The game and its claims, with no vars or views. Start at lineup.stet and lesson.stet | Beside each file |
| art/ | The children and the room, in SVG | art/figure.tests |
| screens/ | Each stage of the lesson, and each part of the report | Beside each screen, with how it fits a phone |

Some tests cut across those files:

| Where | What it tests |
|-|-|
| site/src/damaged_saves/ | Damage to the lesson, the marks, the met classes and the record of clearings, with or without room |
| site/src/full_storage/ | The same four, when there's no room to save them |
| site/src/older_saves.tests | What an older page saved |
| site/src/twins_day.tests | Twins day, from the welcome screen to the report |
| test/ | A lineup's pixels, and a browser that refuses to clear or to copy. Only `--scripts` runs these |

The page tests share the helpers in site/src/helpers/, and site/style.css names the kinds of screen that the style sheets are written for.

The page uses Stet's look, icons, data_table, dialog, tabs, toasts and shortcuts. The register turns data_table's cards off, as they'd give a pupil several rows on a phone. The page leaves out tooltips, since nothing needs a hint that isn't already on the screen, and the shortcuts' help sheet, since each face shows its key. The warning of unsaved marks isn't a toast, since it has to go when they're saved, and mustn't cover the next lesson. The chart is drawn by hand, as this copy of Stet has no part for one.
