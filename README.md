# Roll Call on the Ceiling

You're the substitute teacher. You get one look at each pupil, and then the levitation lesson goes wrong. Can you still find them upside down, among visiting look-alikes?

1. **Meet** a class of 4, 6 or 8 generated pupils. Take your time, but you can't go back.
2. **Call the roll.** Pick each pupil out of four faces, by the pointer or the keys 1 to 4. The spell keeps cutting out, so half of the lineups are on the ceiling and half are on the floor.
3. **Read the report.** It compares upright with upside down, for visitors with a different nose or mouth and for those with different spacing. Your worst mistakes turn slowly the right way up, and any other miss opens from the register, which has one row for each pupil, even on a phone.

The browser keeps the marks of each finished class, and the report can chart all of its day's together, until you clear them. "Challenge a friend" copies a link to the same class. The browser also remembers each class that you've begun, finished or not, and a link to one of those gives you a new class.

It's written in Stet, whose pages are experimental, and has been tried only in Chromium. It needs Node 22.15 or later to build.

    stet run --watch    # serves it, and prints its address
    stet test --scripts # the scripts and some of the tests need Chromium
    stet prove
    stet release        # writes the site to site/dist

## Twins day

On an ordinary day, knowing a face is enough. On twins day, you need its name too. A link to such a class reads `?class=twins-small-417`, which is another class than `small-417`.

- **Twins look the same,** except in nose, mouth or both (a features pair), or in spacing (a spacing pair). A class of 4 has one pair of each kind, a class of 6 adds two pupils without twins, and a class of 8 has two pairs of each kind. Only twins share a haircut or a color of clothes.
- **They're introduced one straight after the other,** either first, and each nameplate names the other.
- **A pair shares the lineup of its own kind:** both twins and two visitors, the same four whichever twin is called, either way up. No other lineup holds a classmate. One twin is first called to it upside down, and the other upright. Which twin that is has nothing to do with their names, or with who was introduced first.
- **The register is read four times, each in a fresh order,** which by chance may be one that it had before. As on an ordinary day, the first call is on the ceiling, and nobody is called twice running. A reading doesn't begin with the twin of whoever was just called either, or you'd know which of the two it must be.
- **Picking the twin is a miss,** and until the report it looks like any other. The report then counts the mix-ups, out of the calls that showed both twins, and names the twin wherever one is turned over.
- **Each day has its own totals,** and the two share the one kept lesson.

## What the browser keeps

- **One lesson at most,** saved at every step. The welcome screen says how far it had got, and "Carry on" goes to the pupil who was being introduced, the levitation or the first unanswered call.
- **Giving up asks first,** whether by "Staff room" or by beginning another class. A class that's given up stays met.
- **Tabs share the lesson.** One that's behind catches up, and takes no answer in doing so. If its lesson has been given up, it returns to the welcome screen.
- **The marks are saved with the last answer.** The welcome screen then offers "See your report", until you leave that report by "Staff room" or begin another class, neither of which asks, or clear your marks. "Staff room" during the last verdict doesn't ask either, and the report waits. A report that's open stays open, whatever other tabs do.
- **Marks that can't be saved wait in their tab,** and count in its totals. Once there's room, they're saved with the next class that the tab finishes, beside all that other tabs have saved. Closing or reloading the tab before then loses them.
- **A warning shows while a tab has marks that couldn't be saved,** on each report and on the welcome screen. "Dismiss" hides it on that screen alone. It goes once the marks are saved or cleared.
- **A class that can't be saved as met waits in its tab too,** with no notice. Once there's room, it's saved as soon as the tab begins, gives up or finishes a class, beside all that other tabs have met.
- **A reload asks only if the lesson couldn't be saved.** The tab then plays on by itself, and tries again at each step. Its earlier save is removed, since that would lead back to a pupil or a call that you've passed.

## Clearing your marks

- **"Clear my marks" is on the welcome screen whenever a finished class is saved.** It asks first, and counts both days together. "Keep them" has the focus, and dismissing the question keeps them too.
- **A yes deletes every saved class, and a report that's waiting.** They don't come back, and aren't reported as lost. Each day's totals return once two more of its classes are finished.
- **A yes covers only the classes that the question counted.** If another tab finishes one while it's open, it's asked again with the new count.
- **A cleared class stays met,** so a link to it still gives you a new one. The browser keeps its number, size and day, and none of its marks.
- **An unfinished lesson is left as it is,** and counts when it's finished. A report that's open in another tab stays open, without its totals.
- **Marks that a tab couldn't save go too.** The question counts its own tab's, but can't know of another's.
- **If the browser won't make the change, the page says so, and the marks stay.** So does a waiting report. Saved marks can still be cleared when the storage is full.

## On a phone

On any screen of at least 320 by 454, or 640 by 280, an introduction shows the name, any "Twin of …", the whole face and the button together, without scrolling. The face is no smaller than in that screen's lineups. On a short screen, the advice is just "This is your one look."

On a screen of 390 by 760, all of "Meet the class" shows without scrolling, on either day, so long as no lesson is kept and no warning shows. The classroom shrinks to make room, and "Clear my marks" may be below the fold.

## Limits

- **Earlier lineups can help with later ones,** as the report's small print says. All four faces of a spacing lineup have the pupil's true nose and mouth, and all four of the other kind have the true spacing. A simulated player who ignored the introductions, but remembered every lineup, got 5872 of 7200 calls right (82%), where the chart puts guessing at 25%. A script that ignored them on the page itself got 256 of 320 (80%), on ordinary days. A verdict helps too when its lineup comes back.
- **On twins day, a verdict can stand in for a name.** A simulated player who ignored names, and picked any face that it had met, got 3621 of 4800 calls right in classes of 4 (75%), which is half of the shared calls. But each twin is called to their lineup once each way up, so someone who keeps careful track of a pair's first verdict can work out its other three.
- **A tab that still has the page from before twins day** takes a twins class for damage, and may drop its marks or its lesson. It never counts it as an ordinary one.
- **A tab that still has the page from before "Clear my marks"** drops the list of cleared classes when it next saves its marks. Saved marks don't come back by that. But if one of its saves has failed, its totals can go on showing cleared marks: both those that it couldn't save, and those that were saved and then cleared. It doesn't save them again.
- **The record of cleared classes shares a save with the marks, and comes after them.** If damage before it stops the save from being read, the page can't tell whether a class was lost. So it says that some marks couldn't be read, even if there were none.
- **Damage to that record can pass for the truth.** A changed digit names another class, which then counts as met and cleared, so its marks won't be saved. And a tab with unsaved marks can miss a clearing, and keep them, if that clearing's entries are damaged before it reads them.
- **A storage that's all but full can keep a report, without its marks or the note that its class was met.** The tab warns of the marks as usual. A reload or a new tab then drops that report with "Your saved lesson couldn't be read", as it looks like one whose class was never begun.
- **The welcome screen's children are the class `small-12`,** so whoever gets that class has already seen its faces, without their names.
- **Two tabs can disagree after answers within a few milliseconds,** as a browser's storage has no lock. The later answer is kept, and the class counts once. In mid-lesson, one tab can go back to the welcome screen, though the lesson is still kept. At the last call, the two can show different reports, and a reload then sometimes drops the report with "Your saved lesson couldn't be read". It took a script to press so fast, 0 to 2 ms apart. Likewise, a class that's finished within a few milliseconds of a clearing can undo it or be lost.
- **A browser that's killed can undo a clearing,** as it can lose its last minute of saves. When Chromium was killed 2 or 20 seconds after "Your marks have been cleared.", all the marks were back, with no notice.
- **"Link copied" covers "Next pupil" on a screen of 360 by 512,** for up to five seconds, if you begin another class straight after copying a link.
- **A few calls are a small sample,** as the report says. This is a game, and not a test of anyone's ability.

## The rules that it keeps

### Proved

These are proved of the game's data, for every class. They share three gaps:

- **The screen.** No proof says what's drawn or written there, or when the page moves on.
- **The browser's storage.** No proof says that a lesson or a class's marks get saved, stay saved or are read back, or that other tabs keep up.
- **Crashes.** The proofs say nothing of a step that stops with an error.

Faces and lineups:

- **A pupil's measurements never change.** Every call is for the same child that the class began with under that name. No two classmates share a name.
- **Every lineup has its pupil exactly once,** among four children who all differ.
- **A visitor differs in features or in spacing, and never both.** All three differ in the way that the report counts their lineup under. Of the features, only the nose and the mouth ever differ.
- **Hair and clothes are shared within a lineup,** and so are skin, freckles and the shape of the head.
- **No face in a lineup is the odd one out.** One change is to the nose or to where the eyes are, and another is to the mouth. The four faces have neither, one, the other and both. Every move of the eyes or the mouth is the same number of steps.
- Two different spacings never put the eyes and the mouth in the same places.
- A pupil has the same visitors on the ceiling as on the floor, for each kind of lineup.

Twins:

- **A pair's lineup has the same four children, whichever twin is called.** Each twin is there once, and only the one who's called is the right answer. No other lineup has a classmate in it. Earlier calls can still give a twin away: see Limits.
- Each of a report's four bars has equally many calls that showed both twins: two in a class of 4 or 6, four in a class of 8, and none on an ordinary day.
- Twins differ in features or in spacing, as a visitor would, and there are as many pairs of one kind as of the other. Only twins share a haircut or a color of clothes.

The lesson:

- Each pupil is introduced once, with twins one after the other.
- Each pupil is called exactly once in each of the four conditions: both kinds of lineup, both ways up.
- A lesson can't change an answer, skip a call, go back or get stuck. A verdict is for the call that was just answered.
- **A lesson that's carried on from its save has the same pupils, calls, places and answers.** It's at the same point, or one step on if a verdict was showing.
- A tab that's behind can catch up with the same lesson further on, and that repeats no introduction and changes no answer.
- The page carries on only from a save that it has just read. Before it saves a lesson, it checks that this won't turn the kept one back, or replace another that's unfinished.
- A new lesson begins only after the check that you haven't met its class, and adding to the list of classes that you've met, or joining a tab's unsaved ones to it, forgets none. That the check really turns a met class away is only tested.
- The code in a friend's link reads back as the same class: its number, size and day.

The report:

- Each bar counts just the calls and the right answers of its own condition, out of the number of pupils. A percentage is the nearest whole one.
- A day's totals add up every saved class of that day, and no other. That a report asks for its own day's is only tested.
- A miss is a mix-up exactly when a classmate was picked, and it's given that child's name. The report counts just those, each way up, out of the calls that showed both twins.
- The report's conclusion is the one that the marks bear out, for one class or for the totals. It never blames a kind of lineup that went better upside down, or says that all is well when one went worse.
- The worst mistakes are wrong answers that were given on the ceiling. There are three, or as many as were made if that's fewer, and none is shown twice.
- They're in order, and any that's left out is milder. Two differences are worse than one. Ties go to lineups that you got right on the floor, and then to earlier calls.
- The differences that are listed for a mistake are all real, and are all there are.

Keeping and clearing marks:

- Adding a class to the marks loses no other, and does nothing if it's already there or is listed as cleared. The step that records a class only runs for a finished lesson.
- **A tab's marks are all those that it last read, and those that it couldn't save, which repeat none.** That it reads afresh before it saves them is only tested. An unsaved class stops waiting only when it's found among the saved or cleared classes, or the tab takes what it reads for a clearing.
- **Of two tabs that have read the same marks, one loses no class by reading what the other saves, and has none left once it reads the other's clearing of a class or more.** Tabs that are further apart, and damaged saves, are only tested.
- The step that drops repeats from the saved marks keeps one of each class that it's given, and makes none up.
- **The steps that clear the marks, and that give up a lesson, only run after a yes.** It's only tested that nothing else deletes marks or a lesson, that the question has the right words and count, and that a later no stops it.
- The list of classes to clear has just those with marks, and that of a waiting report unless it's been cleared already.
- What clearing tries to save has no marks of either day, and no warning of lost ones. It lists as cleared just those classes, and the ones that were cleared before. That cleared marks never come back is only tested.

### Only tested

- **All that's drawn.** For one class of eight, every SVG element of each pupil's introduction is compared with all four faces at each of their calls, and with the report. For generated children, another nose, mouth or spacing shows in the SVG, and changes nothing else in it. Both compare markup. In Chromium, the four heads, fringes and robes of a lineup are laid out alike.
- **The screen shows each child of a lineup as they were drawn.** test/lineup_pixels.mjs compares every pixel of each child with a copy that no style sheet can reach, for twelve calls of two classes, and four of those on a phone either way round. It looks once the lineup has come in, with the pointer away. A plain `stet test` doesn't run that script, but checks that no rule in the site's own style sheets reaches a part of a drawing, or picks out one of the four.
- **A lineup can't be solved without remembering.** That no face is the odd one out is proved. What's tested is that each of the four is as likely to be the pupil, and that the pupil is as likely to be in any place. That's of one lineup alone: see the first limit.
- **Where the children stood at earlier calls is no help.** They're shuffled afresh for each call, and each of the 24 orders is as likely as any other. So when a lineup comes back, its pupil keeps their place about one time in four.
- **Nothing but the name says which twin is first called to their lineup:** not the way up, nor who was introduced first. In later readings, either twin is as likely at any turn, whoever was called in earlier ones.
- On twins day, each reading calls everyone, one of each pair is first called upside down, and twins differ by one change, the other or both equally often. A twin who's picked gets the same verdict as a visitor.
- No one damaged character moves a saved class to the other day, and what the page saved before twins day carries on and adds up.
- A register of eight fits a screen of 390 by 760, with a word for each kind of mark.
- A link that has been sent, of either day, keeps its pupils, its visitors, its places and its order of calls. Everyone who opens it sees the same places, whatever they answer.
- Half of each kind of lineup is met upside down first, so practice favors neither way up.
- What the report makes of the proved figures: its headline, the chart, the conclusion's sentence, the register, the turn, and the words and red pen for each difference.
- The page moves on by itself after an answer, saves a finished class with its last answer, follows a link, and asks before a reload that would lose the lesson.
- **An interrupted lesson shows what an unbroken one does,** down to the report. That's tried at every step of three classes, one of them with twins, with a reload, a new tab, a second tab, and a tab that missed the step.
- What the welcome screen offers, its notices, and play while the storage is full.
- **Saves pick up again once there's room, and unsaved marks are warned of.** Three tabs take drawn steps, with room or without. What's saved, what's met, and each tab's totals and warning are compared with a plain list.
- Damage to the record of cleared classes brings no notice and costs no marks, and a class that's lost is told. That's tried at every character of a save.
- **Cleared marks don't come back, and aren't reported as lost.** That's tried after a reload, with a report that's waiting, open or still at its last verdict, and from a tab that was frozen or couldn't save.
- Clearing is all or nothing. test/refused_clearing.mjs has Chromium refuse to write, to remove, or both, and also fills its storage.
- "Meet the class" is on a phone's first screen, with the fonts that the tests' Chromium has. There are about 45 pixels to spare on twins day with a link.
- An introduction fits the screen, with a face that's no smaller than a lineup's. That's measured at 184 sizes, with those same fonts.
- The labels for a screen reader are enough to get every call right. No real screen reader has been tried.
- A class stays met after you leave it, reload or open another tab. That needs the browser's storage, and without it a link can be replayed.
- A double click or a held key doesn't use up a look or a call. The report ignores the pointer for its first half second, so a late press on the last lineup doesn't land on it.

### Checked as saves are read

Saved marks are checked as they're read. A class is dropped if its text is broken, if a tally isn't out of its number of pupils or has more right answers than calls, or if it's there a second time. The others are kept, and the welcome screen says once that some marks couldn't be read. The list of classes that you've met keeps what can be read too, with no notice. So does the record of cleared classes, and damage to that alone costs no marks.

A kept lesson is dropped, with a notice of its own, if it can't be read or no play could reach it. That includes one that disagrees with its class's saved marks, and a finished one whose class was never begun. If a kept report's marks are missing, they're saved again from its answers.

## The code

| In site/src | |
|-|-|
| rules/ | The game and its claims, with no vars or views. Start at lineup.stet and lesson.stet |
| art/ | The children and the room, in SVG |
| screens/ | A file for each stage of the lesson, and for each part of the report |
| game.stet | The lesson in play, its timing, and the saving of marks and met classes |
| shelf.stet | The one lesson that the browser keeps, as a bookmark |
| clearing.tests | Clears the marks on the page, and checks a phone's first screen |
| saving.tests | Plays in several tabs while the storage fills up and has room again |
| twins_day.tests | Plays twins day on the page |
| teacher.tests | The player that the page tests use |
| tracing.tests | Compares whole drawings on the page |

It uses Stet's look, icons, data_table, dialog, tabs, toasts and shortcuts. The register turns data_table's cards off, as they'd give a pupil several rows on a phone. It leaves out tooltips, since nothing needs a hint that isn't already on the screen, and the shortcuts' help sheet, since each face shows its key. The warning of unsaved marks isn't a toast, since it has to go when they're saved, and mustn't cover the next lesson. The chart is drawn by hand, as this copy of Stet has no part for one.
