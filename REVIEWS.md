# Reviews

## 2027-01-08, of 4b26609

### Bugs, worst first

**1. After one failed save, a tab can stop saving marks for good, and lose later classes with no warning.**

1. In a fresh browser, open tab A and fill the site's `localStorage` with a key of your own. Finish `small-1`. The page says "Your changes couldn't be saved on this device." Press "Dismiss", and then "Staff room".
2. Remove the filler, so that there's plenty of room. In tab B, finish `small-2`, press "Staff room", and close the tab.
3. In tab A, finish two more classes, press "Staff room", and reload.

Right: both of step 3's classes are saved, so "Clear my marks" counts at least 3 classes. README.md says that the marks are saved with the last answer, and the storage had room. If step 2 only frees the storage, tab A does save its next class, and the one that had failed.

Seen: neither class was saved, and no notice showed at any time in step 3. Tab A's reports offered "All 2 classes" and "All 3 classes", which left out `small-2`. The reload didn't ask. Afterwards there was no warning, and the question was "Clear the marks of 1 class?". If the first notice isn't dismissed it stays up, and the classes are lost all the same.

**2. Cleared marks can be reported as damaged.** This takes a damaged save, and loses nothing.

Finish `small-2`, and clear the marks. `localStorage.career` is now `{"classes":[],"has_untold_loss":false,"cleared":[{"number":2,"size":"small"}]}`. Change `small` to `smxll` there, and reload. Cutting off the last five characters of such a save does the same.

Right: no notice. The ticket says that the page never reports cleared marks as lost or damaged. The list of marks is whole and empty, and the damage is to the number or size of a cleared class. Such damage to the list of classes that you've met gets no notice.

Seen: "Some saved marks couldn't be read.", though the only marks that this browser ever had were the cleared ones.

### For the owner to decide

- **Cleared marks come back if the browser is killed soon afterwards.** README.md gives this limit, but the ticket says "never". I finished two classes, waited 70 seconds, cleared them, and saw "Your marks have been cleared." I killed Chromium 2 seconds later, and in another run 20 seconds later. Both times, both classes were back, with no notice.
- **A dismissed "couldn't be saved" notice doesn't return while saves go on failing.** With the storage still full, the next class's report offered "All 2 classes" with no warning. A reload didn't ask, and lost both.
- **A tab with the page from before "Clear my marks" goes on showing cleared marks, if one of its saves has failed.** README.md says that it may show the ones that it couldn't save. It also showed the two that had been saved and then cleared, in "All 4 classes". They weren't saved again.
- **Earlier lineups give away later ones,** as README.md says. A script that ignored the introductions got 256 of 320 calls right (80%) on ordinary days, where the chart puts guessing at 25%.

### What else I tried

All of this was on the built site in Chromium, mostly with its timers sped up, and found nothing more. Both bugs were also seen at normal speed.

- The proved rules, from the SVG, in 48 classes of every size and both days (1,152 calls, answered at random): the pupil once and as introduced, features or spacing alone, shared hair and clothes, each condition once, the bars, the mix-ups and the totals.
- 953 random steps across three tabs, with 45 finished classes and 22 clearings. No marks came back, went without a yes or went uncounted.
- Going Back to a report after another tab had cleared its marks, a double click on a question that's asked again, and keys behind a dialog or with Ctrl or Alt.
- Storage that's full or denied, odd links, and 18,000 saved classes, which opened in under a second.
- "Meet the class" at 390 by 760, and lineups on a small phone and a sideways one.

I didn't try two tabs saving within the same few milliseconds, or any other browser.

## 2027-01-08, second review, of d212fdb

The code hasn't changed since the review above, so its findings stand. I looked where it didn't.

### Bugs, worst first

**1. On a short phone screen, pupils are introduced with their names out of sight.**

On a touch screen of 360 by 512, which is about what a phone of 360 by 640 has left between its bars, open `?class=twins-small-417`. Swipe down to "Meet the class", tap it, and then tap "Next pupil" three times.

Right: each introduction shows the face with its name. SPEC.md has you match names to faces after one look, and you can't go back.

Seen: all four introductions were scrolled to the foot of the page, with the name and "Twin of …" wholly above the screen. The face, "This is your one look" and "Next pupil" all showed, and the advice doesn't give the name. Swiping up shows the name but hides the button, so every pupil takes a swipe each way. `small-417` does the same. About half of the name is cut off at 375 by 553, and at 640 by 280 the top of the eyes goes too. Nothing was cut off at 390 by 664, 390 by 760 or 844 by 340.

**2. After one failed save, a tab can stop remembering which classes you've met, so a friend's link can be replayed.** It takes the same conditions as the first review's bug 1, but concerns the met classes and not the marks, and never shows a notice.

1. In a fresh browser, open `?class=small-417` in tab A, and fill the site's `localStorage` with a key of your own. Choose "6 pupils", and press "Meet the class", "Staff room" and "Leave".
2. Remove the filler, so that there's plenty of room. In tab B, begin `small-2`, and leave it likewise.
3. In tab A, press "Meet the class", which introduces Gus of `small-417`. Press "Staff room" and "Leave", and open `?class=small-417` again.

Right: "You've met that class. Here's a new one." README.md says that a class that's given up stays met, and the storage had room for the whole of that class. If step 2 only frees the storage, the page does say so.

Seen: "A friend has sent you this class.", and "Meet the class" introduced Gus a second time. The saved list of met classes had `small-2` alone.

### For the owner to decide

- **Two answers within a few milliseconds do more than README.md's limit says,** which is that the later one is kept. I had a script give different answers in two tabs, 0 to 2 ms apart. In mid-lesson, one tab went back to the welcome screen, 12 times of 12, though the lesson was still kept. At the last call, one tab's report said 16 of 16 and the other's 15, 12 times of 12. In 3 of those, a reload then dropped the report with "Your saved lesson couldn't be read". The class always counted once. I don't think that a person could press so fast.

### What else I tried

All of this was on the released site in Chromium, at normal speed, and found nothing more.

- All 441 misses in 24 reports, of every size and both days, opened from the register. The words, the red pen's lines and the twin's name agreed with the faces as drawn, and the worst mistakes were those with the most differences.
- Sorting the register each way, and restarting or interrupting the slow turn.
- Double clicks and double taps on "Stay", where the second press is over a face, and on "Meet the class", where it's over "Give it up". The only one that got through was a tap about 550 ms after the first. Double clicks on "Next pupil" with the processor slowed 20 times used up no look.
- Lineups and reports at 20 screen sizes, from 320 by 256 to 3440 by 900, and dark mode and forced colors.
- The number pad, digits that need Shift, and a held space bar.
- Going Back to a pupil who'd been passed, the site's storage being wiped or filled in mid-lesson, and another tab finishing or replacing the lesson while "Leave this class?" was open.

The phones were Chromium's emulation. I didn't try a real one, a screen reader or any other browser.
