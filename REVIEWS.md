# Reviews

## 2027-01-08, at 8b0e02c

**No bug was found.** The built page was tried in Chromium, with mouse, key and touch events. No other browser was tried, nor a real phone.

### What was tried

- 110 deals across the five seas, on random codes of 5 to 30 lines, with doubles and lines that don't fit. First fits, wagers, guesses, scores, totals, the ranking's costs and shares of hands all matched a separate model, which deals out all 480,700 hands. Twenty sea trials were from 0.2 below to 2.7 above their exact averages.
- Copying under some twenty odd names (emoji, accents, right to left, markup, invisible characters, 22 and 23 characters), each through a reload. Copying twice, dragging, and Undo and Redo, even in the middle of a move by keyboard.
- Where the list of signals opens when the first fit is the last of thirty: at seven window sizes, after a reload or a change of screen or sea, in a hidden tab, and on a CPU slowed ten times.
- Double clicks and double taps on sixteen controls. Each did what one click does.
- Killing the browser 0.3 to 3 seconds after an edit, on a first visit too, and just after an old save was moved. Nothing was lost.
- A save of 5 MB, with 4,238 rounds and five full codes. It opens in under a second, and no step that was timed took longer.

### For the owner to decide

README.md names each of these gaps. Each was seen, and could hurt a player. The worst is first.

1. **Lines of your own are easy to lose for good.** Write "Big hearts", choose "Replace with…" and "The starter code", and reload. Nothing asked first, Undo is off, and the line is gone. Should it ask when it would drop lines of your own?
2. **With full storage, the warning comes only once.** Dismiss "Your changes couldn't be saved", and later deals and a copying look normal, with no new warning, though they aren't saved. A reload loses whatever wasn't. It takes about 4,200 rounds to get there. Should the warning stay until a save works?
3. **One unreadable round costs all five codes and logs.** With an extra mark in one saved round, the page warns and shows a new game. Just choosing a sea then saves that in its place, and the page can't bring the old one back. A rollback does the same: open the build of 88d8bd1 on a game that has a line of your own, and choose a sea. Should the page ask first, or offer the old game back?
4. **Dealing can move the page.** The ticket says that the list appears "without moving the page or the focus", and README.md makes an exception for dealing. At 360 by 640, "Deal again with the new code" on Play scrolled the page by 517 pixels, and the top third of the new cards, with their ranks, was off the screen. Is that exception wanted?
5. **The sample can award a star.** In The Breakers, take "Mostly high" `.`, "Mostly low" `..`, exactly 4 high cards `...` and "Anything else" `....`. It rates 130 and gets the third star, which takes 130. Its exact average is 128.7.
6. **Two tabs that save at the same instant lose an edit.** With two windows timed to add a line in the same millisecond, one line was lost in ten tries of ten. The windows then agreed. A person could hardly do this by hand.

One gap was milder than README.md says. A tab that was left open on the build of 88d8bd1, while a newer one saved a line of your own, didn't save a new game in its place. It said that it couldn't save, and the game was unharmed.

## 2027-01-08, at c619ec0

**One bug was found. It loses work, but takes full storage and a second tab.** This review looked where the one above didn't. The built page was again tried only in Chromium.

### The bug: after a failed save and another tab's move, a tab can't save even when there's room

**Input.** Start from a save that nearly fills the storage. Mine had about 6,070 rounds in Harbor Chop, made by repeating 64 that were really played.

1. In tab A, play until it says "Your changes couldn't be saved on this device", and dismiss that.
2. Open tab B, choose Fog Bank, and leave the page.
3. In A, clear Harbor Chop's log. Write "Five spades", with 5 to 7 spades, and play a deal.
4. Reload A, and choose Harbor Chop.

**The right answer.** The log has one round, and the code has "Five spades". README.md says that "Clearing a log makes room", and that a tab that's behind catches up. Without step 2, that's just what happens.

**What it did.** Step 3 looked normal, with no warning, but none of it was saved. After the reload, "Five spades" and the new round were gone, and the 6,071 cleared rounds were back.

It's the same if B is the one that clears the log, and then plays two deals. The storage is then almost empty, but A still shows the old log, and saves nothing until it's reloaded. If the warning wasn't dismissed, it stays up. A never overwrote B's work. This goes beyond gap 2 above, where the storage is still full.

### What else was tried, and worked

- The log's table of 64 rounds, sorted both ways by each of its six sortable columns, on every page. The marks, points and costs matched the save.
- All 900 entries of the drift chart in each sea, against the forecast's chances.
- 250 random steps in the form: adding and removing conditions, choosing counts, and moving sliders by key and by mouse. Names typed through an input method, or with a NUL, half an emoji or 5,000 accents.
- 1,433 random clicks, keys and reloads in two windows, with no error. After each, the patterns on both screens matched the save, and no logged round had changed, except by clearing.
- Enter held down on seven controls, quick runs of clicks, and 120 quick taps on marks, half of them on a slowed CPU. A signal that lands while a dialog is open.
- Going Back to a cached page, waking a frozen tab, and another tab's change of sea during a drag or the question about clearing.
- Killing the browser twice running, and reopening three tabs at once. A clock that's 400 days off, either way. With storage blocked, the page warns, and plays on.
- Six small or short windows, down to 320 by 256. Scrolling and dragging by touch, and the list of signals with reduced motion.

### For the owner to decide

These are besides the six above. Each was seen, and the worst is first.

1. **A tab from before the save was moved loses its work, with no warning.** Play a deal on the build of 90917e0, leave it open, and open today's build in another tab. The old tab turns into a new game. Add "Balanced" there, and it looks saved, but today's build never shows it. The first game is safe. README.md names the move, but not this loss. It only matters if so old a build is still in use.
2. **The ranking can have two rows that read the same.** Play the ticket's case 5, change "Big hearts" to 4 to 7 high cards, and have the same mix-up again. There are then two rows of "“Big spades” read as “Big hearts”", each with a dash, "1 time" and "60 lost". Neither says "since revised", which goes only by the line that was sent. That follows README.md, but should a revised guess be marked too?
3. **In a light high-contrast theme, the marks are faint.** With forced colors, dots and dashes stay pale yellow on white, and the handles for dragging all but vanish. Should they take the theme's colors?
