# Reviews

## 2027-01-08, at 8b0e02c

**No bug was found.** The built page was tried in Chromium, with mouse, key and touch events. No other browser was tried, nor a real phone.

### What was tried

- 110 deals across the five seas, on random codes of 5 to 30 lines, with doubles and lines that don't fit. First fits, wagers, guesses, scores, totals, the ranking's costs and shares of hands all matched a separate model, which deals out all 480,700 hands. Twenty sea trials were from 0.2 below to 2.7 above their exact averages.
- Copying under some twenty odd names (emoji, accents, right to left, markup, invisible characters, 22 and 23 characters), each through a reload. Copying twice, dragging, and Undo and Redo, even in the middle of a move by keyboard.
- Where the list of signals opens when the first fit is the last of thirty: at seven window sizes, after a reload or a change of screen or sea, in a hidden tab, and on a CPU slowed ten times.
- Double clicks and double taps on sixteen controls. Each did what one click does.
- Killing the browser 0.3 to 3 seconds after an edit, on a first visit too, and just after an old save was moved. Nothing was lost.
- A save of 5 MB, with 4,238 rounds and five full codes. It opens in under a second, and no step that was timed took longer.

### For the owner to decide

README.md names each of these gaps. Each was seen, and could hurt a player. The worst is first.

1. **Lines of your own are easy to lose for good.** Write "Big hearts", choose "Replace with…" and "The starter code", and reload. Nothing asked first, Undo is off, and the line is gone. Should it ask when it would drop lines of your own?
2. **With full storage, the warning comes only once.** Dismiss "Your changes couldn't be saved", and later deals and a copying look normal, with no new warning, though they aren't saved. A reload loses whatever wasn't. It takes about 4,200 rounds to get there. Should the warning stay until a save works?
3. **One unreadable round costs all five codes and logs.** With an extra mark in one saved round, the page warns and shows a new game. Just choosing a sea then saves that in its place, and the page can't bring the old one back. A rollback does the same: open the build of 88d8bd1 on a game that has a line of your own, and choose a sea. Should the page ask first, or offer the old game back?
4. **Dealing can move the page.** The ticket says that the list appears "without moving the page or the focus", and README.md makes an exception for dealing. At 360 by 640, "Deal again with the new code" on Play scrolled the page by 517 pixels, and the top third of the new cards, with their ranks, was off the screen. Is that exception wanted?
5. **The sample can award a star.** In The Breakers, take "Mostly high" `.`, "Mostly low" `..`, exactly 4 high cards `...` and "Anything else" `....`. It rates 130 and gets the third star, which takes 130. Its exact average is 128.7.
6. **Two tabs that save at the same instant lose an edit.** With two windows timed to add a line in the same millisecond, one line was lost in ten tries of ten. The windows then agreed. A person could hardly do this by hand.

One gap was milder than README.md says. A tab that was left open on the build of 88d8bd1, while a newer one saved a line of your own, didn't save a new game in its place. It said that it couldn't save, and the game was unharmed.
