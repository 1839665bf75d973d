# Bidding Through Static

This is a partnership card game for people who love bidding systems. You invent a code of dots and dashes that describes your hand, and send it by radio from one boat to another in a storm. Waves flip some of the marks, and your partner, whom the page plays, wagers on your combined cards from whatever arrives. The aim is to design a code that survives the static.

## Start and play

The game is a web page written in Stet, whose pages are experimental, and it has only been tried in Chromium. With Stet and Node 22.15 or later, run this in the project's folder, and open http://127.0.0.1:8080.

    stet run --watch

Your *code* is a list of *lines*. Each line gives a *pattern* of one to four marks to a description of a hand, such as "Long in hearts". The highest line that fits your hand is its *first fit*. There are five seas, each with its own noise, code and log, and the page has three screens.

- On **Play**, you look at your seven cards and send one line. A voyage is ten deals, and you may double three. "How to play" lists the prizes.
- On **Log**, you see every signal as it was sent and received, and which mix-ups have cost the most.
- On **Codebook**, you choose among twenty descriptions or write your own, put them in order, and set their patterns. A sea trial rates each change, and awards up to four stars.

Try this on your first visit, which starts in Harbor Chop.

1. Open Codebook. The sea trial rates the starter code at 87 points a voyage. Its costliest mix-ups are between "Mostly high" and "Mostly low", which are just one flip apart.
2. Press + once beside "Mostly high", and − twice beside "Mostly low". Each now has a length of its own, which static can't change. The rating rises to 116, and you earn a star.
3. Press "Deal again with the new code", open Play, and send the line that's marked "First fit". You see what arrived, what your partner wagered and what you scored.
4. Press "Next deal" to play on, or open Log to see your signal.

## What's proved

`stet prove` proves the claims below for every input. They're about the files in site/src/rules/, apart from those in app.stet, which rest on Stet's experimental model of a page. They take the claims of Stet's own libraries as given, and rely on the first four things under [What's only tested](#whats-only-tested).

- **A message keeps its length.** Each mark flips just when its roll is under the chance in the sea where it's sent. If the rolls are fair, your partner knows that noise exactly (seas.stet, odds.stet, save.stet).
- **Your partner can't peek.** Its wager depends only on its cards, the code, the sea and the marks that arrive. It takes the bet with the best average over the hands that you could hold, and passes just when none would gain. Its guesses are lines of the length that arrived, with its likeliest first, but their percentages are only tested (rounds.stet, partner.stet).
- **Scores are right.** No card is dealt twice. A bet is settled on all fourteen cards, and pays its prize or loses 20. A double doubles that, and no voyage gets a fourth. A voyage scores what its ten wagers won and lost (cards.stet, wagers.stet, station.stet).
- **A hand is played once, by the code that it was dealt under.** You can send any line of that code. The hand keeps its cards and code until you play it, clear the log or deal again, which needs an empty log and a changed code. Every new hand gets the newest code (station.stet, save.stet).
- **A move only applies to what you saw.** A signal needs the cards and code that it was chosen for, and a change to a code, other than a draft, needs the version that it was made to. A move in one sea leaves the others alone (save.stet).
- **The log is exact.** A round has just what was dealt, meant, sent, doubled, received and decided. Only clearing the log changes it, and that keeps the code. The page only clears a log after you say yes, and no move makes a new game, though that doesn't protect an unreadable save (station.stet, app.stet).
- **A new round's cost, and the log's ranking, follow the rules below.** Mix-ups share a row just when they have the same sent pattern, line and first guess. All the rows, listed or not, come to "If understood" less "Points". A sea trial's own list of mix-ups is only tested (rounds.stet, mix_ups.stet).
- **A code stays sound.** It has at most thirty lines, each fits some hand, no two fit the same hands, and every hand has a first fit. Adding, removing or changing a line leaves the others alone, and a new one gets an unused pattern. Moving a line loses none, but where it lands is only tested, as is a line's share of hands (codebook.stet, real_hands.stet).
- **Wording doesn't matter.** While the same hands fit each line, no name or wording changes a wager, a percentage, a cost or what any hand adds to a sea trial. Sorting conditions, and dropping any of 0 to 7, doesn't change which hands fit. That a trial goes through its whole sample is only tested (wording.stet, trials.stet, conditions.stet).
- **A draft is saved just when the newest code allows its name and hands,** and has room for it or still has the line that's being edited. A refusal changes nothing. A new line goes on top, and an edit keeps every line's place and pattern (drafts.stet, refusals.stet).
- **A line is copied just when all three copies are allowed and there's room.** Each fits as many hands as the original, and goes below it with a pattern that no other line has. The other lines stay as they were. The copies' names and order, and that their patterns are the shortest free ones, are only tested (copies.stet, paired_hands.stet).
- **"Replace with…" only drops a line of your own after you say yes,** and only while the sea and both codes are as they were when it asked. That the menu has no other way to change a code, the number that it gives, and when it doesn't ask are only tested (replacements.stet, app.stet).

For any code and log, nothing panics in editing, checking or saving a draft, copying, replacing, dealing, sending, scoring, ranking mix-ups or adding up a sea trial, and the partner always reaches a decision. That leaves out rounding a trial's rating, the page's views and handlers, and running out of memory.

## What's only tested

`stet test` runs the tests, some of them in Chromium. Many compare the game with site/src/rules/model.tests, a slow, plain version of the partner and the sea trial. It calls none of the rules' functions, apart from the one that gives a description's words.

- **The page isn't proved** to hand the rules the sea, cards, code and draft that are on the screen, or to show their answers. Tests read it back with odd codes, reloads, two tabs, double clicks, the keyboard and a phone's width. They also check emblems, where the list of signals opens, and what a deal leaves on the screen.
- **Saving and Undo aren't proved,** since the proofs are about a game in memory. Undo and Redo match a plain list of each sea's versions. Through random moves in two tabs, as the storage fills and empties, each tab shows the saved game or warns that it doesn't, and neither overwrites the other. Tests also check that a readable game isn't replaced by a new or an older one, and that old saves open, including one that an earlier version really wrote.
- **The count of hands isn't proved.** The partner's averages go by a list of shapes, which say how many high and low cards a hand has in each suit. That list is tested beside all 3,144 shapes of partner's hand. For one hand and signal, the sums also match dealing out all 480,700 hands.
- **Names and words aren't proved.** That covers trimming, counting and comparing names, the reason that a refusal gives, and whether a description fits the hands that its words say. The last is tested on every shape of hand, for the twenty and for random ones of your own. Which cards are in each group, and the prizes, are tested by examples.
- The partner's sums and guesses match the model for all thirty signals in every sea, on random hands and codes and on some extreme ones.
- Sea trials' ratings and costs match the model, on random codes and the starter. In every sea, the starter's add up to 143.8, where the exact figure is 143.1. The twenty can earn three stars in every sea, and lines of your own can earn four, by codes that are kept in trials.tests. There may be better ones.
- The rolls come out fair, and the forecasts state the chances that the radio uses. Over 150 signals in each sea, the page flips each mark that often, to within four standard deviations, which would miss a small bias. Its deals don't repeat, and any card may go to either hand.

Killing a browser, and playing beside a tab of an earlier version, have only been tried by hand. The animation has only been looked at. The sound is tested not to break a deal, but nobody has listened to it.

## Rules and limits

This is the only home of the rules. Those in bold must always hold, and the first three of them are from SPEC.md.

### Signals and your partner

- **Your partner chooses its wager from its own cards, your codebook, the known noise and the received marks alone.** It trusts that you sent the first fit, though you may send any line. It weighs all 480,700 hands that you could hold, and takes the wager with the best average, or passes.
- **Static never changes a message's length.** Patterns may differ in length, so that's the one thing that always gets through.

### The log

- **The log keeps both the sent and the received pattern exactly.** A round also keeps the names and meanings that it was played with.
- A round costs what it would have scored had your partner been told which line you sent, less what it did score. That partner is told nothing more: it weighs the hands whose first fit is that line, chooses as usual, and passes if there are none. The outcome, the log and the sea trial all use this cost.
- A round is a mix-up if its cost isn't zero, or your partner's first guess isn't the line that you sent, whether or not a mark flipped. Doubles count, and luck counts against the losses of the same mix-up.
- The ranking lists up to six mix-ups that have a net loss. Those of lines in the newest code come first, and then those marked "since revised", each costliest first. A line counts as revised unless the newest code has one with the same hands and pattern.
- The ranking knows a description by which hands fit it, and takes each name from the newest code, or else from the row's latest round. So two rows can read the same, once the guessed line's conditions have been edited.

### Codes

- **Every line of a code fits some hand, and no two fit exactly the same hands.** A code has up to thirty lines, and the last is always "Anything else", which fits every hand. A draft or an addition that would break these rules is refused with the reason. Lines may overlap, be hidden or share a pattern.
- **No name or wording changes a wager, a percentage, a cost or a rating.** Only which hands fit does.
- A new line goes at the top, with the shortest unused pattern.
- A line shows its share of hands. One that rounds to zero, but isn't, reads "<0.1%".
- A sea trial is an estimate from a fixed sample of 200 partner's hands, so a star can turn on the sample. For the starter and the three-star codes in the tests, it's 1 to 2.1 points above the exact average. Other codes have been from 0.8 below to 3.1 above.

### Changing a code

- **Nothing that you do to a description changes a waiting hand's code or a logged round.** Each hand is played by the code that it was dealt under, which decides the lines that you may send, the first fit, your partner's reading and the cost. The editor, the sea trial, the stars and the next hand go by the newest code.
- While a waiting hand's code differs from the newest, Play and Codebook both say so. If that sea's log is empty, they offer "Deal again with the new code", which deals fresh cards to both boats. Otherwise a hand that's been seen has to be played, unless you clear the log.
- Saving a draft, copying a line and replacing a code are each one revision, or none if nothing changes. Each sea has its own Undo, which lasts until you reload, or another tab changes that sea's code.
- **No line that you wrote is dropped by "Replace with…" unless you agreed to it.** It asks just when the new code lacks a line of your own, and says how many would go. A line stays if the new code has one with exactly its name and conditions, on any pattern. Cancelling changes nothing.
- If another tab changes either code, or the sea, while it's asking, the question goes and nothing is replaced. The editor says so, until you try again or leave Codebook.

### Writing a line

- A description of your own has a name and one to four conditions, and fits the hands that meet them all. A condition gives the least and most of one count: spades, hearts, clubs, diamonds, high, low, black or red cards. No count appears twice, 0 to 7 is dropped, and the meaning is written in that order.
- An edited line keeps its place and pattern, and the same line in other seas is left alone.
- A draft lasts until you save, cancel or reload. It's checked against the newest code of the sea where it was opened, and is saved there, even if another tab has changed that code or moved to another sea.
- An edit is refused if another tab has removed its line, or changed the name or conditions. If that tab only moved the line or changed its pattern, the edit is saved, and keeps those changes.
- A line with a condition on exactly one suit has its name's first character and that suit's symbol as its emblem. Any other has its name's first two letters, or one wide character such as an emoji.

### Names

- A name, whether it's written or a copy's, has 1 to 24 characters, counted as they're seen, so an emoji or an accented letter is one. It can't belong to one of the twenty, or to another line of the code. It's trimmed, and otherwise kept as it was typed.
- Names are compared ignoring case, the characters that Unicode calls default ignorable, and spaces at the ends. Any run of spaces, of any kind, counts as one, and a name with nothing left is refused as empty. Letters that merely look alike, such as a Latin and a Cyrillic "a", differ.

### Copying for the other suits

- A line of your own with a condition on exactly one suit offers "Copy for other suits". That adds a copy for each other suit just below it, in the order spades, hearts, clubs, diamonds. Each in turn gets the pattern that a new line would, and is then an ordinary line. The focus goes to the first copy.
- **A copy fits as many hands as its original.** It has the same conditions, on its own suit. For a suit of the other color, black and red trade places too.
- **Copying leaves every existing line's name, conditions and pattern as they were, and in the same order. One Undo takes back the whole copying.**
- In the name, the original suit's symbol is swapped, and so is its word, singular or plural, in lower case, capitalized or all in capitals. The form is kept, so "One Heart ♥" gives "One Spade ♠". A plural counts anywhere, as in "BigHearts", and a singular only where no letter touches it. Other spellings, such as "♡", "H" or "hEaRtS", aren't swapped. A name with nothing to swap, such as "Hearty" or "Big ♡", gains a space and the suit's symbol.
- Nothing is added if the code lacks room for all three, a name would be too long or is taken, or a copy would fit exactly the same hands as another line. The page names each copy that's at fault, and says why, until the way is clear or you leave Codebook.

### What's on the screen

- Whenever the list of signals appears, it's scrolled to show the first fit. That moves neither the page nor the focus.
- After a deal on Play, all seven cards are on the screen, and the first fit has the focus and shows in its list. On a phone the list is shortened to fit below the cards. Where the window still can't show both, the cards come first.
- In a light high-contrast theme, the marks and the handles for dragging are faint.

### Saving

- The game is kept in your browser from the first hand on. Each move and revision is saved at once, and outlasts a crash of the browser.
- All the codes and logs are in one save, so logs that fill the storage stop codes from being saved too. A round takes about 900 bytes, or about 1,600 if its line and guesses are long ones of your own, so there's room for a few thousand.
- Tabs share one game, and the choice of sea. A tab that's behind drops a signal if another has played or replaced the hand, an edit other than a draft if another has changed the code, and "Deal again" in either case. It then catches up. If two tabs save within a few milliseconds, one change may be lost.
- **The page never shows an unsaved change without a warning that it isn't saved.** Play goes on, and every screen has the warning in a strip at the top of the window, which the page scrolls clear of. It can't be dismissed, and goes when a save works. It says that clearing a log makes room, even when room isn't the trouble, as when the browser blocks storage.
- Once there's room, the next move is saved, along with all that the tab was holding. If another tab saves first, this one takes that game, and says that its own unsaved changes were lost, until you press "OK". It then saves as usual.
- A save is checked as it's read, for the sizes of hands and patterns, each message's length, the rules of a code, and that each sea's part is filed under that sea. One bad round makes the whole game unreadable. The page then says so and shows a new game, which the next move saves. The old text is copied to a key that ends in ".unread", but the page has no way to bring it back.
- An unreadable save is left alone if there's no room for that copy, or if a tab finds it while holding unsaved changes. The page then warns that it isn't saving, and in the second case the tab needs a reload.

### Earlier versions

- **Every game that an earlier version could open still opens, with the same names, codes and logs.** A line whose name would now be refused can be sent, but an edit of it has to give it a name that's allowed.
- A round that an early version saved keeps its cost, which counts only what the flips took. "If understood" goes by that cost, and the log says when it has such rounds. That version's waiting hand counts as dealt under the saved code.
- The first versions kept the game where a crash could take its last minute. Such a game is moved as the page opens, and they then no longer find it. If there's no room to copy it, it's played where it is, and if another tab then moves it, this one follows. A tab that's still on a version from before the move turns into a new game, and what's done there is lost.
- Any other tab that's left open on an earlier version plays by its rules. If a newer version saves something that it doesn't know, such as a line of your own, it says that it can't save, and the game is unharmed.
- An earlier version that's opened afresh, as after a rollback, does save. Waiting hands may then take the newest code, and every round may be labeled as an earlier version's, though no cost changes. If it can't read the game, as with a line of your own, it says so, and a move saves a new game in its place.

## Finding your way in the code

The rules are in site/src/rules/, which has no vars or views. In site/src/, game.stet has the moves of play, revisions.stet has changes to a code and Undo, and saving.stet and game_slot.stet keep the game in the browser. Most other files there are views, starting from app.stet. A file of tests is named for its module or its subject, and shared helpers are in pages.tests and rules/helpers.tests.

The page uses the starter's look, extra/data_table, extra/sortable, extra/undo, icons, and the dialog, tabs, menus and range_slider widgets. It leaves out four of Stet's parts.

- It has no combobox, since the unused descriptions are few enough to show at once, and a new player wouldn't know what to type.
- It has no toasts, since the editor has its own Undo button, results stay on the table, and a warning about saving has to stay and cover no control.
- It has no tooltips, since meanings are written out so that they show on a phone.
- It has no shortcuts, since the focus moves to the first fit and then to "Next deal", so Enter plays through a voyage.
