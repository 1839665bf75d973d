# Bidding Through Static

A partnership card game for two boats in a storm. You invent the dots and dashes that describe your hand, waves flip some of them, and your partner wagers on your combined cards from whatever arrives.

It's written in Stet, whose pages are experimental, and has only been tried in Chromium.

    stet run --watch    # serves the page, and needs Node 22.15 or later
    stet prove          # proves the claims
    stet test           # runs the tests, some of them in Chromium

## How to use it

- **Play.** Look at your seven cards, and send one line of your codebook. A voyage is ten deals, and you may double three. "How to play" lists the prizes.
- **Log.** See every signal as it was sent and received, and which mix-ups have cost the most.
- **Codebook.** Choose among twenty descriptions, or write your own and copy them for the other suits. Put them in order, and give each a pattern of one to four marks. A sea trial rates each change and awards up to four stars. Changes start with the next deal.

There are five seas, each with its own noise, codebook and log. All of it is kept in your browser.

## Its rules

The brief sets three:

1. Your partner chooses its wager from its own cards, your codebook, the known noise and the received marks alone.
2. Static never changes a message's length.
3. The log keeps both the sent and the received pattern exactly.

Six more must hold of descriptions:

4. Every line of a code fits some hand, and no two fit exactly the same hands.
5. No name or wording changes a wager, a percentage, a cost or a rating. Only which hands fit does.
6. Nothing that you do to a description changes a waiting hand's code or a logged round.
7. A copy for another suit fits as many hands as its original.
8. Copying leaves every existing line's name, conditions and pattern as they were, and in the same order.
9. One Undo takes back the whole copying.

Three must hold of your work:

10. The page never shows an unsaved change without a warning that it isn't saved.
11. No line that you wrote is dropped by "Replace with…" unless you agreed to it.
12. Every game that an earlier version could open still opens, with the same names, codes and logs.

When a move can't be saved:

- Play goes on, and every screen warns of it, and says that clearing a log makes room. The warning has a strip of its own at the top of the window, which the page scrolls clear of. It can't be dismissed, and goes when a save works.
- Once there's room, the next move is saved, along with all that the tab was holding.
- If another tab saves first, this one takes that game, and says that its own unsaved changes were lost, until you press "OK". It then saves as usual.
- The warning reads the same when room isn't the trouble: if the browser blocks storage, or a tab with unsaved changes finds a save that it can't read. That save is left alone, and the tab needs a reload.

"Replace with…" works like this:

- It asks first just when the new code lacks a line of your own, and says how many would go. A line stays if the new code has one with exactly its name and conditions, on any pattern.
- Cancelling changes nothing. Replacing is one revision, so Undo brings the old code back, but not after a reload.
- If another tab changes either code, or the sea, while it's asking, the question goes and nothing is replaced. The editor says so, until you try again or leave Codebook.

Your own descriptions work like this:

- One has a name and one to four conditions, and fits the hands that meet them all. A condition gives the least and most of one count: spades, hearts, clubs, diamonds, high, low, black or red cards. No count appears twice, 0 to 7 is dropped, and the meaning is written in that order.
- A name is trimmed, and has 1 to 24 characters, counted as they're seen, so an emoji or an accented letter is one. It can't belong to one of the twenty, or to another line of the code, and that goes for copies too.
- Names are compared ignoring case, the characters that Unicode calls default ignorable, and spaces at the ends, and any run of spaces, of any kind, counts as one. A name with nothing left is refused as empty. One that's accepted is only trimmed. Letters that merely look alike, such as a Latin and a Cyrillic "a", still differ.
- Names are checked as a draft or a copy is saved, and not as a game is read. So an earlier version's lines keep names that would now be refused, and can be sent. To save an edit of one, you have to give it a name that's allowed.
- A code has up to thirty lines, counting "Anything else", which fits every hand. A save or an addition that would break that, or rule 4, is refused with the reason. Lines may overlap, or be hidden.
- A new line goes at the top, with the shortest unused pattern. An edited one keeps its place and pattern, and copies in other seas are left alone. A save is one revision, or none if it changes nothing.
- A draft lasts until you save, cancel or reload. It's checked against the newest code of the sea where it was opened, and is saved there, even if another tab has moved to another sea.
- An edit is refused if another tab has removed its line, or changed the name or conditions. If that tab only moved the line or changed its pattern, the edit is saved, and keeps those changes.
- A round keeps the names and meanings that it was played with. The ranking knows a description by which hands fit it, and a row takes each name from the newest code, or else from the row's latest round.
- A share of hands that rounds to zero, but isn't, reads "<0.1%".
- One with a condition on exactly one suit has its name's first character and that suit's symbol as its emblem. Any other has its name's first two letters, or one wide character such as an emoji.

Such a line also offers "Copy for other suits":

- That adds a copy for each other suit, just below the original, in the order spades, hearts, clubs, diamonds. Each in turn gets the pattern that a new line would. It's one revision, and the copies are then ordinary lines.
- A copy has the same conditions, on its own suit. For a suit of the other color, black and red trade places too.
- In the name, the original suit's symbol is swapped, and so is its word, singular or plural, in lower case, capitalized or all in capitals. The form is kept, so "One Heart ♥" gives "One Spade ♠". A plural counts anywhere, as in "BigHearts", and a singular only where no letter touches it. A name with none of these, such as "Tempest" or "Hearty", gains a space and the suit's symbol.
- Other spellings, such as "♡", "H" or "hEaRtS", stay as they are, so "Big ♡" gives "Big ♡ ♠".
- Nothing is added if the code lacks room for all three, or a name would be too long or is taken. Nor is it if a copy would fit exactly the same hands as another line, which rule 4 forbids. The page names each copy that's at fault, and says why, until the way is clear or you leave Codebook. After a copying, the focus goes to the first copy.

These were decided here:

- Your partner trusts that you sent the first line that fits your hand, though you may send any. It weighs all 480,700 hands that you could hold, and takes the wager with the best average, or passes.
- Patterns may differ in length, so length is the one thing that always gets through. Lines may share a pattern. The last line is always "Anything else".
- A round costs what it would have scored had your partner been told which line you sent, less what it did score. That partner is told nothing more: it weighs the hands whose first fit is that line, chooses as usual, and passes if there are none. The outcome, the log and the sea trial all use this cost.
- A round is a mix-up if its cost isn't zero, or your partner's first guess isn't the line that you sent, whether or not a mark flipped. Doubles count, and luck counts against the losses of the same mix-up.
- A round that an earlier version saved keeps its cost, which counts only what the flips took. "If understood" goes by that cost, and the log says when it has such rounds.
- The log lists up to six mix-ups that have a net loss. Those of lines in the newest code come first, and then those marked "since revised", each costliest first. A line counts as revised unless the newest code has one with the same hands and pattern.
- Two rows of the ranking can read the same, once the guessed line's conditions have been edited.
- In a light high-contrast theme, the marks and the handles for dragging are faint.
- Each hand is played by the code that it was dealt under: the lines that you may send, the first fit, your partner's reading and the cost. A hand that an earlier version saved counts as dealt under the saved code.
- Whenever the list of signals appears, it's scrolled to show the first fit. That moves neither the page nor the focus.
- After a deal on Play, all seven cards are on the screen, and the first fit has the focus and shows in its list. On a phone the list is shortened to fit below the cards. Where the window still can't show both, the cards come first.
- A revision is saved at once. The editor, the sea trial and the stars go by the newest code, and so does the next hand. While an unplayed hand's code differs from the newest, Play and Codebook both say so.
- While a sea's log is empty, that notice offers "Deal again with the new code", which deals fresh cards to both boats. Otherwise a hand that's been seen has to be played, unless you clear the log.
- A sea trial is an estimate, from a fixed sample of 200 partner's hands, so a star can turn on the sample. For the starter and the three-star codes in the tests, it's 1 to 2.1 points above the exact average. Other codes have been from 0.8 below to 3.1 above.
- Codes and logs are in one save. So logs that fill the storage stop codes from being saved too, and one unreadable round makes the whole game unreadable.
- A round takes about 900 bytes, or about 1,600 if its line and guesses are long ones of your own, so a browser has room for a few thousand.
- The game is saved from the first hand on, and outlasts a crash of the browser. One that an earlier version saved is moved as the page opens, and that version then no longer finds it. If there's no room to copy it, it's played where it is, and a crash can take its last minute. If another tab then moves it, this one follows.
- A tab that's still running an earlier version plays by its rules. When it saves, waiting hands take the newest code, and every round is labeled as an earlier version's, though no cost changes. It can't read a game that has a line of your own. If it was left open while a newer version saved that game, it says that it can't read or save it, and the game is unharmed. But if the earlier version is opened afterwards, as in a rollback, its first move saves a new game in its place.
- A tab that's still on a version from before the save was moved turns into a new game, and what's done there is lost.
- Tabs share one game, and the choice of sea. A tab that's behind drops a signal if another has played or replaced the hand, an edit if another has changed the code, and "Deal again" in either case. It then catches up. A draft isn't dropped, but checked against the new code.
- Each sea has its own Undo, which lasts until you reload, or another tab changes that sea's code.

## What's proved

The rules are in site/src/rules/, which has no vars or views. The proofs take the claims of Stet's own libraries as given. Many of them rely on these four things, which are only tested:

- **The page.** The proofs are about the rules. They don't show that the page hands them the sea, cards, code and draft that are on the screen, or that it shows their answers.
- **Saving and Undo.** The proofs are about a game in memory, and not what a reload brings back. Full storage, an unreadable save, or two tabs that save at the same instant can still lose rounds and lines.
- **Counting hands.** The partner's averages go by a list of the shapes that your hand could have, with a count of hands for each. A shape is how many high and low cards it has in each suit. That list isn't proved right.
- **Names and words.** Trimming, counting and comparing names aren't proved, and nor is the reason that a refusal gives, or that a description fits the hands that its words say.

**The brief's rules**

- Your partner's wager depends only on its cards, the codebook, the sea and the marks that arrive. Given those, it's the same whatever you held, meant, sent or doubled (rounds.stet).
- A message arrives at the length that it was sent. Each mark gets a roll, and flips just when that's under the sea's chance for it (seas.stet).
- You can send any line of the code that your hand was dealt under, once for each deal. That logs one round, with exactly the cards, what you meant, sent and doubled, what arrived, what your partner made of it, and what it would have wagered if told your line. Only clearing the log changes earlier rounds (station.stet).

**Codebooks, and your own descriptions**

- A code has at most thirty lines. Every line fits some hand, and no two fit exactly the same hands (codebook.stet, real_hands.stet).
- Every hand fits some line, and its first fit is the highest such line. The share of hands that a line shows is only tested (codebook.stet).
- Adding, removing or changing a line leaves the others alone, and a new line gets an unused pattern. Moving a line loses none, but where it lands is only tested (codebook.stet).
- Renaming or rewording lines changes no wager, percentage or cost, so long as each still fits the same hands (rounds.stet, wording.stet). Nor does it change what any hand adds to a sea trial. That a trial goes through its whole sample is only tested (trials.stet).
- Tidying a description, which sorts its conditions and drops any of 0 to 7, doesn't change which hands fit (conditions.stet).
- A draft is saved just when its sea's newest code allows its name and hands, and has a place for it. A new line needs room, and an edit needs the description that was opened to be there still. A refusal changes nothing (drafts.stet).
- A saved draft goes on top if it's new. An edit replaces only its own description, and every line keeps its place and pattern (drafts.stet).
- "Replace with…" only drops a line of your own after you say yes, and only while the sea and both codes are as they were when it asked (replacements.stet). The yes rests on Stet's experimental model of a page (app.stet). That the menu has no other way to change a code, the number that it gives, and when it doesn't ask are only tested.
- No change to a code, by a draft or otherwise, changes a logged round, a waiting hand's code or another sea. So it can't change which signals you may send for that hand, or what comes of them (drafts.stet, save.stet).

**Copying for the other suits**

- A copy fits as many hands as its original. The proof pairs off their hands by trading suits (paired_hands.stet).
- A line of yours with a condition on exactly one suit is copied just when there's room for three more, and each copy's name and hands are allowed beside the code's lines and the other copies. Otherwise the code doesn't change (copies.stet).
- The three copies go just below the original, each with a pattern that no other line has. Every other line keeps its name, conditions, pattern and order (copies.stet).
- The copies' names and order are only tested. So is that they get the shortest free patterns, and that one Undo takes them all back.

**The partner**

- It knows the true noise. In every sea, the chance that it gives to one pattern arriving as another is exactly the radio's, if the rolls are fair. That they're fair is only tested (odds.stet).
- It takes the bet with the best average, and passes just when none would gain. The average is over the hands that you could hold, each weighed by the chance that its first fit would arrive as those marks (partner.stet, expectation.stet).
- Each of its guesses is a line of your code with the length that arrived, and the first is the one that it thinks likeliest. That it's right about that, and the percentages, are only tested (partner.stet).

**Deals and scores**

- No card is dealt twice. A bet is settled on all fourteen cards, and pays its prize or loses 20. A double doubles that, and no voyage gets a fourth. A finished voyage's score is what its ten wagers won and lost (cards.stet, wagers.stet, rounds.stet, station.stet).
- A waiting hand keeps its cards and its code until you play it, clear the log or deal again. Dealing again needs an empty log and a changed code. Every new hand gets the newest code, and clearing a log keeps that code (station.stet, save.stet).
- A signal is only played on the cards and code that it was chosen for. A change to a code only replaces the version that it was made to, except that a draft is checked against the newest (save.stet).
- A signal gets the noise of the sea that it's sent in, and a move in one sea leaves the others alone (save.stet).

**The log**

- A new round's cost is what your partner would have scored if told your line, less what it did score. Once told, it takes the bet with the best average over the hands whose first fit is that line, or passes if none would gain (rounds.stet, partner.stet).
- Mix-ups are added up in one row just when they have the same sent pattern, line and first guess. Lines count as the same if the same hands fit them. All the rows together, listed or not, come to "If understood" less "Points" (mix_ups.stet, extents.stet).
- The log ranks six different rows with a net loss, or all that there are. Lines that are still in the code come first, then revised ones, each costliest first. No row is left out for one that ranks lower. A row takes each name from the newest code, or else from its latest round (mix_ups.stet). A sea trial's own list of mix-ups is only tested.
- The page only clears a log after you say yes, and no move makes a new game. This rests on Stet's experimental model of a page (app.stet). It doesn't protect a save that can't be read, which a new game does replace, as the next section says. That a readable game is never replaced by a new or an older one is only tested.

**No panics**

- For any codebook and log, nothing panics in editing the book, checking or saving a draft, copying a line, replacing a code, dealing, sending, the partner's decision, scoring, ranking mix-ups or adding up a sea trial. The partner always reaches a decision.
- That leaves out rounding a trial's rating, the page's views and handlers, and running out of memory.

## What's checked at run time

A saved game is checked as it's read: the sizes of hands and patterns, that each message kept its length, the codebook's rules, and that each station is under its own sea. If that fails, the page says so and shows a new game, which the next move saves. The old text is then copied to a key that ends in ".unread", but the page has no way to bring it back. If there's no room for that copy, it stays where it is, and the page says that it can't save.

## What's only tested

site/src/rules/model.tests is a slow, plain version of the partner and the sea trial, which calls none of the rules' functions, apart from the one that gives a description's words.

- The list of shapes is right beside each of the 3,144 shapes of partner's hand. For one hand and signal, the partner's sums also match dealing out all 480,700 hands.
- Every shape of hand fits just the descriptions whose words it matches, among the twenty and random ones of your own. Random codebooks have both kinds. Which cards are in each group, and the prizes, are tested by examples.
- The partner's sums and guesses match the model for all thirty signals in every sea, on random hands and codebooks and on some extreme ones.
- Sea trials' ratings and costs match the model, on random codebooks and the starter. In every sea, the starter's add up to 143.8, where the exact figure is 143.1. The model also works out the tests' reference figures and the exact averages. In every sea, the twenty can earn three stars, and lines of your own can earn four, by codes that are kept in trials.tests. There may be better ones.
- The forecasts state the chances that the radio uses. Over 150 signals in each sea, the page itself flips each mark that often, to within four standard deviations, which would miss a small bias.
- The page's deals don't repeat, and any card may go to either hand.
- Undo and Redo match a plain list of each sea's versions, through changes of sea and another tab's saves.
- Through random moves in two tabs, as the storage fills and empties, each tab shows the saved game or warns that it doesn't, and neither overwrites the other.
- The game is saved where Stet restores it after a crash, and old saves are carried over. One that an earlier version wrote, site/src/earlier_game.json, opens with its hands, code and costs. Killing a browser has only been tried by hand.
- What the page shows, including odd codebooks, reloads, two tabs, double clicks, writing or copying a line by keyboard, emblems, where the list of signals opens, what a deal leaves on the screen, full storage and a phone's width. If two tabs save within a few milliseconds, one change may be lost.

The animation has only been looked at. The sound is tested not to break a deal, but nobody has listened to it.

## Stet's parts

The page uses the starter's look, extra/data_table, extra/sortable, extra/undo, icons, and the dialog, tabs, menus and range_slider widgets. These were left out:

- **combobox:** the unused descriptions are few enough to show at once, and a new player wouldn't know what to type.
- **toasts:** the editor has its own Undo button, and results stay on the table. A warning about saving has to stay, and cover no control.
- **tooltips:** meanings are written out, so that they show on a phone.
- **shortcuts:** the focus moves to the first fit and then to "Next deal", so Enter plays through a voyage.
