# Bidding Through Static

A partnership card game for two boats in a storm. You invent the dots and dashes that describe your hand, waves flip some of them, and your partner wagers on your combined cards from whatever arrives.

It's written in Stet, whose pages are experimental, and has only been tried in Chromium.

    stet run --watch    # serves the page, and needs Node 22.15 or later
    stet prove          # proves the claims
    stet test           # runs the tests, some of them in Chromium

## How to use it

- **Play.** Look at your seven cards, and send one line of your codebook. A voyage is ten deals, and you may double three. "How to play" lists the prizes.
- **Log.** See every signal as it was sent and received, and which mix-ups have cost the most.
- **Codebook.** Choose among twenty descriptions, put them in order, and give each a pattern of one to four marks. A sea trial rates each change and awards up to three stars.

There are five seas, each with its own noise, codebook and log. All of it is kept in your browser.

## Its rules

The brief sets three:

1. Your partner chooses its wager from its own cards, your codebook, the known noise and the received marks alone.
2. Static never changes a message's length.
3. The log keeps both the sent and the received pattern exactly.

These were decided here:

- Your partner trusts that you sent the first line that fits your hand, though you may send any. It weighs all 480,700 hands that you could hold, and takes the wager with the best average, or passes.
- Patterns may differ in length, so length is the one thing that always gets through. Lines may share a pattern. The last line is always "Anything else".
- A mix-up costs what that deal would have scored with no mark flipped, less what it did score. Lucky static counts against the losses of the same mix-up. The log shows the six costliest.
- You may revise the code after seeing your hand, and your partner uses the new code at once. Stars go by the sea trial, so that can't earn any.
- A sea trial is an estimate, from a fixed sample of 200 partner's hands. For the starter and the three-star codes in the tests, it's up to about two points above the exact average.
- A round takes about 860 bytes, so a browser has room for a few thousand. After that the page says that it couldn't save, and play goes on. Clearing a log makes room.

## What's proved

The rules are in site/src/rules/, which has no vars or views. These hold for every call that returns. It isn't proved that nothing panics.

- Two rounds with the same partner's cards, codebook, sea and received marks get the same wager, whatever you held, meant, sent or doubled (rounds.stet).
- A message arrives at the length that it was sent, and a mark flips just when its roll is under the sea's chance for it (seas.stet).
- Any line of the book can be sent, and a deal takes only one. That adds one round to the log, with exactly the pattern sent, the pattern that arrived and the partner's decision on it. Sending, dealing and revising leave the earlier rounds alone (station.stet).
- By its own sums, the partner takes the best bet, and passes just when none would gain (partner.stet). The sums are only tested.
- Mix-ups are ranked costliest first, each adds up its own rounds, and together they add up to the cost of all garbled rounds (mix_ups.stet). What one round costs, and which mix-up it counts as, are only tested.
- A codebook has a line for every hand and no description twice, and a hand's call is the first line that fits (codebook.stet). Which hands fit a description is only tested.
- The page only calls for a log to be cleared after a yes (app.stet). This rests on Stet's experimental model of a page.

## What's only tested

- The partner's sums match dealing out all 480,700 hands, for one hand and signal.
- The radio garbles as often as the partner believes, and as the forecasts say.
- Prizes, doubles, voyages' scores and the editor's changes.
- Sea trials match figures from a separate program, which isn't kept here, and three stars can be earned in every sea.
- What the page shows, including reloads, two tabs, double clicks, full storage and a phone's width. If two tabs save within a few milliseconds, one change may be lost.

The animation has only been looked at. The sound is tested not to break a deal, but nobody has listened to it.

## Stet's parts

The page uses the starter's look, extra/data_table, extra/sortable, extra/undo, icons, and the dialog, tabs and menus widgets. These were left out:

- **combobox:** the unused descriptions are few enough to show at once, and a new player wouldn't know what to type.
- **toasts:** the editor has a lasting Undo, and results stay on the table.
- **tooltips:** meanings are written out, so that they show on a phone.
- **shortcuts:** the focus moves to the first fit and then to "Next deal", so Enter plays through a voyage.
