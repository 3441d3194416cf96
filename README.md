# The Hagglers’ Ledger

This is a deduction puzzle in a web page. Four buyers each haggled with four sellers, and the mice
have been at the ledger. Everyone has one fixed habit, such as giving up two coins or halving the
gap. You work out the eight habits and put back the missing prices, and you never have to guess.

## Try the first deal

You need Stet, and Node 22.15 or later. Run this at the top of the project:

    stet run --watch

Then open <http://127.0.0.1:8080/?level=apprentice&number=1>. Each *slip* in the ledger is what's
left of one deal. The page starts at the one that glows, where Otto and Cleo made these offers in
turn:

    Otto sells   51    50    45    __
    Cleo buys       38    39    44

1. Otto came down to 50 and then to 45, so choose **Round fives** as his habit.
2. Cleo gave up 1 coin and then 5, just as he had, so choose **Mirror** as hers.
3. Otto's next multiple of five is 40, so type **40** in the blank.
4. Press **Shake on it**.

The bargain plays out in speech bubbles. Otto's 40 crosses Cleo's 44, so he takes the 44, and the
page says:

> Sold for 44 coins. That proves Cleo’s and Otto’s habits, and unlocks 5 deals.

## Play on

Press **Next deal**, or pick any glowing slip, until all sixteen deals are settled. You can also
pick a name, to read that person's four slips together in their *dossier*. There you cross off the
habits that can't be theirs, pencil in the one that's left, and press **Prove it**.

There are three kinds of help. **Hint** gives something away, and is counted. **Clerk** fills in
the prices that follow from a proved habit, and **Settle the sums** settles every deal that's only
arithmetic by now. Those two are free.

Apprentice, Bookkeeper and Auditor have 6, 8 and 10 habits on the list, and the last two also lose
some opening offers. Magistrate has 8, and can't be finished without the dossiers. Each level has
999 numbered ledgers. The address names the one you're on, so you can send it to a friend.

## The rules

A *story* is two habits and two opening offers, from which the rest of a deal follows. Your *notes*
are all that you've done in a ledger. The *setter* is the code that makes the ledgers.

Each subject has a list of what's proved for every input, and then says what's only tested. The
proofs cover the code in site/src/rules. The page that calls it is only tested, and so are all of
its words, including those on the cards.

### Haggling

These rules are proved:

- The seller asks, the buyer bids, and then they take turns. Offers are whole coins, from 1 to 99.
- Each counteroffer moves by just what its maker's habit gives, unless it stops at 1 or 99. That
  covers all ten habits, their rounding, and the gap, round and last concession that they go by.
- A buyer's offers always rise, and a seller's always fall. Every deal ends, as soon as the offers
  meet or cross and no sooner.
- The standing offer is paid, which is the one before the last. It lies between the opening offers,
  and is no worse for either person than any offer that they had turned down.
- The coins that a person gave up run from their opening offer to the price paid, so the two shares
  add up to the opening gap.

The rest is only tested. An offer that crosses stays in the ledger, and is restored like any other.
In the bubbles, its maker says how far they would have gone, and takes the standing offer. The
finale adds up each person's coins.

### The ledgers

The setter works by trial. The first three rules here are checked on every call, by checks that are
proved sound, and a ledger that fails is drawn again. The fourth is proved outright.

- Every ledger has a solution, and no other habit for anyone, or other price anywhere, fits what's
  shown.
- You can't get stuck. After any handshakes and proofs, in whatever order, an unfinished ledger has
  an open deal, or at Magistrate an open deal or a person who can be proved.
- At the start of a Magistrate's ledger, every slip allows each of its people at least two habits,
  so every deal is locked. At least two people can't be proved until someone else has been, and no
  order of handshakes with just one proof finishes it.
- No more than two people share a habit, and every habit is on the level's list.

It's only tested, for all 3,996 ledgers, that the setter finishes and that no ledger has changed
since it was published. Each fits its slips, starts with most deals locked, has something to restore
in every deal, and loses opening offers only at Bookkeeper and Auditor. A lost price leaves a blank,
so the number of offers is a clue.

SPEC.md asks that each person's habit can be told "from all the others". That's read as every other
habit on the list, so two people may share one.

### Handshakes and proofs

A habit is proved when you settle one of its owner's deals, or prove it in their dossier. It *fits*
a person if each of their four slips has a story with it, given the habits proved so far. Pencil
marks, crosses and the limit of two people to a habit play no part in that.

These rules are proved:

- Whatever counts as proved or settled is true of the ledger's solution.
- The number of stories is true. It counts each story that fits the slip, the list of habits and the
  habits proved so far, once, and no other. An unsettled deal is open when that number is 1, and is
  otherwise locked.
- Shake on it accepts a deal exactly when one story fits and you've written it, so a right guess at
  a locked deal has to wait. A refusal gives a true reason and changes nothing, and an open deal is
  never refused for having other stories.
- An accepted handshake counts when the notes are next read, and every other deal stays as it was.
  It proves its two habits and nobody else's, and no other habit is tried for those two again.
- Nothing is marked as a mistake while all that's written in a deal agrees with some story. Once a
  deal is filled in, a mistake is found unless its prices are just what its habits and openings
  give.
- The number of habits that fit a person is true, and their real habit always fits.
- Prove it accepts the penciled habit exactly when it alone fits. That counts when the notes are
  next read, and changes no deal and nobody else's habit.
- If other habits fit too, Prove it changes nothing, and a lucky guess gets the same answer as a
  wrong one. If the habit doesn't fit, it's refused by the first slip that rules it out, crossed off
  and counted as a hint.
- The people in doubt at a deal are just those whose habit differs among its stories.
- The next step is an open deal if there is one, and otherwise a person who can be proved.

The rest is only tested:

- Nothing is proved until you ask, and a proof says how many deals it unlocked.
- A locked deal always has someone in doubt. It names just those, and leads to their dossiers.
- When no deal is open, opening the ledger, Next deal and a locked deal's hint lead to the first
  person who can be proved, taking the sellers before the buyers.
- A dossier takes the deal's place on the page, and says how many habits fit but not which. It can't
  be edited once its person is proved.

### Pencil marks and crosses

It's proved that writing changes only that entry, with two exceptions: penciling in a crossed habit
restores it, and crossing off the penciled one clears the pencil. It's also proved that Rub out
clears only one deal's prices, and that notes can't overwrite a surviving price or a proved habit.

The rest is only tested. Crosses are never judged, and unlock nothing. A hint that rules a habit out
crosses it off, and a hint or a refused proof leaves your other notes alone. Start over clears
proofs and crosses, and Rub out doesn't.

### Hints and the clerk

A deal is *only sums* when it's unsettled, both of its habits are proved, and its slip has both
opening offers. A penciled habit or opening doesn't count.

These rules are proved:

- A hint never gives a wrong price or habit, rules out the right habit, or repeats what you've
  written. It's refused only at a locked deal, and says that all is correct only when it is. One
  that gives nothing away isn't counted.
- The clerk never changes a price that shows in any deal, by either button.
- Clerk fills in only the blanks of someone whose habit is proved, and goes no further than a
  mistake that's already marked. If the deal is true so far, so is every price that it works out,
  and given both habits and both openings it fills them all.
- Settle the sums settles the deals that are only sums and show no wrong price, marked or not, and
  no others. Each was open, and has its true story when the notes are next read.
- Settle the sums leaves every other deal as it was, proves no habit and costs no hint. It reports
  just the deals that it settled, and those that it left for a wrong price.

For Shake on it, Hint and Clerk, what's proved is the answer that each works out from one deal. It's
only tested that each is handed the right deal, as you've written it, and that its answer is passed
on and written in the right place. These rules are only tested too:

- Settle the sums is disabled while no deal is only sums. It doesn't ask, and saves just what Clerk
  and Shake on it would, in the board's order.
- No bubbles play for those deals, but each has the same Replay and accounts as it would by hand. A
  deal that was already playing goes on, if it's still showing.
- A toast says how many deals were settled, and how many were left for you to check. It names the
  first of those in the board's order, but no price. A tab that has missed a save goes by that save,
  and says so if there are no sums left.

### Saving

All of this is only tested, apart from one proved rule: the notes list handshakes and proofs in the
order that they were made, and one that the slips didn't allow at that point is passed over.

- Your work is saved in the browser's local storage, and a save from the first release still reads.
  If saving fails, the page says so, and asks before you leave.
- A save that can't be read is announced, and that ledger starts blank. The old text is kept. The
  notice goes when you dismiss it, write in that ledger, or turn to another.
- The page never changes what another app has stored. Its names begin with `ledger-`, apart from one
  that Stet keeps, which begins with `stet:` and has the page's own address in it.
- Until `ledger-bookmarks` has been saved, the page goes by any bookmarks that an earlier release
  left under `bookmarks`, which it only reads.

### The screen and the keyboard

All of this is only tested.

- Every offer on a slip shows, as a price or a blank. In high contrast and on paper, a blank is an
  empty box. In high contrast, the names and habits can be read too.
- Shake on it and Replay scroll to the bubbles, once. If the window has no room for the deal's
  buttons too, the bubbles come first.
- Menus and dialogs open at their top, except that a habit menu opens at the penciled habit if there
  is one.
- Loading the page doesn't move the focus, and nor does a save in another tab. If such a save, or
  Back or Forward, takes away the control that has the focus, it goes to the deal or dossier.

| After | The focus is on |
|-|-|
| Rub out | The deal's first blank price |
| A handshake or a proof | Next deal |
| Settle the sums | The deal or dossier that Next deal would turn to. If the ledger is finished, the same one stays, with the focus on Close the books |
| Close the books | The finale's heading |
| Start over, or the finale's link to the next ledger | The deal or dossier that's showing |
| A level or an arrow | That same control, or the other arrow at No. 1 and No. 999 |

## Known limits

- Stet's pages are experimental. This one was tried only in Chromium, with no screen reader.
- The worksheet doesn't tell a screen reader whose a surviving price is.
- Rub out doesn't ask. One press clears all of a deal's penciled prices, with no undo.
- A double click on a refused Prove it hides the slip that ruled the habit out. One on Hint takes
  two hints.
- A friend's link moves your bookmark. Your work is kept, but you have to remember its number.
- A browser that's killed can lose its last minute of saves.
- On a phone, the notice of a failed save covers the deal's buttons. Once it's dismissed, the next
  failure shows none.
- A tab whose save failed stops saving if another tab then saves that ledger. It does say so.

## Working on it

    stet test           # runs the tests, which need Chromium too
    stet test --scripts # also checks high contrast and printing, which needs Python 3
    stet prove          # proves the claims
    stet release        # writes the site to site/dist

The code is in site/src:

- rules/ has the habits, the search, the setter, the judging and the notes, with no vars or views.
  Its proofs/ has the longer arguments.
- words/ has what the page says: the working, the advice and the hagglers' lines.
- views/ draws it, in HTML and SVG. session.stet holds the game that's being played, shelf.stet says
  which ledger that is, and focus.stet keeps the keyboard's place.

Saves and links name a ledger by its level and number alone. So a change to what the setter draws
changes everyone's ledgers, and a test pins them all by a digest for each level. That test runs
natively, and the page runs as JavaScript, so run slow/ledgers_as_javascript.sh too after a change
to the setter or an upgrade of Stet.

### How it's tested

The spec functions, the plain models and the answers that were worked out by hand look like copies
of the code on purpose. Don't merge them with what they check.

- One plain model plays from the words on the cards, and matches the haggling for every pair of
  habits. Rewording a card fails that test until the model has the new words.
- Another makes handshakes and proofs in a random order, in a sample of ledgers. It matches the
  habits that fit, the people in doubt, the deals unlocked and those that are only sums. It also
  checks all 999 of the Magistrate's ledgers.
- In a sample of ledgers, hints, handshakes and proofs finish the game whatever its save held, the
  accounts add up, and Settle the sums matches Clerk and Shake on it.
- Every counteroffer's line in the bubbles is pinned. In a sample, each bubble has the right
  speaker, price and coins, and nobody is offered a better price than the one that's paid.
- The page tests read back each part of the page, and try damaged saves, full storage, two tabs,
  small screens and random clicking. They check that the notice of an unreadable save is an alert,
  that the clerk's toast is in a live region, and that a crossed habit's name says so. They share
  their steps in playing.tests, and Apprentice No. 1's answers in first_ledger.tests.
- test/contrast.py checks the pixels, with light and dark high contrast and paper emulated.

Speed was only measured by hand. In Chromium, half of the Magistrate's ledgers opened within 40 ms,
and the slowest of the 999 took 150 ms.

### Stet's parts

The page uses Stet's look, icons, dialog, toasts, menus and tooltips. It leaves these:

- The ledger isn't an extra/data_table. It's a fixed board of four by four, with nothing to sort or
  filter, and it has to keep that shape on a phone.
- The notice of an unreadable save isn't a toast, since one that stays covers Shake on it on a
  laptop. It's the look's alert, at the top of the ledger.
- A dossier isn't a dialog. A Magistrate's ledger opens at one, and a dialog would take the focus as
  the page loads, and cover the board and the cards.
- The levels aren't tabs, since each is a link with an address of its own.
- There are no shortcuts and no extra/undo. There are few commands, and you undo an entry by typing
  over it.
