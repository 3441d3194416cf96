# The Hagglers’ Ledger

A deduction puzzle in a web page. Four buyers each haggled with four sellers, and the mice have
been at the ledger. Everyone has one fixed habit, such as giving up two coins or halving the gap.
Work out the eight habits, and put back the missing prices.

1. Pick a glowing slip. Only one story fits what's left of that deal.
2. Choose the two habits, fill in the prices, and **shake on it**. The bargain plays out in speech
   bubbles.
3. Both habits are now proved, which can unlock those people's other deals. Restore all sixteen.
4. Or pick a nameplate, to read that person's four slips together in their **dossier**. Cross off
   the habits that can't be theirs, pencil in the one that's left, and **prove it**.
5. Once both of a deal's habits are proved, the rest is often arithmetic. **Settle the sums** has
   the clerk settle all such deals in one press.

Apprentice, Bookkeeper and Auditor have 6, 8 and 10 habits on the list, and the last two also lose
some opening offers. Magistrate has 8, and can't be finished without the dossiers. Each level has
999 numbered ledgers, and the address names the one you're on, so you can send it to a friend. The
clerk does the sums for a proved habit for free, and hints are counted. Your work is saved in your
browser. If that fails, the page says so, and asks before you leave.

    stet run --watch    # serves it at http://127.0.0.1:8080
    stet test           # runs the tests, which need Node 22.15 or later, and Chromium
    stet test --scripts # also checks high contrast and printing, which needs Python 3
    stet prove          # proves the claims
    stet release        # writes the site to site/dist

It's written in Stet, and Stet's pages are experimental. It has been tried only in Chromium.

## Rules and limits of play

- **When offers cross, the standing offer is paid.** The price is the offer before the last one, so
  a seller who was bid 44, and whose habit gives 40, sells for 44. The 40 stays in the ledger, and
  is restored like any other offer. In the bubbles, whoever crosses says how far they would have
  gone, and takes the standing offer.
- **The coins that a person gave up** run from their opening offer to the price paid.
- **A proved habit unlocks only the deals that are left with one story,** so nobody has to guess.
- **A habit fits a person** if each of their four slips has a story with it, given the habits proved
  so far. Pencil marks, crosses and the limit of two people to a habit play no part. A dossier says
  how many habits fit, and not which. It takes the deal's place on the page, and can't be edited
  once its person is proved.
- **Prove it judges the penciled habit,** and nothing is proved until the player asks. If that habit
  alone fits, it's proved, and no deal is settled. If others fit too, it stays penciled, and a lucky
  guess gets the same answer as a wrong one. If it doesn't fit, the first slip that rules it out is
  named, the habit is crossed off, and that counts as a hint.
- **Crosses are only notes.** They're never judged, and unlock nothing. Penciling in a crossed habit
  restores it, and crossing off the penciled one clears the pencil. A hint that rules a habit out
  crosses it off. Start over clears proofs and crosses, and Rub out doesn't.
- **A locked deal names only the people whose habit differs among its stories,** and leads to their
  dossiers. When no deal is open, opening the ledger, Next deal and a locked deal's hint lead to the
  first person who can be proved, taking the sellers before the buyers.
- **A Magistrate's ledger starts with every deal locked,** and loses no opening offer. No single
  slip gives away a habit, at least two people can't be proved until someone else has been, and
  handshakes with just one proof never finish it.
- **A deal is only sums** when it's unsettled, both of its habits are proved, and its slip has both
  opening offers. A penciled habit or opening doesn't count. Settle the sums is disabled while
  there's no such deal.
- **Settle the sums doesn't ask.** One press settles those deals, just as handshakes in the board's
  order would. It never proves a habit or costs a hint. No bubbles play for them, but each has its
  Replay. A deal that was already playing goes on, if it's still showing.
- **The clerk never changes a price that you wrote,** by either button. Settle the sums leaves a
  deal with a wrong penciled price exactly as it was, whether or not the mistake is marked yet.
  Right prices are no obstacle.
- **The clerk says how many deals were settled,** in a toast. It also says how many were left for
  you to check, and names the first in the board's order, but no price. A tab that has missed a save
  goes by that save, and says so if there are no sums left.
- **A save lists proofs and handshakes in the order that they were made.** One that the slips didn't
  allow at that point is passed over.
- **Every offer on a slip shows, as a price or a blank.** In high contrast and on paper, a blank is
  an empty box.
- **A bargain plays in sight.** Shake on it and Replay scroll to its bubbles, once. If the window has
  no room for the deal's buttons too, the bubbles come first.
- **Menus and dialogs open at their top.** A habit menu opens at the penciled habit if there is one,
  and otherwise at its first. The finale opens with the focus on its heading.
- **Rub out doesn't ask.** One press clears all of a deal's penciled prices, with no undo.
- **The keyboard keeps its place.** After Rub out, the focus is in the deal's first blank price.
  After a proof, as after a handshake, it's on Next deal. After Settle the sums, the page and the
  focus go where Next deal would. If that finished the ledger, the same deal or dossier stays, with
  the focus on Close the books. After Start over, or the finale's link to the next ledger, it's on
  the deal or dossier that's showing. It stays on a level or an arrow that's used, or goes to the
  other arrow at No. 1 and No. 999. Loading the page doesn't move it, and nor does a save in another
  tab. If such a save, or Back or Forward, takes away the control that has the focus, it goes to the
  deal or dossier.
- **A save that can't be read is announced,** and that ledger starts blank. The notice goes when
  it's dismissed, when you write in that ledger, or when you turn to another. The old text is kept.
- **Saves are in the browser's local storage.** A browser that's killed can lose its last minute of
  them.
- **The page never changes what another app has stored.** Its names begin with `ledger-`, apart from
  one that Stet keeps, which begins with `stet:` and has the page's own address in it. Until
  `ledger-bookmarks` has been saved, the page goes by any bookmarks that an earlier release left
  under `bookmarks`, which it only reads.
- **A friend's link moves your bookmark.** Your work is kept, but you have to remember its number.
- **A double click counts twice.** On a refused Prove it, it hides the slip that ruled the habit
  out. On Hint, it takes two hints.
- **The worksheet doesn't tell a screen reader whose a surviving price is.**
- **On a phone, the notice of a failed save covers the deal's buttons.** Once it's dismissed, the
  next failure shows none.
- **A tab whose save failed stops saving if another tab then saves that ledger.** It does say so.

## Where the brief was silent

- **Who goes first?** The seller asks, the buyer bids, and then they take turns.
- **May two people share a habit?** Yes, though no more than two do. "From all the others" is read
  as every other habit on the list.
- **Can a whole offer vanish?** No. A lost price leaves a blank, so the number of offers is a clue.
- **When is a habit proved?** When the player restores a deal that only one story fits, given the
  habits proved so far, or proves in a dossier the one habit that fits. A right guess at a locked
  deal is kept, but has to wait.

## The rules, and what's proved of them

A *story* is two habits and two opening offers, from which the rest of a deal follows. The *notes*
are all that the player has done in a ledger. The *setter* is the code that makes the ledgers.

These rules are proved for the code in site/src/rules. The page that calls it is only tested, and so
are all of its words, including those on the cards.

### Haggling

- **Offers are whole coins,** from 1 to 99. Each counteroffer moves by just what its maker's habit
  gives, unless it stops at 1 or 99. What each of the ten habits gives is proved, rounding included,
  and so is that it goes by the right gap, round and last concession.
- **Buyers never lower an offer.** Each counteroffer of a buyer is higher than their last, and each
  of a seller is lower.
- **A deal ends as soon as the offers meet or cross,** and no sooner. Every deal ends.
- **The standing offer is paid.** The price is the offer before the last, which the other side had
  already made. It lies between the two opening offers, and is no worse for either person than any
  offer that they had turned down.
- **The coins given up add up to the opening gap,** in every deal. Each person's share runs from
  their opening offer to the price. Adding them up for the finale is only tested.

### The ledgers

The setter works by trial. The first three rules here are checked on every call, by checks that are
proved sound, and a ledger that fails is drawn again. That the setter finishes is only tested, for
all 3,996 ledgers.

- **Enough is revealed.** Every ledger has a solution, and no other habit for anyone, or other price
  anywhere, fits what's shown.
- **A player can't get stuck.** After any handshakes and proofs, in whatever order, an unfinished
  ledger has an open deal, or at Magistrate an open deal or a person who can be proved. One of those
  is offered as the next step, and it's a person only if no deal is open.
- **A Magistrate's ledger needs its dossiers.** At the start, every slip allows each of its people
  at least two habits, and at least two people can't be proved. No order of handshakes with just one
  proof finishes it.
- **No more than two people share a habit,** and every habit is on the level's list.

### Deducing

- **Whatever counts as proved or settled is true** of the ledger's solution.
- **A proved habit carries over to other deals.** Settling a deal proves both of its habits and
  nobody else's, and from then on no other habit is tried for those two.
- **The number of stories is true.** It counts every story that fits the slip, the list of habits
  and the habits proved so far, once each, and no other. An unsettled deal is open exactly when that
  number is 1.
- **The number of habits that fit is true.** It counts each habit that all four slips allow, once,
  and no other. A person's real habit always fits.
- **Prove it accepts the penciled habit exactly when it alone fits.** A habit that fits along with
  others gets the same answer whether it's right or wrong, and changes nothing. One that doesn't fit
  is refused by the first slip that rules it out, crossed off and counted as a hint. How many deals
  a proof unlocks is only tested.
- **The people in doubt at a deal** are just those whose habit differs among its stories. That a
  locked deal always has one is only tested.

### Shake on it, Hint and Clerk

Each of these works out an answer from one deal, and it's that answer which is proved. That each is
handed the right deal, as the player has written it, and that its answer is passed on and written in
the right place, is only tested.

- **The judging is fair.** A deal is accepted exactly when one story fits and the player has written
  it. The reason for a refusal is true, and an open deal is never refused for having other stories.
- **Mistakes are marked truly.** Nothing is marked while all that's written in the deal agrees with
  some story. Once a deal is filled in, a mistake is found unless its prices are just what its two
  habits and opening offers give.
- **Hints are true.** A hint never gives a wrong price or habit, rules out the right habit, or
  repeats what the player has written. It's refused only at a locked deal, and says that all is
  correct only when it is. One that gives nothing away isn't counted.
- **The clerk is honest.** It leaves alone all that's written, and the blanks of anyone whose habit
  isn't proved. If the deal is true so far, every price that it works out is true, and given both
  habits and both openings it finishes the deal. It goes no further than a mistake that's already
  marked.

### The notes

- **Handshakes and proofs are kept.** An accepted handshake counts when the notes are next read, and
  every other deal stays settled or unsettled as it was. A refused handshake changes nothing. An
  accepted proof counts too, and changes no deal and nobody else's habit. That the notes reach the
  browser's storage, and come back, is only tested.
- **Writing changes only that entry,** except that a pencil and a cross on the same habit clear each
  other. Rub out clears only that deal's prices. Notes can't overwrite a surviving price or a proved
  habit. It isn't proved that a hint or a refused proof leaves the player's other notes alone.
- **The clerk never changes a price.** After a deal's Clerk, or Settle the sums, every price that
  showed in any deal still shows the same.
- **Settle the sums settles the deals that are only sums and show no wrong price, and no others.**
  Each of them was open, and has its true story when the notes are next read, as it would by hand.
  No habit is proved, no hint is counted, and all that's written outside those deals stays. It
  reports just the deals that it settled, and those that it left for a wrong price. That it names
  the first of those, and that the bubbles and accounts then match, is only tested.

## What's only tested

- A separate, plain model plays from the words on the cards, and matches the haggling for every pair
  of habits. Rewording a card fails that test until the model has the new words.
- Another plain model makes handshakes and proofs in a random order, and matches the habits that fit,
  the people in doubt, the deals unlocked and those that are only sums, in a sample of ledgers. It
  also checks all 999 of the Magistrate's.
- Settle the sums saves just what Clerk and Shake on it would, in a sample of ledgers.
- No ledger has changed since it was published, and a save from the first release still reads.
- Every ledger fits its slips, has something to restore in each deal, and loses opening offers only
  at Bookkeeper and Auditor. In each, most deals start locked.
- Hints, handshakes and proofs finish a ledger, whatever its save held, and the final accounts add
  up. These are tried on a sample of ledgers.
- Every counteroffer's line in the speech bubbles is pinned. In a sample of ledgers, each bubble has
  the right speaker and price, and any coins that it names are the ones that were given. In a sample
  of deals, nobody is offered a better price than the one that's paid.
- All of the page: the slips, the worksheet and its working, the dossiers, the crosses, the cards
  and their examples, the ruler, the playback, Settle the sums, links, saving, damaged saves and
  their notice, full storage, two tabs, a tab that has missed a save, other apps' data, the
  keyboard's focus, small screens, what's in sight in them, and random clicking. The notice has the
  role of an alert, the clerk's toast is in a live region, and a crossed habit's name says that it's
  crossed off, but no screen reader has been tried.
- Every offer shows in light and dark high contrast, and on paper. In high contrast, the names and
  habits in the ledger, a deal and a dossier can be read too. test/contrast.py checks the pixels,
  with those displays emulated in Chromium.

Speed was only measured by hand. In Chromium, half of the Magistrate's ledgers opened within 40 ms,
and the slowest of the 999 took 150 ms.

## The code

- site/src/rules has the habits, the search, the setter and the judging, with no vars or views.
  Its proofs/ has the arguments that the order of play doesn't matter, that one proof is never
  enough for a magistrate, and that settling the sums proves no habit and changes no price.
- site/src/words has what the page says: the working, the advice and the hagglers' lines.
- site/src/views draws it, in HTML and SVG. session.stet holds the game that's being played,
  shelf.stet says which ledger that is, and focus.stet keeps the keyboard's place.

Saves and links name a ledger by its level and number alone. So a change to the setter that alters
what it draws also changes everyone's ledgers, and a test pins all of them by a digest for each
level. That test runs natively, and the page runs as JavaScript. So after a change to the setter or
an upgrade of Stet, run slow/ledgers_as_javascript.sh too.

It uses Stet's look, icons, dialog, toasts, menus and tooltips. These parts were left:

- extra/data_table: the ledger is a fixed board of four by four, with nothing to sort or filter, and
  it has to keep that shape on a phone.
- toasts, for the notice of an unreadable save: a toast that stays covers Shake on it on a laptop.
  The notice is the look's alert, at the top of the ledger.
- dialog, for a dossier: a Magistrate's ledger opens at one, and a dialog would take the focus as
  the page loads, and cover the board and the cards.
- tabs: the levels are links, each with an address of its own.
- shortcuts and extra/undo: there are few commands, and an entry is undone by typing over it.
