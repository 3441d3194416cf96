# The Hagglers’ Ledger

A deduction puzzle in a web page. Four buyers each haggled with four sellers, and the mice have
been at the ledger. Everyone has one fixed habit, such as giving up two coins or halving the gap.
Work out the eight habits, and put back the missing prices.

1. Pick a glowing slip. Only one story fits what's left of that deal.
2. Choose the two habits, fill in the prices, and **shake on it**. The bargain plays out in speech
   bubbles.
3. Both habits are now proved, which can unlock those people's other deals. Restore all sixteen.

There are three levels, with 6, 8 or 10 habits on the list, and the harder two also lose some
opening offers. Each has 999 numbered ledgers, and the address names the one you're on, so you can
send it to a friend. The clerk does the sums for a proved habit for free, and hints are counted.
Your work is saved in your browser.

    stet run --watch    # serves it at http://127.0.0.1:8080
    stet test           # runs the tests, which need Node 22.15 or later, and Chromium
    stet prove          # proves the claims
    stet release        # writes the site to site/dist

It's written in Stet, and Stet's pages are experimental. It has been tried only in Chromium.

## Where the brief was silent

- **Who goes first, and what's paid?** The seller asks, the buyer bids, and then they take turns.
  The last offer is the price, even when it crosses the other side's.
- **May two people share a habit?** Yes, though no more than two do. "From all the others" is read
  as every other habit on the list.
- **Can a whole offer vanish?** No. A lost price leaves a blank, so the number of offers is a clue.
- **When is a habit proved?** When the player restores a deal that only one story fits, given the
  habits proved so far. A right guess at a locked deal is kept, but has to wait.

## The rules, and what's proved of them

A story is two habits and two opening offers, from which the rest of a deal follows. These are
proved for the code in site/src/rules, and not for the page that calls it.

- **Offers are whole coins, with the rounding shown.** An offer is from 1 to 99. Half the gap and
  a tenth round up, a third rounds down but is at least 1, and round fives moves to the next
  multiple of 5. Each counteroffer is the one that its maker's habit gives. That each habit reads
  the right gap, turn and last concession, and gives what its card says, is only tested.
- **Buyers never lower an offer.** Each counteroffer of a buyer is higher than their last, and each
  of a seller is lower.
- **A deal ends as soon as the offers meet or cross,** and no sooner. Every deal ends.
- **Enough is revealed.** Every ledger that's set has a solution, and no other habit for anyone, or
  other price anywhere, fits what's shown. The setter gets there by trial: this rule is checked on
  every call, by a check that's proved sound, and a ledger that fails is drawn again. That the
  setter finishes is only tested, for all 2,997 ledgers.
- **A proved habit unlocks other deals.** Settling a deal proves both of its habits, and from then
  on no other habit is tried for those two. A habit or a deal that counts as proved is true in every
  solution that fits the ledger. The search for stories finds all that fit a slip, and no others.
- **The judging is fair.** A deal is accepted exactly when the search leaves one story and the
  player has written it, so nothing that could be wrong is accepted. An entry is never marked as a
  mistake while all that's written in its deal agrees with some story. A hint never gives a wrong
  price or habit, or rules out the right habit.

## What's only tested

- The haggling matches a separate, plain model of the cards, for every pair of habits.
- Every ledger fits its slips, and has something to restore in each deal. In a sample of them, most
  deals start locked, and a player can't get stuck, whichever open deal they choose.
- A wrong price is pointed out, hints lead to the answer, and the clerk's sums are right.
- All of the page: the slips, the worksheet, the cards' examples, the ruler, the speech bubbles, the
  final accounts, links, saving, damaged saves, two tabs, small screens and random clicking.

## The code

- site/src/rules has the habits, the search, the setter and the judging, with no vars or views.
- site/src/words has what the page says: the working, the advice and the hagglers' lines.
- site/src/views draws it, in HTML and SVG. session.stet holds the game that's being played, and
  shelf.stet says which ledger that is.

Saves and links name a ledger by its level and number alone. So a change to the setter that alters
what it draws also changes everyone's ledgers, and a test pins a few of them.

It uses Stet's look, icons, dialog, toasts, menus and tooltips. These parts were left:

- extra/data_table: the ledger is a fixed board of four by four, with nothing to sort or filter, and
  it has to keep that shape on a phone.
- tabs: the levels are links, each with an address of its own.
- shortcuts and extra/undo: there are few commands, and an entry is undone by typing over it.
