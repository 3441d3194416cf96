# Reviews

## 2027-01-09, at bf1f820

**No bug was found.**

### What was tried

- **Every ledger.** A separate solver, written for this review, finished all 3,996 from their slips
  alone, with the setter's habits. No two ledgers are alike.
- **Whole games.** The built page was played in Chromium through 17 random ledgers, at all four
  levels, with a random mix of typing, hints, right and wrong proofs, Settle the sums and reloads.
  The slips, the counts of stories and habits, the deals unlocked and the finale's figures all
  matched that solver.
- **Doing something twice.** Double clicks on Shake on it, Prove it and Next deal, and double taps
  and a held Enter on Settle the sums, from 375 to 1366 wide.
- **Changing an earlier entry.** An opening offer of 99, 1 and 30, with Clerk after each. A ledger
  with 1 or 99 in every blank. Signs, spaces, zeros and other scripts' digits in a price.
- **Saves.** Cut-off and damaged ones, storage that's really full or blocked, two tabs, Start over
  in the other tab, Back while Start over is asking, and odd addresses.

No screen reader was tried, and no browser but Chromium.

### For the owner to decide

README.md names these gaps. Each was tried, and could hurt a player.

1. **A killed browser loses recent work, and doesn't say so.** In Apprentice No. 1, Ada was proved,
   and Chromium was killed ten seconds later. The ledger came back blank.
2. **Rub out has no question and no undo, and it's beside Hint.** It also clears prices that hints
   gave. In Auditor No. 412, getting such a price back cost another hint.
3. **A friend's link moves your bookmark.** After work on Auditor No. 412 and a link to No. 7, the
   page opens at No. 7. The work is kept, but nothing says which ledgers have any.
4. **One damaged part of a save blanks the whole ledger.** The page says so, and the old text is
   kept, but a player has no way to get at it.

These are smaller, and README.md doesn't name them.

5. **A tab whose save failed stops saving if another tab then saves that ledger,** even once there's
   room. It goes on saying that it couldn't save, and asks before you leave. The other tab's work
   is safe, but isn't shown in this one.
6. **On a short phone, the finale opens scrolled to its foot.** At 375 by 553, "The books balance!"
   and the count of hints are out of sight until you scroll up. At 390 by 664 they show.
7. **A double click on Prove it hides the answer that cost a hint.** With Two coins penciled for Ada
   in Apprentice No. 1, the slip that rules it out is replaced by "Pencil in a habit for Ada first."
8. **Two tabs that press Settle the sums at the same instant both take the credit.** The save and
   the score are right. It took a script to press them so close together.

### What's called proved

In a scratch copy, Shake on it was made to refuse one deal always, Hint to answer for the wrong deal
and clear every cross, Clerk to skip the seller, and a refused proof to clear everyone's pencil. All
182 claims were still proved. The committed code does none of these things, but README.md read as
if the proofs ruled them out.

## 2027-01-09, a second review, at 48b8d71

**Two bugs were found, both in what the page shows.** No wrong price, verdict or save was found.
This review looked where the one above didn't, on the released page in Chromium.

### Bugs

1. **In high contrast, and on paper, the slips lose their blanks.**
   - *Input:* turn on forced colors, as a Windows contrast theme does, and open Magistrate No. 11.
     It opens at Mira's dossier. Pencil in Mirror, and press Prove it.
   - *Right answer:* every lost price shows as a blank. README.md says that a whole offer can't
     vanish: "A lost price leaves a blank, so the number of offers is a clue."
   - *What it did:* no blank is drawn in the dossier or on the board, in a light theme or a dark
     one. Mira's slip with Ada reads 44, 39, 41, like a deal of three offers, though it has four.
     With no way to see where each deal ended, Mirror fits every price on her four slips, as her real
     habit does. Prove it refuses Mirror, and counts a hint. In 139 of the 999 Magistrate's ledgers,
     the dossier that opens can't be decided from what's drawn. A slip's blanks show only while its
     own deal is the one that's showing.
   - Auditor No. 5, printed to PDF without background graphics, has no blanks on its board either.
2. **In a short window, a solved bargain plays out of sight.**
   - *Input:* on a phone held sideways, 844 by 340, open Apprentice No. 1. Choose Mirror for Cleo
     and Round fives for Otto, type 40, and press Shake on it. Then press Replay.
   - *Right answer:* the player sees the bubbles. SPEC.md says that "solved bargains play out in
     speech bubbles", and Replay is there to show them.
   - *What it did:* both times, the bubbles played over 250 pixels above the top of the window. Only
     the worksheet's rows lit up. To see a bubble, you have to scroll up while they're playing. They
     were also wholly out of sight at 667 by 331, 960 by 540, 1093 by 500 and 340 by 500. The upper
     one was cut off at 375 by 553 and 1280 by 585. Both showed at 390 by 664 and 1366 by 641.

### What else was tried

- **The worksheet's words.** 3,840 deals with right, wrong and missing pencil marks, against a model
  written for this review. The gaps, concessions, rounding, ticks and first mistakes all matched.
- **Replay.** In 128 deals, every bubble had the right speaker and price, and fitted the scene.
- **A long sitting.** All 3,996 ledgers were opened by the arrow, with no reload within a level.
  Each has one solution. The slowest took half a second, and the heap ended at 5 MB or less.
- **Other ways to type.** An input method, Ctrl+Z across deals, and a deal by the keyboard alone.
- **Hosting and history.** The site in a subfolder, Back from another page after a second tab's save,
  storage cleared during play, Back or Forward with the help or a menu open, and No. 999's finale.
- **Display settings.** Dark mode, large type, touch, and the accessibility tree.

Phones and forced colors were emulated. No screen reader was tried, and no browser but Chromium.

### For the owner to decide

The eight points above still stand. These are new.

1. **Opening the page overwrites another app's `bookmarks` on the same site.** The page can be
   served from any folder, and its keys in local storage have no prefix. A neighbor's list was
   replaced with no press or notice. Its text was kept, under `bookmarks.unread`.
2. **The worksheet doesn't tell a screen reader whose a surviving price is.** In Bookkeeper No. 1,
   Ada's second offer to Suki is just "43" in the accessibility tree. Only the blanks are named.
3. **On a phone, the notice of a failed save covers Hint, Clerk and Shake on it,** at 390 by 664.
   Once it's dismissed, the next save that fails shows no notice.
4. **On a small phone, the habit menu opens scrolled to its foot.** At 320 by 568, an Auditor's first
   four habits are out of sight. At 667 by 320, the first eight are.
