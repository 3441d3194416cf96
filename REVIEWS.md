# Reviews

## 2027-01-09, at bf1f820

**No bug was found.**

### What was tried

- **Every ledger.** A separate solver, written for this review, finished all 3,996 from their slips
  alone, with the setter's habits. No two ledgers are alike.
- **Whole games.** The built page was played in Chromium through 17 random ledgers, at all four
  levels, with a random mix of typing, hints, right and wrong proofs, Settle the sums and reloads.
  The slips, the counts of stories and habits, the deals unlocked and the finale's figures all
  matched that solver.
- **Doing something twice.** Double clicks on Shake on it, Prove it and Next deal, and double taps
  and a held Enter on Settle the sums, from 375 to 1366 wide.
- **Changing an earlier entry.** An opening offer of 99, 1 and 30, with Clerk after each. A ledger
  with 1 or 99 in every blank. Signs, spaces, zeros and other scripts' digits in a price.
- **Saves.** Cut-off and damaged ones, storage that's really full or blocked, two tabs, Start over
  in the other tab, Back while Start over is asking, and odd addresses.

No screen reader was tried, and no browser but Chromium.

### For the owner to decide

README.md names these gaps. Each was tried, and could hurt a player.

1. **A killed browser loses recent work, and doesn't say so.** In Apprentice No. 1, Ada was proved,
   and Chromium was killed ten seconds later. The ledger came back blank.
2. **Rub out has no question and no undo, and it's beside Hint.** It also clears prices that hints
   gave. In Auditor No. 412, getting such a price back cost another hint.
3. **A friend's link moves your bookmark.** After work on Auditor No. 412 and a link to No. 7, the
   page opens at No. 7. The work is kept, but nothing says which ledgers have any.
4. **One damaged part of a save blanks the whole ledger.** The page says so, and the old text is
   kept, but a player has no way to get at it.

These are smaller, and README.md doesn't name them.

5. **A tab whose save failed stops saving if another tab then saves that ledger,** even once there's
   room. It goes on saying that it couldn't save, and asks before you leave. The other tab's work
   is safe, but isn't shown in this one.
6. **On a short phone, the finale opens scrolled to its foot.** At 375 by 553, "The books balance!"
   and the count of hints are out of sight until you scroll up. At 390 by 664 they show.
7. **A double click on Prove it hides the answer that cost a hint.** With Two coins penciled for Ada
   in Apprentice No. 1, the slip that rules it out is replaced by "Pencil in a habit for Ada first."
8. **Two tabs that press Settle the sums at the same instant both take the credit.** The save and
   the score are right. It took a script to press them so close together.

### What's called proved

In a scratch copy, Shake on it was made to refuse one deal always, Hint to answer for the wrong deal
and clear every cross, Clerk to skip the seller, and a refused proof to clear everyone's pencil. All
182 claims were still proved. The committed code does none of these things, but README.md read as
if the proofs ruled them out.
