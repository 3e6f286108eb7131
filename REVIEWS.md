# Reviews

## 2027-01-07, at 9416b34
One minor bug, on the screen. I found no wrong buyer, price or note, and no leak, panic or lost data.

### Bug: at 80 columns, a raise can squeeze the names and amounts out of the written bids
Open this sale in a terminal of 80 columns. Its amounts are ordinary ones in rupiah.

| File | Rows, after the headings |
|-|-|
| sale.csv | `H,T,IDR` |
| increments.csv | `0,100000000` |
| bidders.csv | `1,Ann Lee,2000000000` and `2,Bob Ray,` |
| lots.csv | `1,Jug,500000000,` |
| written.csv | `1,1,1000000000,2026-12-01 09:00`, `1,1,1500000000,2026-12-03 09:00` and `1,2,1200000000,2026-12-02 09:00` |
| live.csv | None |

The clerk should be able to tell who raised, and to what. The ticket says that the list shows the
client, marked "raised", and that the screen quotes the latest maximum. README.md says that the
screen shows everyone's names and limits. The program shows no name, and cuts every amount:

    …                 Maximum     Budget left Now
    … raised IDR 1,500,000,0… IDR 2,000,000,… can bid
    …        IDR 1,200,000,0…               - can bid

Without Ann's first row, it shows "Ann …", "Bob …" and the whole amounts. With every amount a tenth
of the size, the raise cuts "Ann Lee" and "Bob Ray" to "A…" and "B…". The steps and the notes still
give names and amounts in full.

### For the owner to decide
I saw each of these, and none breaks a written rule.

1. **A raise ranks from its own time, above the old maximum.** This is the open question in NOTES.md.
   Ann leaves £600, Bob leaves £900, and Ann raises to £900. Bob wins, and Ann is told that his bid
   "was in our book before yours". She did bid first, and the note doesn't say that it means her raise.
2. **A correction made while the program is open is ignored, with no warning.** I changed the buyer
   in results.csv to Ann, and pressed `s`. The top line still said "All lots agree", and Ann's saved
   note said that she'd lost. Neither README.md nor the screen says to restart after an edit.
3. **Without a log, a note can call a bid refused that was taken,** even if the results agree.
   README.md warns of this. Ann leaves £900 and Bob £700, and the room hears Ann £500, Cy £600 and
   Ann £700. Nothing is held, and Cy is told that his £600 "could not be taken, because the bidding
   had already reached £700".
4. **A live bidder can lose to a lower bid.** Cy bids £600 and then £1,000, and Bob bids £700. Cy's
   second bid is refused because he leads, so Bob wins at £700.
5. **Some mistakes in the files go unnoticed.** A bidders.csv that's cut short in its last budget is
   read as a smaller budget, and the note says "only £65 of your budget was available". Where file
   names are case-sensitive, Results.csv is ignored, so nothing is queried and no note is held.
6. **A very large save freezes the screen,** with no sign of progress, and Ctrl-C doesn't stop it.
   With 10,000 lots and 300,000 bids, 2,000 notes took 4 s, 20,000 took 25 s and 94,000 took 109 s.
7. **A file can't be a link to one outside the sale's folder,** such as an increments.csv that all
   sales share. The sale is refused, with advice about package.stet that a clerk can't use.

### What I tried
- 1,500 random sales through the built program, half of them with logs and results. They had raises,
  tied times, budgets, reserves, uneven increments and clients who also bid live. I compared the
  saved notes and held.txt with a separate model of NOTES.md, and nothing differed.
- About 50 odd files: byte-order marks, line endings, stray quotes, short and long rows, repeated
  headings, names in other scripts, odd numbers and times, and amounts of 10^18.
- The keys in a real terminal, resizing down to 3 by 2, a lot of nine million steps, and a note of
  10,000 lost lots.
- Six saves at once, a sale's folder reached by a link or removed while open, and save names that
  were taken by a file or a broken link.
