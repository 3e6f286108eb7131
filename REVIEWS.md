# Reviews

## 2027-01-07, at 9416b34
One minor bug, on the screen. I found no wrong buyer, price or note, and no leak, panic or lost data.

### Bug: at 80 columns, a raise can squeeze the names and amounts out of the written bids
Open this sale in a terminal of 80 columns. Its amounts are ordinary ones in rupiah.

| File | Rows, after the headings |
|-|-|
| sale.csv | `H,T,IDR` |
| increments.csv | `0,100000000` |
| bidders.csv | `1,Ann Lee,2000000000` and `2,Bob Ray,` |
| lots.csv | `1,Jug,500000000,` |
| written.csv | `1,1,1000000000,2026-12-01 09:00`, `1,1,1500000000,2026-12-03 09:00` and `1,2,1200000000,2026-12-02 09:00` |
| live.csv | None |

The clerk should be able to tell who raised, and to what. The ticket says that the list shows the
client, marked "raised", and that the screen quotes the latest maximum. README.md says that the
screen shows everyone's names and limits. The program shows no name, and cuts every amount:

    …                 Maximum     Budget left Now
    … raised IDR 1,500,000,0… IDR 2,000,000,… can bid
    …        IDR 1,200,000,0…               - can bid

Without Ann's first row, it shows "Ann …", "Bob …" and the whole amounts. With every amount a tenth
of the size, the raise cuts "Ann Lee" and "Bob Ray" to "A…" and "B…". The steps and the notes still
give names and amounts in full.

### For the owner to decide
I saw each of these, and none breaks a written rule.

1. **A raise ranks from its own time, above the old maximum.** This is the open question in NOTES.md.
   Ann leaves £600, Bob leaves £900, and Ann raises to £900. Bob wins, and Ann is told that his bid
   "was in our book before yours". She did bid first, and the note doesn't say that it means her raise.
2. **A correction made while the program is open is ignored, with no warning.** I changed the buyer
   in results.csv to Ann, and pressed `s`. The top line still said "All lots agree", and Ann's saved
   note said that she'd lost. Neither README.md nor the screen says to restart after an edit.
3. **Without a log, a note can call a bid refused that was taken,** even if the results agree.
   README.md warns of this. Ann leaves £900 and Bob £700, and the room hears Ann £500, Cy £600 and
   Ann £700. Nothing is held, and Cy is told that his £600 "could not be taken, because the bidding
   had already reached £700".
4. **A live bidder can lose to a lower bid.** Cy bids £600 and then £1,000, and Bob bids £700. Cy's
   second bid is refused because he leads, so Bob wins at £700.
5. **Some mistakes in the files go unnoticed.** A bidders.csv that's cut short in its last budget is
   read as a smaller budget, and the note says "only £65 of your budget was available". Where file
   names are case-sensitive, Results.csv is ignored, so nothing is queried and no note is held.
6. **A very large save freezes the screen,** with no sign of progress, and Ctrl-C doesn't stop it.
   With 10,000 lots and 300,000 bids, 2,000 notes took 4 s, 20,000 took 25 s and 94,000 took 109 s.
7. **A file can't be a link to one outside the sale's folder,** such as an increments.csv that all
   sales share. The sale is refused, with advice about package.stet that a clerk can't use.

### What I tried
- 1,500 random sales through the built program, half of them with logs and results. They had raises,
  tied times, budgets, reserves, uneven increments and clients who also bid live. I compared the
  saved notes and held.txt with a separate model of NOTES.md, and nothing differed.
- About 50 odd files: byte-order marks, line endings, stray quotes, short and long rows, repeated
  headings, names in other scripts, odd numbers and times, and amounts of 10^18.
- The keys in a real terminal, resizing down to 3 by 2, a lot of nine million steps, and a note of
  10,000 lost lots.
- Six saves at once, a sale's folder reached by a link or removed while open, and save names that
  were taken by a file or a broken link.

## 2027-01-07, at 75e9b22
The code is as it was for the review above, so this one looked elsewhere. One minor bug, in the
reports of mistakes. I found no wrong buyer or price, and no panic or lost data. The first point for
the owner matters more than the bug.

### Bug: two mistakes in a file are reported with no line, or the wrong one
README.md says that a mistake is reported with its file and line. Both sales are rightly refused.

| Input | The right line | What the program says |
|-|-|-|
| bidders.csv has 50 plain rows, and then `99,Inês,` in Windows-1252 | 52 | "it isn't UTF-8 text", with the file but no line, so the clerk has to hunt for one letter |
| sale.csv has two blank lines, and then the headings `house,title,currenc` | 3 | "line 1: there's no column headed currency" |

### For the owner to decide
I saw each of these. Unless it says otherwise, there's one lot, which opens at £500, and the step is
£100. Ann's and Bob's bids are written, with Ann's first, and Cy and Dee bid in the room.

1. **Without a log, a note can quote a reserve or a maximum that the room never heard.** README.md
   warns of a wrong price, but not that it may be a secret one. In both of these sales Ann leaves
   £2,000 and buys for £1,000, the results agree, and nothing is held.
   - The reserve is £850. The room hears Dee £500, Ann £600, Cy £700, Ann £800, Cy £900 and Ann
     £1,000. Dee's saved note says that "the bidding had already reached £850".
   - There's no reserve, and Bob leaves £700. The room hears Dee £500, Cy £900 and Ann £1,000, so
     none of Bob's maximum is spent. Dee's saved note says that "the bidding had already reached £700".

   The note doesn't say what the figure is, and with a log it isn't there. I haven't called this a
   bug, since the same files could come from a sale in which the house did bid first. But the spec
   forbids revealing an unspent maximum, and NOTES.md excuses only a price that the room heard.
2. **The lots screen can't tell apart two people with the same name,** since it shows no paddles.
   Paddles 1 and 2 are both John Smith, each leaves £700, and the result is the later one at £700.
   The hammer says "Sold to John Smith for £700", "Recorded result: sold to John Smith for £700" and
   "Queried: the replay differs from the result". Both notes are held, so they give no clue either.
3. **Even with a log, a note can call a bid refused that the auctioneer took.** He allows a half step:
   Cy £500, Dee £550, and a third bidder buys at £600. All lots agree, and Dee's saved note says that
   her £550 "could not be taken". That's as the rules have it, but README.md warns of it only without
   a log.
4. **A save follows the folder's name, and not the sale.** With a sale open, I renamed its folder and
   put another sale in its place. `s` saved the first sale's notes as notes-1 of the second.
5. **A thousands comma can go unnoticed if the file has a spare column.** Under the headings
   `paddle,name,budget,note`, the row `1,Ann,2,000` is a budget of £2. Her lot goes unsold, and her
   note says "only £2 of your budget was available".
6. **Two small things on the screen.** A paddle that's entered as `012` becomes 12, and a search for
   `012` finds nothing. After scrolling up from the hammer, Enter doesn't go back to it.

### What I tried
- The screen, which the last review didn't compare with a model. For 3,000 random lots in a real
  terminal, half of them with logs and results, I compared every step's explanation, the hammer, the
  reasons for a query and the list of written bids at the hammer with a separate model of NOTES.md.
  Nothing differed.
- 2,500 random keys on 60 lots at 80 by 24, mixing steps, scrolling, Tab, `c`, notes and searches, and
  checking the lot and step after each. Also typing ahead, holding `s` down, Ctrl-Z, and pipes.
- Saves on a disk that acts like a network share or a memory stick, with no exclusive rename, hard
  links or locks. They succeeded. Saves with a size limit, a failing sync or a read-only disk said
  that they'd failed.
- The folder given as `.`, as `..` and by odd names, and results.csv as a broken link or a folder.
  About 50 more odd cells and files, such as `1.500`, `null`, `#1`, UTF-16 and semicolons.
- 5,000 written bids on one lot, and 1,000 rows of increments with 10,000 lots. Each loaded in a second
  or less. A runaway pair of maximums behind 198 other bids was refused in 8 s.
