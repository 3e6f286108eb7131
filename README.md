# How the Lot Was Won

This is a terminal program for an auction clerk who has to tell a bidder why they lost. It replays a
sale's written, telephone and room bids, explains each price step, and drafts a note for everyone
who bid on a lot and didn't get it. One note covers all of a person's lost lots, and lists what they
bought.

## Try it
Build the program, and open the sample sale:

    stet build
    tmp/main sample

Edith Varga has asked why lot 1 sold to someone else for the £1,500 that she offered. Press Space a
few times to watch the bidding, and then `n` to read her note. It says this about the lot:

    It sold for £1,500. Your written maximum was £1,500. Another written bid
    was also good for £1,500, and it had priority because it was in our book
    before yours. The next bid would have been £1,600, which is more than we
    could bid for you.

Press `s` to save all the notes, and `q` to quit. Hers is in sample/notes-1/paddle-11.txt. The saved
notes are for the bidders, but the screen is for you alone, since it shows everyone's names and
limits.

## Keys
| Key | What it does |
|-|-|
| Right or Space, Left | Go one step forward or back, and on into the next lot |
| Enter | Skip to the hammer |
| Up, Down, Page Up, Page Down, Home, End | Choose a lot or a note, or scroll |
| Tab | Move to the next panel, to scroll it |
| `n`, `l` | Show the notes, or the lots |
| `c` | Go to the hammer of the next queried lot |
| `/` | Find a lot or a note, by number or by name |
| `s` | Save the notes |
| `q` | Quit |

## A sale's files
A sale is a folder of six comma-separated UTF-8 files, like those in sample/. Amounts are whole
numbers in plain digits. If the program finds a mistake, it names the file and the line, and doesn't
open the sale.

| File | Columns | |
|-|-|-|
| sale.csv | house, title, currency | One row |
| increments.csv | from, step | In rising order, starting from 0 |
| bidders.csv | paddle, name, budget | One paddle number for each person. The budget may be empty |
| lots.csv | lot, title, opening, reserve | In the order sold. The reserve may be empty |
| written.csv | lot, paddle, maximum, received | Received as in `2026-12-01 09:15`. A raise is another row |
| live.csv | lot, paddle, amount, via | In the order made, via `room` or `telephone` |

It may also have these two.

| File | Columns | |
|-|-|-|
| results.csv | lot, paddle, price | One row for every lot, in any order. Paddle and price are empty if it wasn't sold |
| log.csv | lot, paddle, amount, via | In place of live.csv, and only with results.csv. Every bid in the order called, via `room`, `telephone` or `written` |

## How the bidding is replayed
The first asking price is the lot's opening price. After that, it's the lowest step price above the
standing bid, or the reserve if that comes sooner. Without a log, the house bids first for its absent
clients, and the next live bid is heard only when the house has nothing to add.

Of two written bids, the earlier is the one received first, or listed first if their times are the
same. If the later one reaches the last price that both can pay, the earlier takes over at that
price, and the screen marks it "can match" just before it does. NOTES.md has the rest of the
saleroom's rules.

### Recording a raise
When a client raises a maximum, leave their row in written.csv as it is. Add another, anywhere in
the file, with the new maximum and the time of their call:

    lot,paddle,maximum,received
    1,11,600,2026-12-01 09:00
    1,11,900,2026-12-03 09:00

The house bids up to the latest maximum. The lot lists the client once, where their first row puts
them, marked "raised". If they lose the lot, its paragraph in their note ends "You had raised your
maximum from £600 to £900." The sale is refused if two of a client's rows on one lot have the same
time, or if the later one's maximum isn't higher.

At each price, a client ranks by the earliest of their rows that covers it. So against a bid left on
2 December, this client has priority up to £600, and the other has it at any higher price that both
cover.

### Checking a sale against its log and results
Results catch a wrong buyer or price, and a log gives the true order of the bids. The second sample
has both:

    tmp/main sample-with-log

A `written` row in its log is the house's bid for that client, and the house adds no bid until a
lot's rows run out. Then it carries on as it does without a log, and the screen marks those steps
"not in the log", as on lot 2, where Hugo Bellamy's earlier bid takes over at £700. A written row is
refused if it's over the client's maximum, over their remaining budget, on top of their own bid or at
a wrong price. The first of those that applies is given as the reason.

With results, a lot is queried if:
1. the replay's buyer or price, or whether it sold, differs from its result;
2. a written row was refused; or
3. the replay leaves it unsold, although a written bid covered the opening price and the reserve
   within its budget.

The top line counts the queried lots, and the list marks them. Press `c` to see lot 3's hammer, with
its result and the reason. It was knocked down to Kenji Mori for £500, although Noor Rahman had left
£1,000. Budgets always follow the replay, so that counts as £600 of hers.

A note is held for everyone who bid on a queried lot or is its recorded buyer. The notes screen
shows their queried lots in place of a draft.

## Saving the notes
Each save makes a new folder inside the sale's, first notes-1 and then notes-2, and changes nothing
that was there before. It writes every note that isn't held, and lists any held ones in held.txt:

    paddle 14: lot 3
    paddle 23: lot 3

Until all of that is written, the folder has a name like notes-1-unfinished, so that's what a save
leaves if it fails or is cut short. Press `s` again for a whole set in a new folder.

After you correct a file, quit and open the sale again. If any of a sale's eight files has changed
since it was opened, or has appeared, gone or become unreadable, `s` names one and saves nothing.
Other files in the folder don't count.

## Limits to know about
**The replay can differ from what happened in the saleroom.**
- Without a log, the order of the bids is a reconstruction, since an auctioneer mixes the written
  bids with the room's. A note can then call a bid refused that was taken. The replay's standing bid
  may be a reserve or a maximum that the room never heard, so a note gives no figure for one, except
  the hammer price.
- Without results, the hammer price is a reconstruction too. It may be wrong, and may be a reserve or
  a maximum that nobody called.
- Even with a log, a half step that the auctioneer took is called refused.
- A live bidder's jump on top of their own bid is refused unless it comes up to the reserve, so they
  can lose to a lower bid.
- There's no way to lower or withdraw a written bid.

**A note may repeat what's public.**
- Prices that were called in the saleroom aren't secret. One may be the same figure as the reserve,
  or as a maximum that was bid in full.
- Titles are quoted as they are, even if they name someone.

**The files need care.**
- Some mistakes can go unnoticed. A file that's cut short in its last cell may be read as a smaller
  amount, and so may `2,000` if the file has a spare column after it. A misnamed Results.csv may be
  ignored, and then no lot is queried and no note is held.
- A sale's file can't be a link to one outside its folder.
- The files are checked only as a save starts, so a change during the save isn't seen.

**The screen and the size of a sale have limits too.**
- The lots screen shows no paddles, so two people with the same name look alike.
- The screen waits while a save runs, which can take minutes for tens of thousands of notes.
- A sale of 10,000 lots and 300,000 bids opens in under a second, but every price step is kept in
  memory, which takes up to 50 MB for each million. A sale of more than ten million steps is refused,
  with the number of the lot that took it past that.

## What's proved, and what's only tested
What's proved holds for every sale, and what's tested holds for the sales that were tried. The proofs
are about the replay of the sale as it was loaded, and they don't rule out a crash. They hold with or
without a log, except where this says. `stet prove --list-claims` prints them all in full.

### Proved
**Nobody is bid too far.** The house never bids past a client's latest maximum, or on top of their
own bid. No bid is taken that's over its bidder's remaining budget, and nobody's purchases add up to
more than their budget. The asking price is as described above, and the house bids just that, except
to go to the reserve or to take over from a later written bid. Without a log, a written bid that
wins pays the opening price, the reserve, a price that another written bid was good for, or at most
one step over a bid that it had to beat.

**The right bidder wins.** A written bid never wins at a price that an earlier one could pay, and
never loses while it could pay a step price above the hammer price. A client's raises are always
later and higher than their last bid. Every live bid and every row of a log is heard once, in order,
and is refused only for a true reason. No lot sells below its reserve, or for less than a bid that
was taken. None goes unsold if a live bid covered its reserve and opening price within its budget.
Without a log, the same goes for a written bid. Every replay ends, and none of more than ten million
steps is shown.

**Doubtful notes are held.** A lot with a result is queried just when one of the three reasons
applies. A note is held just when its reader bid on a queried lot or is its recorded buyer, and a
held note is never saved. After a save that succeeds, everyone who lost a lot by the results has a
saved note or a held one.

**Notes are written from true facts.** Everyone who lost a lot in the replay has a draft unless
their note is held, and nobody else does. Its facts are a true and complete list of the lots that
they lost and bought. Without a log, the facts have no standing bid's figure. For a saved note, they
also agree with the results on whether each lot sold, its price, and what the reader bought.

**Notes keep secrets.** No reserve, and nobody else's name, maximum or budget, changes a letter of a
note while these stay the same:
- the catalogue, the increments, and whether the sale has a log;
- the reader's own name, bids and budget;
- whether each of their live bids was taken or why not, and whether any bid stood before it;
- each lot's hammer price, whether they won it, and whether the winning bid came in writing, from
  the room or by telephone;
- with a log, the price that stood before each of their live bids, and whether they held the bid just
  before the last one.

Nor does an unspent maximum or budget show through those facts. It could be another amount without
changing anyone else's note, so long as three things hold on each lot. The winner's still covers the
hammer price. A loser's, or a winner's earlier maximum below the hammer price, gives the same yes or
no to the reserve and to each price that was asked or bid. And each of a person's own live bids and
logged rows, even a refused one, is within their budget, and a written row within their maximum,
just when it was before.

**A save is whole, or isn't marked as finished.** It makes its folder only after finding the sale's
files as it remembers them, and renames the folder only after writing every draft, and held.txt if
any note is held. The program writes no other file.

### Only tested
- The wording of the notes is checked in 2,000 random sales, and 2,000 more with logs. Every sentence
  about a lost lot must be true, and no reason may be missing. Without a log, it may have no figures
  but the reader's own, the opening price, the hammer price and the next bid. The saved folders of
  500 sales are read back and compared with their results.
- Three things about the bidding are only tested: that without a log a written bid pays the very
  least that would win, that a winner's needless raise changes no step and no note, and who held the
  bid just before the last one.
- Reading the files is only tested. That includes the times received, the order of the rows, and each
  mistake and its line. So is that a sale is refused as too long only if it is, and at the right lot.
- The screen and its commentary are only tested, including that the written bids fit in 80 columns.
- The rest of a save is only tested: that it remembers the right contents, saves an unchanged sale,
  uses the right folder and file names, looks each bidder up correctly among the held notes, and
  gives held.txt the right lines. It's tried with a failure, a kill and a power cut at each point on
  a simulated disk, and the built program gets a hang-up and a kill.
