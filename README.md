# How the Lot Was Won

A terminal program for an auction clerk. It replays a sale's written, telephone and room bids,
explains each price step, and drafts a note for everyone who lost a lot.

    stet build
    tmp/main sample

In the sample, Edith Varga asks why lot 1 sold to someone else for the £1,500 that she offered.
Press Space to watch it happen, and `n` to read her note:

    It sold for £1,500. Your written maximum was £1,500. Another written bid
    was also good for £1,500, and it had priority because it was in our book
    before yours. The next bid would have been £1,600, which is more than we
    could bid for you.

## Keys
| Key | What it does |
|-|-|
| Right or Space, Left | Go one step forward or back, and on into the next lot |
| Enter | Skip to the hammer |
| Up, Down, Page Up, Page Down, Home, End | Choose a lot or a note, or scroll |
| Tab | Move to the next panel, to scroll it |
| `n`, `l` | Show the notes, or the lots |
| `c` | Go to the hammer of the next queried lot |
| `/` | Find a lot or a note, by number or by name |
| `s` | Save all the notes that aren't held in a new folder inside the sale's: notes-1, then notes-2 |
| `q` | Quit |

The screen is for the clerk, and shows everyone's names and limits. The saved notes are for bidders.
A written bid is marked `can match` when it's about to take over from a later one at the same price.
Where a line is too narrow for a written bid's name and amounts, each on that lot takes two lines.
Until every note is in it, a save's folder has a name like notes-1-unfinished, so that's what a save
leaves if it fails or is cut short. Press `s` again for a whole set in a new folder.

After you correct a file, quit and open the sale again. If any of the eight files below has changed
since the sale was opened, or has appeared, gone or become unreadable, `s` names one and saves
nothing. Other files in the folder don't count.

## A sale
A sale is a folder of six comma-separated UTF-8 files, like those in sample/. Amounts are whole
numbers in plain digits. A mistake is reported with its file and line.

| File | Columns | |
|-|-|-|
| sale.csv | house, title, currency | One row |
| increments.csv | from, step | In rising order, starting from 0 |
| bidders.csv | paddle, name, budget | One paddle number for each person. The budget may be empty |
| lots.csv | lot, title, opening, reserve | In the order sold. The reserve may be empty |
| written.csv | lot, paddle, maximum, received | Received as in `2026-12-01 09:15`. A raise is another row |
| live.csv | lot, paddle, amount, via | In the order made, via `room` or `telephone` |

It may also have these two.

| File | Columns | |
|-|-|-|
| results.csv | lot, paddle, price | One row for every lot, in any order. Paddle and price are empty if it wasn't sold |
| log.csv | lot, paddle, amount, via | In place of live.csv, and only with results.csv. Every bid in the order called, via `room`, `telephone` or `written` |

NOTES.md has the saleroom's rules. A sale of 10,000 lots and 300,000 bids opens in under a second.
Every price step is kept in memory, which takes up to 50 MB for each million. A sale of more than
ten million steps is refused, with the number of the lot that took it past that.

## Recording a raise
When a client raises a maximum, leave their row in written.csv as it is. Add another, anywhere in
the file, with the new maximum and the time of their call:

    lot,paddle,maximum,received
    1,11,600,2026-12-01 09:00
    1,11,900,2026-12-03 09:00

The house bids up to the latest maximum. The lot lists the client once, where their first row puts
them, marked "raised". If they lose the lot, its paragraph in their note ends "You had raised your
maximum from £600 to £900."

In a tie, the client keeps the place that they had, at the prices that they already covered. Above
those they rank from the time of the raise. So against a bid left on 2 December, this client has
priority up to £600, and the other has it at any higher price that both cover.

The sale is refused if two of a client's rows on one lot have the same time, or if the later one's
maximum isn't higher. There's no way to lower or withdraw a bid.

## Checking a sale against its log and results
**Without a log, the order of bids is a reconstruction.** The replay runs the written bids first,
but an auctioneer mixes them with the room's. The replay's standing bid may then be a reserve or a
maximum that the room never heard, so a note gives no figure for one, except the hammer price. A
lower offer just "was below the price that it sold for". Results catch a wrong buyer or price, but
only a log gives the true order. These limits remain:

- Without a log, a note can call a bid refused that was taken.
- Without results, the hammer price is a reconstruction too. It may be wrong, and may be a reserve or
  a maximum that nobody called.
- Even with a log, a half step that the auctioneer took is called refused.

The second sample has a log and results.

    tmp/main sample-with-log

A `written` row in its log is the house's bid for that client, and the house adds no bid until a
lot's rows run out. Then it carries on, and the screen marks those steps "not in the log", as on lot
2, where Hugo Bellamy's earlier bid takes over at £700. A written row is refused if it's over the
client's maximum or remaining budget, on top of their own bid, or at a wrong price.

With results, a lot is queried if:
1. the replay's buyer or price, or whether it sold, differs from its result;
2. a written row was refused; or
3. the replay leaves it unsold, although a written bid covered the opening price and the reserve
   within its budget.

The top line counts the queried lots, and the list marks them. Press `c` to see lot 3's hammer, with
its result and the reason. It was knocked down to Kenji Mori for £500, although Noor Rahman had left
£1,000. Budgets always follow the replay, so that counts as £600 of hers.

A note is held for everyone who bid on a queried lot or is its recorded buyer. The notes screen
shows their queried lots in place of a draft. A save writes the other notes, and lists the held ones
for the clerk in held.txt:

    paddle 14: lot 3
    paddle 23: lot 3

## What's proved
The proofs are about the replay of the sale as it was loaded, which may differ from what happened in
the saleroom. They hold with or without a log, except where they say. They don't rule out a panic.

**Limits**
- Every replay ends, and none of more than ten million steps is shown.
- The house never bids past a client's latest maximum.
- Each of a client's written bids on a lot is later and higher than their last. The lot's book takes
  any bid that keeps that true, and no other.
- No bid is taken that's over its bidder's remaining budget, and nobody's purchases add up to more
  than their budget.
- The house never bids on top of a client's own bid. A live bidder can do so only to come up to
  the reserve.

**Who wins, and for how much**

Of two written bids, the earlier is the one received first, or entered first if their times are the
same. At each price, a client who raised counts from the earliest of their rows that covers it.

- A written bid never wins at a price that an earlier one could pay.
- A written bid never loses while its maximum and its remaining budget both cover a step price above
  the hammer price.
- The asking price is the lowest step price above the standing bid, or the reserve if that comes
  sooner. With no bid yet, it's the opening price.
- The house bids exactly the asking price. It bids more only to go to the reserve, and less only to
  take over from a later written bid at the same price. Unless a log's row names the client, it bids
  for the earliest who doesn't lead and can pay the asking price, or in a takeover the standing one.
- Without a log, a written bid that wins pays the opening price, the reserve, a price that another
  written bid was good for, or at most the next step price over a live bid or an earlier written one.
- Every live bid is heard once, in order. Without a log, that's when the house has nothing to add.
  It's taken unless it's over budget, below the asking price or on top of the bidder's own, and the
  reason that's recorded for a refusal is true.
- A log's rows are each heard once, in order, before the house adds anything. A written row is taken
  unless it's over the maximum or the budget, on top of the client's own bid or at a wrong price,
  and the reason that's recorded is the first that applies.
- No lot sells below its reserve, or for less than a bid that was taken. None goes unsold if a live
  bid covered both the reserve and the opening price, within its budget. Without a log, the same
  goes for a written bid.

**Results**
- A lot with a result is queried just when one of the three reasons applies.
- A note is held just for those who bid on a queried lot or are its recorded buyer, with those lots
  in sale order. A held note is never saved.
- The facts that a saved note is written from agree with the results on whether each of its lots
  sold, its price, and what the reader bought. Putting them into words is only tested.
- After a save that succeeds, everyone who lost a lot by the results has a saved note or a held one.
  That held.txt has the right line for each held note is only tested.

**Notes**
- No reserve, and nobody else's name, maximum or budget, changes a letter of a note while these
  facts stay the same:
  - the catalogue and the increments;
  - its reader's own name, bids and budget;
  - whether the sale has a log;
  - whether each of their live bids was taken or why not, and whether any bid stood before it;
  - each lot's hammer price, whether they won it, and whether the winning bid came in writing, from
    the room or by telephone;
  - with a log, the price that stood before each of their live bids, and whether they held the bid
    just before the last one. Working out who held it is only tested.
- An unspent maximum or budget doesn't show through those facts either. It could be another amount,
  and every step and everyone else's note would be the same, so long as on each lot:
  - the winner's still covers the hammer price;
  - a loser's gives the same yes or no to the reserve, and to each price that was asked or bid. So
    does any maximum of the winner's that was below the hammer price, such as one that they raised;
  - anyone's budget gives the same yes or no to each of their own live bids, even a refused one.
    With a log, their maximum and budget do the same for each of their written rows.
- Everyone who lost a lot in the replay has a draft unless their note is held, and nobody else does.
  It's written from a true and complete list of the lots that they lost and bought. That has each
  lost lot once, with their latest maximum, and their first if they raised it.
- A save that succeeds has written each of those drafts, and held.txt if any note is held. The
  program writes no other file.
- A save makes its folder only after it has read again each file that the sale was read from and
  found the same contents, and has found that none of the others is there. That it remembers the
  right contents and looks in the right folder is only tested, as is that an unchanged sale is saved.
- A save renames its folder only after each of those files has been written without a failure.
  That it writes to and renames the right folder is only tested.

Prices that were called in the saleroom aren't secret. One may be the same figure as the reserve, or
as a maximum that was bid in full. Titles are quoted as they are, even if they name someone.

## What's only tested
- The wording of the notes. In 2,000 random sales, and 2,000 more with logs, every sentence about a
  lost lot is checked against the records, and none of its reasons may be missing. The sales vary in
  openings, increments, reserves, budgets, times received, raises, and room and telephone bids. The
  saved folders of 500 with logs are read back, and compared with their results.
- That without a log, the only figures in a lost lot's paragraph are its reader's offers, maximums
  and remaining budget, the opening price, the hammer price and the next bid after it. It's proved
  that the facts that it's written from have no standing bid's figure.
- That without a log a written bid pays the very least that would win, which is compared with a
  plain model.
- That a further raise by a written bid that won anyway changes no step and no note.
- That a sale is refused as too long only if it is, and that the right lot is named.
- Reading the files. That includes the times received, entering written bids in the order of their
  rows, which mistake is named for a row that isn't a raise, refusing increments that aren't in
  rising order, that every lot has one result, and the line that's given for a mistake.
- The screen and its commentary, including what's called a short step, the marks and the counts, and
  that the written bids fit in 80 columns.
- The names of the saved files and folders, and what an unfinished save leaves. A save is tried with
  a failure, a kill and a power cut at each point on a simulated disk, and the built program gets a
  hang-up and a kill.
- That a save looks each bidder up correctly in the list of held notes. The list itself is proved.
