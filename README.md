# How the Lot Was Won

A terminal program for an auction clerk. It replays a sale's written, telephone and room bids,
explains each price step, and drafts a note for everyone who lost a lot.

    stet build
    tmp/main sample

In the sample, Edith Varga asks why lot 1 sold to someone else for the £1,500 that she offered.
Press Space to watch it happen, and `n` to read her note:

    It sold for £1,500. Your written maximum was £1,500. Another written bid
    was also good for £1,500, and it had priority because it was in our book
    before yours. The next bid would have been £1,600, which is more than we
    could bid for you.

## Keys
| Key | What it does |
|-|-|
| Right or Space, Left | Go one step forward or back, and on into the next lot |
| Enter | Skip to the hammer |
| Up, Down, Page Up, Page Down, Home, End | Choose a lot or a note, or scroll |
| Tab | Move to the next panel, to scroll it |
| `n`, `l` | Show the notes, or the lots |
| `/` | Find a lot or a note, by number or by name |
| `s` | Save all the notes in a new folder inside the sale's: notes-1, then notes-2 |
| `q` | Quit |

The screen is for the clerk, and shows everyone's names and limits. The saved notes are for bidders.

## A sale
A sale is a folder of six comma-separated UTF-8 files, like those in sample/. Amounts are whole
numbers in plain digits. A mistake is reported with its file and line.

| File | Columns | |
|-|-|-|
| sale.csv | house, title, currency | One row |
| increments.csv | from, step | In rising order, starting from 0 |
| bidders.csv | paddle, name, budget | One paddle number for each person. The budget may be empty |
| lots.csv | lot, title, opening, reserve | In the order sold. The reserve may be empty |
| written.csv | lot, paddle, maximum, received | Received as in `2026-12-01 09:15` |
| live.csv | lot, paddle, amount, via | In the order made, via `room` or `telephone` |

NOTES.md has the saleroom's rules. A sale of 10,000 lots and 300,000 bids opens in under a second.
Every price step is kept in memory, which takes about 50 MB for each million.

## What's proved
For every replay that finishes:
- The house never bids past a client's maximum.
- No bid is taken that's over its bidder's remaining budget, and nobody's purchases add up to more
  than their budget.
- The house never bids on top of a client's own bid. A live bidder can do so only to come up to
  the reserve.
- A written bid never wins at a price that one ahead of it in the book could pay. Putting the book
  in order of arrival is only tested.
- No lot sells below its reserve. None goes unsold if a written bid could pay both the reserve and
  the opening price.

## What's only tested
- That a note gives away no other bidder's name or unspent maximum. In 2,000 random sales, it stays
  the same when those are changed.
- That a note covers every lost lot and gives a true reason, in the same sales.
- That the winner pays no more than needed, which is compared with a plain model for written bids.
- The increments, which live bids are taken, reading the files, the screen and saving the notes.
