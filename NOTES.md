# Notes

## Rules that must always hold
These hold with a log too.

1. The house never bids more for me than my written maximum, or more than the asking price except to
   go to the reserve.
2. No bid of mine is more than what's left of my budget, so my purchases never add up to more.
3. I'm never made to outbid myself.
4. My written bid never loses to a later one at a price that mine could pay, or while my maximum and
   my remaining budget both cover a step price above the hammer price.
5. My live bid is taken if I can afford it, it meets the asking price and I don't already lead.
6. My lot is never sold below its reserve.
7. My note never gives away anyone else's name, unspent maximum or budget, or says what a reserve
   was. Without a log, the only figures in a lost lot's explanation are my own offers, maximums and
   remaining budget, the opening price, the hammer price and the next bid after it.
8. My note explains each lot that I lost, once, and gives the true reason. If I raised my bid, it
   gives my first and latest maximums.
9. No saved note contradicts the results on whether a lot sold, its price, or what its reader bought.
10. If I lost a lot by the results, I have a saved note or a line in held.txt, and never both.
11. A folder that the program names notes-N holds every note of that save, and held.txt if any note
    is held.
12. No save starts from files that have changed since I opened the sale.

## Other rules
These are the ones that neither SPEC.md nor README.md gives.

### Prices and bids
- The increments fix one set of step prices for the whole sale. Each row gives its `from`, and that
  plus each whole number of its `step`, below the next row's `from`.
- A budget counts hammer prices, with no premium or tax. A written maximum binds only the house.
- Of the written bids that can pay the asking price, the house uses the earliest. A log may use any.
- A written bid that can meet the reserve goes straight to it, though a log may climb there by
  steps. Nobody bids for the seller.
- The higher of two written bids pays as little as will win, though a log may cost it more. A
  maximum between two steps isn't bid in full.
- Between a written and a live bid, whoever bids an amount first holds it.
- A live bid may jump past the asking price. A log's room and telephone rows are judged like any
  live bid.
- A log's written row is at a right price if that's the asking price, a reserve above that, or the
  standing price when taking over from a later written bid. Any earlier client may take over, and
  not just the earliest.
- A refused bid or row is shown as refused. It changes nothing, and never counts later.
- A client's latest maximum is the one that counts, for going straight to the reserve and for a
  log's rows too. In these rules, in the notes and for a takeover in a log, "earlier" and "later" go
  by a client's rank at that price, which README.md explains.

### The screen
- A bid at the asking price is called a short step if it's less than the standing bid's increment
  up. It's said to meet the reserve if it's the reserve, even one that's a step price, and otherwise
  to go back to the usual steps.
- Where a maximum or a remaining budget is said to allow no further step, its client is named.
- A takeover is explained with the times of the two rows that first covered its price, and says so
  if the one that gave way is a raise.
- A written bid is shown as "can match" only if it does go on to take over at the standing price.
- Every step of a lot that has no rows in the log is marked "not in the log".
- At 80 columns, with amounts of up to ten digits and a three-letter currency, each written bid shows
  its whole amounts, its mark and status, and at least the first twelve letters of its client's name.
  On a lot where that won't fit on one line, each takes two. Four are shown, and the rest scroll.
- `c` goes to the next queried lot after this one, even if this one is queried and its hammer isn't
  showing. It comes back to this one last.
- On a queried lot, `n` opens at someone whose note is held for it.

### The notes
- A lot counts as lost even if it went unsold, or the reader's bid was refused. A refused bid on a
  queried lot holds a note too, and a note is held even if the replay has its reader lose nothing.
- A note may say whether the winning bid came in writing, from the room or by telephone.
- Without a log, an offer that was refused as too low for a standing bid, or as on top of its
  bidder's own, "was below the price that it sold for" if it was, or "was below the seller's reserve"
  if the lot wasn't sold. Otherwise the note gives the reason for the refusal, as it does with a log,
  but "you already held the bid" has no figure.
- Where that reason is that an offer was too low, although it was above the standing bid, the note
  says that it fell short of the next bid. It gives no figure for that bid, which might be the reserve.
- A note says "You held the bid until…" only if its reader held it just before the winning bid.
  Otherwise, which takes a log, it says that someone offered the price first.
- If a log has a client make a live offer while their written bid led, and then lose at that same
  price, the note says "That bid gave way to an earlier written bid for the same amount."
- If a client lost to an earlier written bid at a price above their first maximum, the note says that
  it was in our book "before you raised yours to cover that price", even if it came before their
  first row too. Otherwise it says "before yours".
- "You had raised your maximum…" is there even if the lot wasn't sold. A maximum between the first
  and the latest isn't mentioned.

### Saving
- N in notes-N is the lowest number from 1 for which neither that name nor notes-N-unfinished is
  taken. If someone else takes notes-N during a save, it finishes under the next free number.
- A save that fails says so. If the disk fails just after the folder is renamed and won't undo that,
  the folder keeps its new name, and has every note.
- With results, a save says how many notes it held, even if that's none.
- A sale's files are compared by their contents, so one that's been written again as it was doesn't
  count as changed. If several have changed, the first in this order is named: sale, increments,
  bidders, lots, written, live, log and results.

### Mistakes in the files
- Amounts run from 1 to 10^18.
- A file that isn't UTF-8 is refused with the line of its first bad byte. A missing heading is reported
  at the line that the headings are on, and a missing first row at the line below that.
- Where two of a client's written rows clash, the line that's given is the one further down the file.
- A sale is refused if a result is missing, repeated or half empty, or names an unknown lot or
  paddle, or if a log's written row has no written bid behind it. A missing result is reported with
  its lot, since it has no line.
- A result that the bidding couldn't have led to, such as a price below the reserve or a buyer who
  never bid, is queried and not refused.
- The program exits with 1 if the sale can't be read, has too many steps or there's no terminal,
  with 2 for a wrong command line, and with 130 after Ctrl-C.
