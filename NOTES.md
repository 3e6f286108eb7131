# Notes

## Open questions
None.

## Rules that must always hold
These hold with a log too.

1. The house never bids more for me than my written maximum.
2. No bid of mine is more than what's left of my budget, so my purchases never add up to more.
3. I'm never made to outbid myself.
4. I never lose to a later written bid at a price that mine could pay.
5. My lot is never sold below its reserve.
6. Nobody else's note gives away my name or my unspent maximum.
7. My note gives the true reason that I lost, for every lot that I lost.
8. The house never bids more for me than the asking price, except to go to the reserve.
9. My live bid is taken if I can afford it, it meets the asking price and I don't already lead.
10. My written bid never loses while my maximum and my remaining budget both cover a step price
    above the hammer price.
11. A folder that the program names notes-N holds every note of that save, and held.txt if any note
    is held.
12. No saved note contradicts the results on whether a lot sold, its price, or what its reader
    bought.
13. If I lost a lot by the results, I have a saved note or a line in held.txt, and never both.
14. If I raised my bid and lost, my note explains that lot once, and gives my first and latest
    maximums.
15. A sale with no raised bid shows the same screens and saves the same notes as it did before bids
    could be raised, apart from rules 16 and 17, the client's name on a limit that allows no further
    step, and the layout of the written bids.
16. Without a log, the only figures in a lost lot's explanation are my own offers, maximums and
    remaining budget, the opening price, the hammer price and the next bid after it.
17. No save starts from files that have changed since I opened the sale.

## Other rules
- Lots are sold in the order listed. A budget counts hammer prices, with no premium or tax.
- Without a log, the house bids first. The next live bid is heard only when no written bid has
  anything to add.
- Of the written bids that can pay the asking price, the house uses the earliest. A log may use any.
- The increments fix one set of step prices for the whole sale. Each row gives its `from`, and that
  plus each whole number of its `step`, below the next row's `from`.
- The asking price, for the house and for live bidders, is the lowest step price above the standing
  bid, or the reserve if that comes sooner. With no bid yet, it's the opening price.
- The screen calls a bid at the asking price a short step if it's less than the standing bid's
  increment up. It's said to meet the reserve if it's the reserve, even one that's a step price,
  and otherwise to go back to the usual steps.
- Where the screen says that a maximum or a remaining budget allows no further step, it names the
  client who has it.
- A written bid that can meet the reserve goes straight to it, though a log may climb there by
  steps. Nobody bids for the seller.
- A live bid may jump past the asking price. One below it is shown as refused, and changes nothing.
- Between a written and a live bid, whoever bids an amount first holds it.
- The higher of two written bids pays as little as will win, though a log may cost it more.
- A written maximum between two steps isn't bid in full.
- A budget binds its owner's live bids too. A written maximum binds only the house.
- A live bidder may raise their own bid only to meet the reserve.
- A refused bid never counts later. Its bidder has to bid again.
- A paddle is a person, and two people may have the same name.
- Written bids that have the same time rank in the order of their rows.
- Amounts run from 1 to 10^18. A sale of more than ten million steps is refused whole.
- Anyone who bid on a lot and didn't get it has a note, even if it went unsold or their bid was
  refused. One note covers all of their lost lots, and lists what they bought.
- A note never says what a reserve or anyone else's budget was.
- Without a log, an offer that was refused as too low for a standing bid, or as on top of its
  bidder's own, "was below the price that it sold for" if it was, or "was below the seller's reserve"
  if the lot wasn't sold. Otherwise the note gives the reason for the refusal, as it does with a log,
  but "you already held the bid" has no figure.
- Where that reason is that an offer was too low, although it was above the standing bid, the note
  says that it fell short of the next bid. It gives no figure for that bid, which might be the reserve.
- At 80 columns, with amounts of up to ten digits and a three-letter currency, each written bid shows
  its whole amounts, its mark and status, and at least the first twelve letters of its client's name.
  On a lot where that won't fit on one line, each takes two. Four are shown, and the rest scroll.
- Titles are public, and are quoted as they are.
- A price that the room heard is public, even when it equals the reserve. So is whether the winning
  bid came in writing, from the room or by telephone.
- A save's folder is notes-N-unfinished until every note and any held.txt is in it, whole, and is
  then renamed notes-N. N is the lowest number from 1 for which neither name is taken. Nothing that
  was there before is changed or removed.
- A sale's files are compared by their contents, once, as a save starts. One that's been written again
  as it was doesn't count as changed. If several have changed, the first in this order is named:
  sale, increments, bidders, lots, written, live, log and results.
- If someone else takes the name notes-N during a save, the save finishes under the next free number.
- A save that fails says so, and leaves what it had written, under the unfinished name. If the disk
  fails just after the rename and won't undo it, the folder keeps its new name, and has every note.
- A file that isn't UTF-8 is refused with the line of its first bad byte. A missing heading is reported
  at the line that the headings are on, and a missing first row at the line below that.
- The program exits with 1 if the sale can't be read, has too many steps or there's no terminal,
  with 2 for a wrong command line, and with 130 after Ctrl-C.

## With a raised bid
- A client's written maximum on a lot is that of their latest row, with or without a log. It decides
  how far the house bids, and whether it goes straight to the reserve.
- At each price, a client ranks by the earliest of their rows that covers it. That's what "earlier"
  and "later" mean for a written bid, in these rules, in the notes and for a takeover in a log.
- The screen explains a takeover with the times of those two rows, and says so if the one that gave
  way is a raise.
- If a client lost to an earlier written bid at a price above their first maximum, the note says that
  it was in our book "before you raised yours to cover that price", even if it came before their
  first row too. Otherwise it says "before yours".
- "You had raised your maximum…" comes last in the lot's paragraph, after any live bids, and is there
  even if the lot wasn't sold. A maximum between the first and the latest isn't mentioned.
- A sale is refused if two of a client's rows on a lot have the same time, or if the later one's
  maximum isn't higher. The line that's given is that of the one further down the file.

## With a log
- The house adds no bid until a lot's rows run out. Then it carries on as it does without a log, and
  those steps are marked "not in the log". So is every step of a lot that has no rows.
- Room and telephone rows are judged like any live bid.
- A written row is refused, and changes nothing, if it's over the client's maximum, over their
  remaining budget, on top of their own bid, or at a wrong price. The first that applies is given.
- A right price is the asking price, a reserve above that, or the standing price when taking over
  from a later written bid. Any earlier client may take over, and not just the earliest.
- A written bid is shown as "can match" only if it does go on to take over at the standing price.
- A note says "You held the bid until…" only if its reader held it just before the winning bid.
  Otherwise it says that someone offered the price first.
- If a client made a live offer while their written bid led, and then lost at that same price, the
  note says "That bid gave way to an earlier written bid for the same amount."

## With results
- A lot is queried if the replay's buyer or price, or whether it sold, differs from its result; if a
  written row was refused; or if the replay leaves it unsold although a written bid covered the
  opening price and the reserve within its budget.
- Budgets always follow the replay, and not the results.
- A note is held for everyone who bid on a queried lot, even if the bid was refused, and for its
  recorded buyer. That's so even if the replay has them lose nothing.
- `c` goes to the next queried lot after this one, even if this one is queried and its hammer isn't
  showing. It comes back to this one last.
- On a queried lot, `n` opens at someone whose note is held for it.
- A save says how many notes it held, even if that's none.
- A sale is refused if it has both log.csv and live.csv, or log.csv without results.csv; if a result
  is missing, repeated or half empty, or names an unknown lot or paddle; or if a written row has no
  written bid behind it. A missing result is reported with its lot, since it has no line.
- A result that the bidding couldn't have led to, such as a price below the reserve or a buyer who
  never bid, is queried and not refused.
