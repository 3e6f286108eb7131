# Notes

## Rules that must always hold
1. The house never bids more for me than my written maximum.
2. No bid of mine is more than what's left of my budget, so my purchases never add up to more.
3. I'm never made to outbid myself.
4. I never lose to a later written bid at a price that mine could pay.
5. My lot is never sold below its reserve.
6. Nobody else's note gives away my name or my unspent maximum.
7. My note gives the true reason that I lost, for every lot that I lost.
8. The house never bids more for me than the asking price, except to go to the reserve.
9. My live bid is taken if I can afford it, it meets the asking price and I don't already lead.
10. My written bid never loses while my maximum and my remaining budget both cover a step price
    above the hammer price.
11. A folder that the program names notes-N holds every note of that save.

## Other rules
- Lots are sold in the order listed. A budget counts hammer prices, with no premium or tax.
- The house bids first. The next live bid is heard only when no written bid has anything to add.
- Of the written bids that can pay the asking price, the house uses the earliest.
- The increments fix one set of step prices for the whole sale. Each row gives its `from`, and that
  plus each whole number of its `step`, below the next row's `from`.
- The asking price, for the house and for live bidders, is the lowest step price above the standing
  bid, or the reserve if that comes sooner. With no bid yet, it's the opening price.
- The screen calls a bid at the asking price a short step if it's less than the standing bid's
  increment up. It's said to meet the reserve if it's the reserve, even one that's a step price,
  and otherwise to go back to the usual steps.
- A written bid that can meet the reserve goes straight to it. Nobody bids for the seller.
- A live bid may jump past the asking price. One below it is shown as refused, and changes nothing.
- Between a written and a live bid, whoever bids an amount first holds it.
- The higher of two written bids pays as little as will win.
- A written maximum between two steps isn't bid in full.
- A budget binds its owner's live bids too. A written maximum binds only the house.
- A live bidder may raise their own bid only to meet the reserve.
- A refused bid never counts later. Its bidder has to bid again.
- A paddle is a person, and two people may have the same name.
- Written bids that have the same time rank in the order of their rows.
- A sale is refused if one person has two written bids on a lot, since only the clerk knows which
  was meant.
- Amounts run from 1 to 10^18. A sale of more than ten million steps is refused whole.
- Anyone who bid on a lot and didn't get it has a note, even if it went unsold or their bid was
  refused. One note covers all of their lost lots, and lists what they bought.
- A note never says what a reserve or anyone else's budget was.
- If an offer was refused as too low although it was above the standing bid, the note says that it
  fell short of the next bid. It gives no figure for that bid, which might be the reserve.
- Titles are public, and are quoted as they are.
- A price that the room heard is public, even when it equals the reserve. So is whether the winning
  bid came in writing, from the room or by telephone.
- A save's folder is notes-N-unfinished until every note is in it, whole, and is then renamed
  notes-N. N is the lowest number from 1 for which neither name is taken. Nothing that was there
  before is changed or removed.
- If someone else takes the name notes-N during a save, the save finishes under the next free number.
- A save that fails says so, and leaves what it had written, under the unfinished name. If the disk
  fails just after the rename and won't undo it, the folder keeps its new name, and has every note.
- The program exits with 1 if the sale can't be read, has too many steps or there's no terminal,
  with 2 for a wrong command line, and with 130 after Ctrl-C.
