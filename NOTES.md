# Notes

## Open questions for the owner
- **Does a written bid beat a live bid of the same amount?** The spec only settles ties between
  written bids. Here, whoever bids an amount first holds it, so the room can win at exactly an
  absent bidder's maximum.
- **What does the higher of two written bids pay?** Here, as little as will win: the other's last
  price step if it arrived first, and one step more if it arrived second. So leaving a higher
  maximum never costs more, and the price gives no hint of it.
- **Is a maximum between two steps bid in full?** Here it isn't. With steps of 100, a later 1,050
  loses to an earlier 1,000, and the note says why.
- **May a live bid fall between two steps?** Here it may, and the steps then count from it. So with
  steps of 100, a room bid of 801 beats a written maximum of 900, as the next bid would be 901. The
  alternative is to refuse such a bid, or to let the house answer it with a short step.
- **Does a budget bind a client's own live bids?** Here it does. A written maximum binds only the
  house, so a client who turns up may bid past it in person.
- **May a live bidder raise their own bid to meet the reserve?** Here they may, since they choose
  to, and the lot could otherwise go unsold. Any other bid on top of one's own is refused.
- **Should a refused bid count once its bidder has been outbid?** Here it doesn't. If the house leads
  for a client at her maximum of 500 and she offers 900 in person, that's refused, and the lot can
  then go to someone else for 600. The alternative is to treat her 900 as a new maximum.
- **Can one person have two paddles?** Here a paddle is a person, even if two have the same name. So
  a client who registers twice is bid against herself, and has two budgets. Refusing a repeated
  name would stop that, but would also refuse two real namesakes.
- **What if a lot's title names a person?** The catalogue is public, so notes quote titles as they
  are. Blanking a name only when it's a bidder's would give that bidder away.
- **May a note quote a price that's also the reserve?** The house goes straight to a reserve, so a
  lot often sells for just that. Here a note quotes it like any price that the room heard, and
  never says that it was the reserve. A reader could still guess from a price between two steps.
- **Should a save that's cut short leave its notes?** Here it does, and if the program is killed or
  its terminal closes partway, nothing marks the folder as incomplete. The alternative is to give
  the folder its name only when every note is in it.
- **Is ten million steps enough for a sale?** Here a longer one is refused whole, as when two clients
  leave maximums of 9,999,999,999 on one lot. The alternative is to skip over long runs of steps.

## Rules that must always hold
1. The house never bids more for me than my written maximum.
2. No bid of mine is more than what's left of my budget, so my purchases never add up to more.
3. I'm never made to outbid myself.
4. I never lose to a later written bid at a price that mine could pay.
5. My lot is never sold below its reserve.
6. Nobody else's note gives away my name or my unspent maximum.
7. My note gives the true reason that I lost, for every lot that I lost.
8. The house never bids more for me than the asking price, except to go to the reserve.
9. My live bid is taken if I can afford it, it meets the asking price and I don't already lead.

## Other rules
- Lots are sold in the order listed. A budget counts hammer prices, with no premium or tax.
- The house bids first. The next live bid is heard only when no written bid has anything to add.
- Of the written bids that can pay the asking price, the house uses the earliest.
- The asking price is the standing bid plus the increment for that bid, or the reserve if that
  comes sooner. With no bid yet, it's the opening price.
- A written bid that can meet the reserve goes straight to it. Nobody bids for the seller.
- A live bid may jump past the asking price. One below it is shown as refused, and changes nothing.
- Written bids that have the same time rank in the order of their rows.
- A sale is refused if one person has two written bids on a lot, since only the clerk knows which
  was meant.
- Amounts run from 1 to 10^18.
- Anyone who bid on a lot and didn't get it has a note, even if it went unsold or their bid was
  refused. One note covers all of their lost lots, and lists what they bought.
- A note never says what a reserve or anyone else's budget was.
- A save that fails says so, and leaves the notes that it had written. The next one uses a new folder.
- The program exits with 1 if the sale can't be read, has too many steps or there's no terminal,
  with 2 for a wrong command line, and with 130 after Ctrl-C.
