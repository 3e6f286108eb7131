// Why the notes that aren't held agree with the results, and reach everyone else who lost.
part of queries

pub proof fn unheld_account_matches(
  account: Account,
  reader: Paddle,
  records: Sale,
  played: [PlayedLot],
) {
  require is_replay(played, records)
  require not must_hold(reader, records.lots, played)

  require disclosure.are_losses(account.losses, reader, records.lots, played, played.size)
  require disclosure.are_purchases(account.purchases, reader, records.lots, played, played.size)

  claim matches_results(account, reader, records.lots)

  lost = disclosure.lots_lost(reader, records.lots, played, played.size)
  bought = disclosure.lots_bought(reader, played, played.size)
  prove every nth, loss in account.losses {
    is_recorded_loss(loss, reader, records.lots[lost[nth]])
  }

  prove every nth, purchase in account.purchases {
    is_recorded_purchase(purchase, reader, records.lots[bought[nth]])
  } by {
    same_bidders(reader, records, played, bought[nth])
  }

  prove every at, lot in records.lots {
    if lot.recorded?.buyer() == reader { bought.has(at) }
  }
}

pub proof fn losers_are_known(records: Sale, played: [PlayedLot]) {
  require is_replay(played, records)

  claim every paddle: Paddle {
    if lost_by_results(paddle, records.lots) {
      (any lot in played { disclosure.has_lost(paddle, lot) })
        or must_hold(paddle, records.lots, played)
    }
  }
}

proof fn same_bidders(paddle: Paddle, records: Sale, played: [PlayedLot], at: Int) {
  require is_replay(played, records), 0 <= at < played.size

  claim records.lots[at].has_bid_from(paddle)
    == (played[at].outcome.winner?.paddle == paddle or disclosure.has_lost(paddle, played[at]))
}
