// Drafts the note to a disappointed bidder. It sees only their Account.
import unicode
import unicode/wrapping
import ./bidding { Channel }
import ./disclosure { Account, Hammer, Loss, Offer }
import ./prices

const line_width = 72.0

table manner(channel: Channel) -> Str {
  :written   => "in writing"
  :room      => "in the room"
  :telephone => "by telephone"
}

// Each paragraph is one line, so that the screen can wrap it.
pub fn draft(account: Account) -> Text {
  lots = if account.losses.size == 1 { "this lot" } else { "these lots" }
  var paragraphs: List<Text> = [
    "Dear {account.name},",
    "Thank you for bidding in {account.sale_title}. We are sorry that you did not secure {lots}.",
  ]

  for loss in account.losses {
    paragraphs.push("Lot {loss.number}: {loss.title}\n{explain(loss, account.currency)}")
  }

  if not account.purchases.is_empty() {
    lines = account.purchases.map(purchase => {
      "Lot {purchase.number}: {purchase.title}, for {prices.money(account.currency, purchase.price)}"
    })

    paragraphs.push("We are glad to confirm that you bought:\n{lines.join("\n")}")
  }

  paragraphs.push("Yours sincerely,\n{account.house}")
  paragraphs.join("\n\n")
}

// The draft as a text file, with its lines wrapped.
pub fn letter(account: Account) -> Text {
  wrapping
      .at_spaces(draft(account), line_width, word => F64(unicode.display_width(word)))
      .join("\n")
    + "\n"
}

type Explainer { loss: read Loss, currency: Str }

fn Explainer.money(self, amount: Int) -> Text { prices.money(@currency, amount) }

fn explain(loss: Loss, currency: Str) -> Text {
  explainer = Explainer { loss, currency }
  var sentences: List<Text> = [
    if loss.hammer is some(hammer) {
      "It sold for {explainer.money(hammer.price)}."
    } else {
      "It was not sold."
    },
  ]

  if loss.maximum is some(maximum) { sentences.push(explainer.written(maximum)) }
  for offer in telling_offers(loss) { sentences.push(explainer.live(offer)) }
  if loss.raised_from is some(first) and loss.maximum is some(latest) {
    sentences.push(
      "You had raised your maximum from {explainer.money(first)} to {explainer.money(latest)}."
    )
  }

  sentences.dedup()
  sentences.join(" ")
}

fn Explainer.written(self, maximum: Int) -> Text {
  yours = "your written maximum of {@money(maximum)}"
  if maximum < @loss.opening {
    return "The opening price of {@money(@loss.opening)} was above {yours}."
  }

  if @loss.hammer is some(hammer) and hammer.price > maximum { return "That is above {yours}." }

  limit = min(maximum, @loss.budget_left else maximum)
  preamble: Text = if limit < maximum {
    "Your written maximum was {@money(maximum)}, but only {@money(limit)} of your budget was available."
  } else {
    "Your written maximum was {@money(maximum)}."
  }

  "{preamble} {@shortfall(limit)}"
}

// Why `limit`, the most that the house could bid, didn't buy the lot.
fn Explainer.shortfall(self, limit: Int) -> Text {
  if limit < @loss.opening {
    return "That was below the opening price of {@money(@loss.opening)}."
  }

  hammer = @loss.hammer else return "That was below the seller's reserve."
  if limit < hammer.price {
    return "The price went above that, and we never bid past a budget."
  }

  "{@who_was_first(hammer)} The next bid would have been {@money(hammer.next)}, which is more than we could bid for you."
}

// This must read the same whether or not the winner would have gone higher.
fn Explainer.who_was_first(self, hammer: Hammer) -> Text {
  price = @money(hammer.price)
  if hammer.channel is :written {
    needed_raise = @loss.raised_from is some(first) and hammer.price > first
    yours = if needed_raise { "you raised yours to cover that price" } else { "yours" }
    "Another written bid was also good for {price}, and it had priority because it was in our book before {yours}."
  } else if @loss.was_passed_over {
    "Someone offered {price} {manner(hammer.channel)} first, and the first to bid an amount holds it."
  } else {
    "You held the bid until someone offered {price} {manner(hammer.channel)}, and the first to bid an amount holds it."
  }
}

// The bidder's last bid that was taken, and any refused one that they might think should have won:
// their highest offer, or one that reached the price.
fn telling_offers(loss: Loss) -> List<Offer> {
  last_taken = loss.offers.last_where(offer => offer.refusal is none)?.amount
  highest = loss.offers.map(offer => offer.amount).max()
  loss.offers.filter(offer => {
    if offer.refusal is none { return offer.amount == last_taken }
    offer.amount == highest or (loss.hammer is some(hammer) and offer.amount >= hammer.price)
  })
}

fn Explainer.live(self, offer: Offer) -> Text {
  bid = "{@money(offer.amount)} {manner(offer.channel)}"
  fate = if @loss.hammer is none { "was below the seller's reserve" } else { "was later outbid" }
  refusal = offer.refusal else return "Your bid of {bid} {fate}."
  if offer.standing is :unlogged and refusal is :too_low | :already_leading {
    hammer = @loss.hammer else return "Your offer of {bid} was below the seller's reserve."
    if offer.amount < hammer.price {
      return "Your offer of {bid} was below the price that it sold for."
    }
  }

  reason: Text = match (refusal, offer.standing) {
    (:over_budget, _) => {
      left = @loss.budget_left else panic("there's a budget to be over")
      "only {@money(left)} of your budget was available"
    }
    // With a log, an offer can be heard before an earlier written bid has taken over.
    (:already_leading, :logged(price)) if @loss.hammer?.price == price => "you already held the bid, at {@money(price)}. That bid gave way to an earlier written bid for the same amount"
    (:already_leading, :logged(price)) =>
      "you already held the bid, at {@money(price)}. That bid {fate}"
    (:already_leading, :unlogged) => "you already held the bid. That bid {fate}"
    (:already_leading, :no_bid) => panic("a leader has a standing bid")
    (:over_maximum, _) | (:wrong_price, _) => panic("only a written row is refused for that")
    (:too_low, :logged(price)) => @too_low(offer, price)
    // It reached the hammer price and was still too low, so that's the bid that stood.
    (:too_low, :unlogged) => @too_low(offer, @loss.hammer?.price else panic("the lot was sold"))
    (:too_low, :no_bid) => "it was below the opening price of {@money(@loss.opening)}"
  }

  "Your offer of {bid} could not be taken, because {reason}."
}

// The next bid may have been the reserve, so it's given no figure.
fn Explainer.too_low(self, offer: Offer, standing: Int) -> Text {
  if offer.amount > standing {
    "it fell short of the next bid over the standing bid of {@money(standing)}"
  } else {
    "the bidding had already reached {@money(standing)}"
  }
}
