// Drafts the note to a disappointed bidder. It sees only their Account.
import unicode
import unicode/wrapping
import ./bidding { Channel }
import ./disclosure { Account, Hammer, Loss, Obstacle, Offer }
import ./prices

const line_width = 72.0

table manner(channel: Channel) -> Str {
  :written   => "in writing"
  :room      => "in the room"
  :telephone => "by telephone"
}

// Each paragraph is one line, so that the screen can wrap it.
pub fn draft(account: Account) -> Text {
  lots = if account.losses.size == 1 { "this lot" } else { "these lots" }
  var paragraphs: List<Text> = [
    "Dear {account.name},",
    "Thank you for bidding in {account.sale_title}. We are sorry that you did not secure {lots}.",
  ]

  for loss in account.losses {
    paragraphs.push("Lot {loss.number}: {loss.title}\n{explain(loss, account.currency)}")
  }

  if not account.purchases.is_empty() {
    lines = account.purchases.map(purchase => {
      "Lot {purchase.number}: {purchase.title}, for {prices.money(account.currency, purchase.price)}"
    })

    paragraphs.push("We are glad to confirm that you bought:\n{lines.join("\n")}")
  }

  paragraphs.push("Yours sincerely,\n{account.house}")
  paragraphs.join("\n\n")
}

// The draft as a text file, with its lines wrapped.
pub fn letter(account: Account) -> Text {
  wrapping
      .at_spaces(draft(account), line_width, word => F64(unicode.display_width(word)))
      .join("\n")
    + "\n"
}

type Explainer { loss: read Loss, currency: Str }

fn Explainer.money(self, amount: Int) -> Text { prices.money(@currency, amount) }

fn explain(loss: Loss, currency: Str) -> Text {
  explainer = Explainer { loss, currency }
  var sentences: List<Text> = [
    if loss.hammer is some(hammer) {
      "It sold for {explainer.money(hammer.price)}."
    } else {
      "It was not sold."
    },
  ]

  if loss.maximum is some(maximum) { sentences.push(explainer.written(maximum)) }
  for offer in telling_offers(loss) { sentences.push(explainer.live(offer)) }
  if loss.raised_from is some(first) and loss.maximum is some(latest) {
    sentences.push(
      "You had raised your maximum from {explainer.money(first)} to {explainer.money(latest)}."
    )
  }

  sentences.dedup()
  sentences.join(" ")
}

fn Explainer.written(self, maximum: Int) -> Text {
  yours = "your written maximum of {@money(maximum)}"
  if maximum < @loss.opening {
    return "The opening price of {@money(@loss.opening)} was above {yours}."
  }

  if @loss.hammer is some(hammer) and hammer.price > maximum { return "That is above {yours}." }

  limit = min(maximum, @loss.budget_left else maximum)
  preamble: Text = if limit < maximum {
    "Your written maximum was {@money(maximum)}, but only {@money(limit)} of your budget was available."
  } else {
    "Your written maximum was {@money(maximum)}."
  }

  "{preamble} {@shortfall(limit)}"
}

// Why `limit`, the most that the house could bid, didn't buy the lot.
fn Explainer.shortfall(self, limit: Int) -> Text {
  if limit < @loss.opening {
    return "That was below the opening price of {@money(@loss.opening)}."
  }

  hammer = @loss.hammer else return "That was below the seller's reserve."
  if limit < hammer.price {
    return "The price went above that, and we never bid past a budget."
  }

  "{@who_was_first(hammer)} The next bid would have been {@money(hammer.next)}, which is more than we could bid for you."
}

// This must read the same whether or not the winner would have gone higher.
fn Explainer.who_was_first(self, hammer: Hammer) -> Text {
  price = @money(hammer.price)
  if hammer.channel is :written {
    needed_raise = @loss.raised_from is some(first) and hammer.price > first
    yours = if needed_raise { "you raised yours to cover that price" } else { "yours" }
    "Another written bid was also good for {price}, and it had priority because it was in our book before {yours}."
  } else if @loss.was_passed_over {
    "Someone offered {price} {manner(hammer.channel)} first, and the first to bid an amount holds it."
  } else {
    "You held the bid until someone offered {price} {manner(hammer.channel)}, and the first to bid an amount holds it."
  }
}

// The bidder's last bid that was taken, and any refused one that they might think should have won:
// their highest offer, or one that reached the price.
fn telling_offers(loss: Loss) -> List<Offer> {
  last_taken = loss.offers.last_where(offer => offer.answer is :taken)?.amount
  highest = loss.offers.map(offer => offer.amount).max()
  loss.offers.filter(offer => {
    if offer.answer is :taken { return offer.amount == last_taken }
    offer.amount == highest or (loss.hammer is some(hammer) and offer.amount >= hammer.price)
  })
}

fn Explainer.live(self, offer: Offer) -> Text {
  match offer.answer {
    :taken => "Your bid of {@quote(offer)} {@fate()}."
    :over_budget => {
      left = @loss.budget_left else panic("there's a budget to be over")
      @not_taken(offer, "only {@money(left)} of your budget was available")
    }
    :below_opening => @not_taken(offer, "it was below the opening price of {@money(@loss.opening)}")
    :blocked_with_log(obstacle, standing) => @with_log(offer, obstacle, standing)
    :blocked_without_log(obstacle) => @without_log(offer, obstacle)
  }
}

// The room heard the standing bid, so the note may quote it.
fn Explainer.with_log(self, offer: Offer, obstacle: Obstacle, standing: Int) -> Text {
  held = "you already held the bid, at {@money(standing)}. That bid"
  reason: Text = match obstacle {
    :too_low => @too_low(offer, standing)
    // An offer can be heard before an earlier written bid has taken over.
    :already_leading if @loss.hammer?.price == standing =>
      "{held} gave way to an earlier written bid for the same amount"
    :already_leading => "{held} {@fate()}"
  }

  @not_taken(offer, reason)
}

// Nobody may have heard the standing bid, so the offer is compared with how the lot ended.
fn Explainer.without_log(self, offer: Offer, obstacle: Obstacle) -> Text {
  hammer = @loss.hammer else return "Your offer of {@quote(offer)} was below the seller's reserve."
  if offer.amount < hammer.price {
    return "Your offer of {@quote(offer)} was below the price that it sold for."
  }

  reason: Text = match obstacle {
    // It reached the hammer price and was still too low, so that's the bid that stood.
    :too_low => @too_low(offer, hammer.price)
    :already_leading => "you already held the bid. That bid {@fate()}"
  }

  @not_taken(offer, reason)
}

// The next bid may have been the reserve, so it's given no figure.
fn Explainer.too_low(self, offer: Offer, standing: Int) -> Text {
  if offer.amount > standing {
    "it fell short of the next bid over the standing bid of {@money(standing)}"
  } else {
    "the bidding had already reached {@money(standing)}"
  }
}

fn Explainer.not_taken(self, offer: Offer, reason: Str) -> Text {
  "Your offer of {@quote(offer)} could not be taken, because {reason}."
}

fn Explainer.quote(self, offer: Offer) -> Text { "{@money(offer.amount)} {manner(offer.channel)}" }

// What became of a bid of theirs that had been taken.
fn Explainer.fate(self) -> Str {
  if @loss.hammer is none { "was below the seller's reserve" } else { "was later outbid" }
}
