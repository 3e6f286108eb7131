// Checks every sentence in the notes of thousands of small sales against the records. It works out
// all that could truly be said about a lost lot, and a note may say nothing else.
import ./bidding { Bid, Paddle, Step }
import ./disclosure
import ./note
import ./queries
import ./random_sales { random_sale, sales_per_test }
import ./replay { PlayedLot }
import ./sale { Lot, Sale }

// What happened on one lot. `left` is what the reader could still spend.
type Facts { records: Sale, lot: Lot, reader: Paddle, left: Int, steps: List<Step>, winner: Bid? }

fn Facts.new(reader: Paddle, records: Sale, played: [PlayedLot], at: Size) -> Facts {
  var left: Int = records.bidders[reader].budget else 1_000_000
  for earlier in played[..at] {
    if earlier.outcome.winner is some(bid) and bid.paddle == reader { left -= bid.amount }
  }

  outcome = played[at].outcome
  Facts {
    records,
    lot: records.lots[at],
    reader,
    left,
    steps: outcome.steps,
    winner: outcome.winner,
  }
}

fn pounds(amount: Int) -> Text { "£{amount.with_commas()}" }

// Climbs the step prices from 0, until it's past `price`.
fn Facts.one_step_over(self, price: Int) -> Int {
  var reached = 0, step = @records.increments.first_step, bands_begun = 0
  while reached <= price {
    reached += step
    if @records.increments.bands.get(bands_begun) is some(band) and band.from <= reached {
      (reached, step) = (band.from, band.step)
      bands_begun += 1
    }
  }

  reached
}

fn Facts.next_bid_over(self, price: Int) -> Int {
  reserve = @lot.reserve else 0
  if price < reserve { min(reserve, @one_step_over(price)) } else { @one_step_over(price) }
}

fn Facts.missed_reserve(self, amount: Int) -> Bool {
  @winner is none and amount < (@lot.reserve else 0)
}

fn Facts.lost_to_earlier_bid(self) -> Bool {
  winner = @winner else return false
  bids = @lot.written.bids.filter(bid => bid.maximum >= winner.amount)
  mine = bids.find_where(bid => bid.paddle == @reader) else return false
  theirs = bids.find_where(bid => bid.paddle == winner.paddle) else return false
  winner.channel is :written and (bids[theirs].received, theirs) < (bids[mine].received, mine)
}

// Whether the winner's bid for the price came before any bid at all of the reader's.
fn Facts.winner_bid_first(self) -> Bool {
  winner = @winner else return false
  first = @lot.written.bids.first_where(bid => {
    bid.paddle == @reader or (bid.paddle == winner.paddle and bid.maximum >= winner.amount)
  })

  first?.paddle == winner.paddle
}

// Something that a note may say, and whether the records bear it out.
type Statement = (Text, Bool)

fn Facts.about_result(self) -> List<Statement> {
  [
    ("It sold for {pounds(@winner?.amount else 0)}.", @winner is not none),
    ("It was not sold.", @winner is none),
  ]
}

fn Facts.about_maximum(self, maximum: Int) -> List<Statement> {
  (price, limit) = (@winner?.amount else 0, min(maximum, @left))
  (yours, opening) = (pounds(maximum), pounds(@lot.opening))
  next = "The next bid would have been {pounds(@one_step_over(price))}, "
    + "which is more than we could bid for you."
  is_tie = @winner is not none and price <= limit < @one_step_over(price)
  did_hold = is_tie and @steps.last_where(step => step.is_taken())?.before?.paddle == @reader
  was_first = "Someone offered {pounds(price)}"
  held = "You held the bid until someone offered {pounds(price)}"
  first = "and the first to bid an amount holds it. {next}"
  tied = "Another written bid was also good for {pounds(price)}, "
    + "and it had priority because it was in our book before"
  needed_raise = @lot.written.bids.any(bid => bid.paddle == @reader and bid.maximum < price)
  reasons: List<Statement> = [
    ("That was below the opening price of {opening}.", limit < @lot.opening),
    ("That was below the seller's reserve.", @missed_reserve(limit)),
    ("The price went above that, and we never bid past a budget.", @left < price <= maximum),
    (
      "{tied} yours. {next}",
      is_tie and @lost_to_earlier_bid() and @winner_bid_first() and not needed_raise,
    ),
    (
      "{tied} you raised yours to cover that price. {next}",
      is_tie and @lost_to_earlier_bid() and needed_raise,
    ),
    ("{held} in the room, {first}", did_hold and @winner?.channel == :room),
    ("{held} by telephone, {first}", did_hold and @winner?.channel == :telephone),
    (
      "{was_first} in the room first, {first}",
      is_tie and not did_hold and @winner?.channel == :room,
    ),
    (
      "{was_first} by telephone first, {first}",
      is_tie and not did_hold and @winner?.channel == :telephone,
    ),
  ]

  var statements: List<Statement> = [
    (
      "The opening price of {opening} was above your written maximum of {yours}.",
      maximum < @lot.opening,
    ),
    ("That is above your written maximum of {yours}.", maximum < price),
  ]

  budget: Text = if @left < maximum {
    ", but only {pounds(@left)} of your budget was available"
  } else {
    ""
  }

  for (words, is_true) in reasons {
    statements.push(("Your written maximum was {yours}{budget}. {words}", is_true))
  }

  statements
}

fn Facts.about_offer(self, step: Step) -> List<Statement> {
  (amount, stood) = (step.bid.amount, step.before?.amount else 0)
  manner = if step.bid.channel is :room { "in the room" } else { "by telephone" }
  bid = "Your bid of {pounds(amount)} {manner}"
  offer = "Your offer of {pounds(amount)} {manner}"
  refused = "{offer} could not be taken, because"
  figure: Text = if @records.has_log { ", at {pounds(stood)}" } else { "" }
  held = "{refused} you already held the bid{figure}. That bid"
  price = @winner?.amount else 0
  was_refused = not step.is_taken()

  // Without a log, the standing bid is spoken of only to someone whose offer reached the price.
  may_cite = was_refused and (@records.has_log or (@winner is not none and amount >= price))
  did_hold = may_cite and step.before?.paddle == @reader
  is_just_low = was_refused and not may_cite and stood > 0 and amount <= @left
  [
    ("{offer} was below the price that it sold for.", is_just_low and amount < price),
    ("{offer} was below the seller's reserve.", is_just_low and @missed_reserve(amount)),
    ("{bid} was later outbid.", step.is_taken() and amount < price),
    ("{bid} was below the seller's reserve.", step.is_taken() and @missed_reserve(amount)),
    (
      "{refused} only {pounds(@left)} of your budget was available.",
      was_refused and amount > @left,
    ),
    ("{held} was later outbid.", did_hold and stood < price),
    (
      "{held} gave way to an earlier written bid for the same amount.",
      did_hold and stood == price and @lost_to_earlier_bid(),
    ),
    ("{held} was below the seller's reserve.", did_hold and @missed_reserve(stood)),
    (
      "{refused} it fell short of the next bid over the standing bid of {pounds(stood)}.",
      may_cite and 0 < stood < amount < @next_bid_over(stood),
    ),
    ("{refused} the bidding had already reached {pounds(stood)}.", may_cite and amount <= stood),
    (
      "{refused} it was below the opening price of {pounds(@lot.opening)}.",
      was_refused and amount < @lot.opening,
    ),
  ]
}

// A reader would wonder about their last bid that was taken, and about a refused one that was their
// highest or reached the price.
fn Facts.is_owed_a_reason(self, step: Step, offers: [Step]) -> Bool {
  higher = offers.filter(other => other.bid.amount > step.bid.amount)
  if step.is_taken() { return not higher.any(other => other.is_taken()) }
  higher.is_empty() or (@winner is some(winner) and step.bid.amount >= winner.amount)
}

// Something that the reader may ask about a lot. If `is_owed`, the note has to answer it.
type Question { topic: Topic, answers: List<Statement>, is_owed: Bool = true }
type Topic = outcome | maximum | raise | offer

fn Facts.questions(self) -> List<Question> {
  var questions: List<Question> = [Question { topic: :outcome, answers: @about_result() }]
  mine = @lot.written.bids.filter(bid => bid.paddle == @reader)
  if mine.min_by(bid => bid.received) is some(first)
      and mine.max_by(bid => bid.received) is some(latest) {
    questions.push(Question { topic: :maximum, answers: @about_maximum(latest.maximum) })
    raised = "You had raised your maximum from {pounds(first.maximum)} to {pounds(latest.maximum)}."
    if mine.size > 1 {
      questions.push(Question { topic: :raise, answers: [(raised, true)] })
    }
  }

  offers = @steps.filter(step => step.bid.paddle == @reader and step.bid.channel is not :written)
  questions + offers.map(step => Question {
    topic: :offer,
    answers: @about_offer(step),
    is_owed: @is_owed_a_reason(step, offers),
  })
}

// Lists what's false or missing in the paragraph, and counts each kind of answer that it gives.
fn Facts.faults(self, paragraph: Str, edit times_said: Map<(Topic, Int), Int>) -> List<Text> {
  var faults = List<Text>(), unexplained = "{paragraph}"
  for question in @questions() {
    var is_answered = false
    for kind, (words, is_true) in question.answers {
      edit count = times_said.get_or_insert((question.topic, kind), 0)
      if not (is_true and paragraph.contains(words)) { continue }
      count += 1
      is_answered = true
      if question.topic is :raise and not paragraph.ends_with(words) {
        faults.push("the raise doesn't come last")
      }

      unexplained = unexplained.replace(words, "")
    }

    if question.is_owed and not is_answered { faults.push("the {question.topic} isn't explained") }
  }

  if not unexplained.is_blank() { faults.push("this isn't borne out: {unexplained.trim()}") }
  faults
}

test "each lost lot is in the note with its reason, and every sentence about it is true" {
  has_log = each(false, true)
  var times_said = Map<(Topic, Int), Int>()
  for seed in 0..sales_per_test {
    records = random_sale(seed, has_log)
    played = replay.play(records)
    held = queries.audit(records, played).held
    for reader in 1..=4 {
      if held.has(reader) { continue }
      text = note.draft(disclosure.account_for(reader, records, played))
      var has_lost = false
      for at, lot in records.lots {
        (_, rest) = text.cut_text("Lot {lot.number}: {lot.title}\n")
        paddles = lot.written.bids.map(bid => bid.paddle) + lot.calls.map(bid => bid.paddle)
        expect (rest is not none)
          == (paddles.has(reader) and played[at].outcome.winner?.paddle != reader)
        (paragraph, _) = (rest else continue).cut('\n')
        has_lost = true
        expect text.count("Lot {lot.number}:") == 1
        faults = Facts(reader, records, played, at).faults(paragraph, edit times_said)
        expect (seed, paragraph, faults) == (seed, paragraph, List<Text>())
      }

      expect disclosure.disappointed(played).has(reader) == has_lost
    }
  }

  // The sales are varied enough to call for every sentence. Four are only said with a log, and two
  // only without one.
  expect times_said.size == 25
  expect times_said.count((_, count) => count > 0) == if has_log { 23 } else { 21 }
}

// The reader's own offers, maximums and remaining budget, and the prices that everyone knows.
fn Facts.known_figures(self) -> List<Int> {
  var figures: List<Int> = [@lot.opening, @left]
  for bid in @lot.written.bids {
    if bid.paddle == @reader { figures.push(bid.maximum) }
  }

  for bid in @lot.calls {
    if bid.paddle == @reader { figures.push(bid.amount) }
  }

  if @winner is some(bid) { figures.extend([bid.amount, @one_step_over(bid.amount)]) }
  figures
}

fn figures_in(paragraph: Str) -> List<Int> {
  paragraph.words().filter_map(word => { word.bytes.filter(byte => byte.is_digit()).to_int() })
}

test "without a log, a lost lot's figures are its reader's own, or prices that everyone knows" {
  var figures_seen = 0
  for seed in 0..sales_per_test {
    records = random_sale(seed)
    played = replay.play(records)
    for reader in 1..=4 {
      text = note.draft(disclosure.account_for(reader, records, played))
      for at, lot in records.lots {
        (_, rest) = text.cut_text("Lot {lot.number}: {lot.title}\n")
        (paragraph, _) = (rest else continue).cut('\n')
        known = Facts(reader, records, played, at).known_figures()
        figures = figures_in(paragraph)
        unknown = figures.filter(figure => not known.has(figure))
        expect (seed, paragraph, unknown) == (seed, paragraph, List<Int>())
        figures_seen += figures.size
      }
    }
  }

  expect figures_seen >= 10 * sales_per_test
}

test "a note lists just the lots that its reader bought, at their prices" {
  for seed in 0..sales_per_test {
    records = random_sale(seed)
    played = replay.play(records)
    reader = 1 + seed % 4
    var bought = ""
    for at, lot in records.lots {
      if played[at].outcome.winner is some(bid) and bid.paddle == reader {
        bought.add("\nLot {lot.number}: {lot.title}, for {pounds(bid.amount)}")
      }
    }

    text = note.draft(disclosure.account_for(reader, records, played))
    (_, rest) = text.cut_text("you bought:")
    expect (rest is none) == bought.is_empty()
    expect (rest else "").cut_text("\n\n").0 == bought
  }
}
