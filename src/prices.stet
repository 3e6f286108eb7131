// Amounts of money, and the steps by which a lot's price rises.

// Whole units of the sale's currency. The limit keeps a price plus an increment inside an Int.
pub type Amount = Int where 1 <= it <= 1_000_000_000_000_000_000

// A bid of `from` or more is raised by `step`, until the next band begins.
pub data Band { from: Amount, step: Amount }

// `first_step` applies below all of the bands, which are in rising order.
pub data Increments { first_step: Amount, bands: List<Band> = [] }

pub fn Increments.step_at(self, price: Amount) -> Amount {
  claim if @bands.all(band => price < band.from) { result == @first_step }
  claim every at, band in @bands {
    if band.from <= price and @bands[at + 1..].all(higher => price < higher.from) {
      result == band.step
    }
  }

  @bands.last_where(band => band.from <= price)?.step else @first_step
}

// The prices that govern one lot.
pub data Terms { opening: Amount, reserve: Amount?, increments: Increments }

pub fn Terms.meets_reserve(self, price: Int) -> Bool {
  if @reserve is some(reserve) { price >= reserve } else { true }
}

// The least that can be bid over `standing`. The reserve always counts as a step, or a lot could
// go unsold although someone had offered what its seller wanted.
pub fn Terms.asking(self, standing: Amount?) -> Int {
  claim if standing is some(price) { result > price } else { result == @opening }

  // It's one step up, unless that would pass the reserve.
  claim if standing is some(price) {
    full_step = price + @increments.step_at(price)
    reserve = @reserve else 0
    result == if price < reserve { min(full_step, reserve) } else { full_step }
  }

  price = standing else return @opening
  next = price + @increments.step_at(price)
  if @reserve is some(reserve) and price < reserve < next { reserve } else { next }
}

// A currency that's written in letters, such as CHF, is followed by a space.
pub fn money(currency: Str, amount: Int) -> Text {
  gap = if currency.bytes.last() is some(last) and last.is_letter() { " " } else { "" }
  "{currency}{gap}{amount.with_commas()}"
}
