// Amounts of money, and the steps by which a lot's price rises.

// Whole units of the sale's currency. The limit keeps a price plus an increment inside an Int.
pub type Amount = Int where 1 <= it <= 1_000_000_000_000_000_000

// Its step prices start at `from` and are `step` apart, until the next band begins.
pub data Band { from: Amount, step: Amount }

// `first_step` counts from 0, and applies below all of the bands, which are in rising order.
pub data Increments { first_step: Amount, bands: List<Band> = [] }

pub fn Increments.step_at(self, price: Amount) -> Amount {
  claim if @bands.all(band => price < band.from) { result == @first_step }
  claim every at, band in @bands {
    if band.from <= price and @bands[at + 1..].all(higher => price < higher.from) {
      result == band.step
    }
  }

  @bands.last_where(band => band.from <= price)?.step else @first_step
}

// The lowest step price above `price`, which may itself lie between two.
pub fn Increments.step_price_above(self, price: Amount) -> Int {
  claim result > price and @is_step_price(result)
  claim every between in price + 1..result { not @is_step_price(between) }
  claim result <= price + @step_at(price)

  var next_band = Int.max_value()
  for at, band in reverse @bands {
    invariant every later in @bands[at..] { price < later.from and next_band <= later.from }
    invariant next_band == Int.max_value() or (price < next_band and @is_step_price(next_band))

    if band.from <= price {
      return min(next_band, price + band.step - (price - band.from) % band.step)
    }

    next_band = min(next_band, band.from)
  }

  min(next_band, price + @first_step - price % @first_step)
}

// The prices that govern one lot.
pub data Terms { opening: Amount, reserve: Amount?, increments: Increments }

pub fn Terms.meets_reserve(self, price: Int) -> Bool {
  if @reserve is some(reserve) { price >= reserve } else { true }
}

// The least that can be bid over `standing`. The reserve always counts as a step, or a lot could
// go unsold although someone had offered what its seller wanted.
pub fn Terms.asking(self, standing: Amount?) -> Int {
  claim if standing is some(price) { result > price } else { result == @opening }

  // It's the next step price, unless that would pass the reserve.
  claim if standing is some(price) {
    step_price = @increments.step_price_above(price)
    reserve = @reserve else 0
    result == if price < reserve { min(step_price, reserve) } else { step_price }
  }

  price = standing else return @opening
  next = @increments.step_price_above(price)
  if @reserve is some(reserve) and price < reserve < next { reserve } else { next }
}

// A currency that's written in letters, such as CHF, is followed by a space.
pub fn money(currency: Str, amount: Int) -> Text {
  gap = if currency.bytes.last() is some(last) and last.is_letter() { " " } else { "" }
  "{currency}{gap}{amount.with_commas()}"
}

// The rules, as the claims above use them.

// Each row of the increments gives its `from`, and that plus each whole number of its `step`, below
// where the rows after it begin.
pub spec fn Increments.is_step_price(self, price: Int) -> Bool {
  row_gives(0, @first_step, @bands, price)
    or any at, band in @bands { row_gives(band.from, band.step, @bands[at + 1..], price) }
}

pub spec fn row_gives(from: Int, step: Amount, later: [Band], price: Int) -> Bool {
  from <= price and (price - from) % step == 0 and every band in later { price < band.from }
}
