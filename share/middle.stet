// The middle range of a pool: how the middle half of its tiles came out.
import ./reading { Rate }

// A few far-off tiles can pull the average out of the middle half, so the range stretches to it.
pub fn range_of(rates: [Rate], average: Rate) -> (Rate, Rate)? {
  claim is_range_of(rates, average, result)

  if rates.size < 3 { return none }
  sorted = rates.sorted()
  set_aside = rates.size / 4
  low = min(sorted[set_aside], average)
  high = max(sorted[rates.size - 1 - set_aside], average)
  proof ranks(rates, sorted, set_aside, low)
  proof ranks(rates, sorted, rates.size - 1 - set_aside, high)
  (low, high)
}

// At most a quarter of the pool lies beyond each end. Neither could move in without leaving out
// more than that, or the average.
pub spec fn is_range_of(rates: [Rate], average: Int, range: (Rate, Rate)?) -> Bool {
  (low, high) = range else return rates.size < 3
  rates.size >= 3
    and low <= average <= high
    and 4 * rates.count(rate => rate < low) <= rates.size
    and 4 * rates.count(rate => rate > high) <= rates.size
    and (low == average or 4 * rates.count(rate => rate <= low) > rates.size)
    and (high == average or 4 * rates.count(rate => rate >= high) > rates.size)
}

// That leaves no choice of range.
pub proof fn has_one_range(rates: [Rate], average: Rate, one: (Rate, Rate)?, other: (Rate, Rate)?) {
  require is_range_of(rates, average, one) and is_range_of(rates, average, other)

  claim one == other

  // If two ends differed, the inner one would leave out over a quarter of the pool.
  if one is some((low, high)) and other is some((other_low, other_high)) {
    prove rates.count(rate => rate <= min(low, other_low))
        <= rates.count(rate => rate < max(low, other_low))
      or low == other_low
    prove rates.count(rate => rate >= max(high, other_high))
        <= rates.count(rate => rate > min(high, other_high))
      or high == other_high
  }
}

// A place in the sorted rates says how many can be slower or faster than `end`.
proof fn ranks(rates: [Rate], sorted: [Rate], at: Int, end: Rate) {
  require is_permutation(sorted, rates) and sorted.is_sorted() and 0 <= at < sorted.size

  claim if end <= sorted[at] { rates.count(rate => rate < end) <= at }
  claim if end >= sorted[at] { rates.count(rate => rate <= end) > at }
  claim if end >= sorted[at] { rates.count(rate => rate > end) < sorted.size - at }
  claim if end <= sorted[at] { rates.count(rate => rate >= end) >= sorted.size - at }

  if end <= sorted[at] {
    counts_a_run(rates, sorted, at, sorted.size, rate => rate >= end)
  }

  if end >= sorted[at] { counts_a_run(rates, sorted, 0, at + 1, rate => rate <= end) }
}

proof fn counts_a_run(rates: [Rate], sorted: [Rate], from: Int, to: Int, test: fn(Rate) -> Bool) {
  require is_permutation(sorted, rates) and 0 <= from <= to <= sorted.size
  require every i in from..to { test(sorted[i]) }

  claim rates.count(test) >= to - from

  prove every n in from..=to { sorted[..n].count(test) >= n - from }
}
