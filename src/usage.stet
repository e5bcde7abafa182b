// How much of something is in use at each millisecond. Adding to a period or searching one takes
// about as long whatever its length, and however much has been added.

// This is about three days either side of the first beat, which covers the longest flush and hold.
pub type Instant = Int where earliest <= it <= latest

pub const earliest = -268_435_456
pub const latest = 268_435_456

// A period that's halved, and halved again, wherever the amount in use changes.
pub type Usage {
  base: Int = 0,  // This is in use throughout, on top of what the halves have.
  peak: Int = 0,
  halves: Box<Halves>? = none,
}
  claim @peak == @base + (if @halves is some(two) { max(two.early.peak, two.late.peak) } else { 0 })

type Halves { early: Usage, late: Usage }

pub spec fn Usage.amount(self, at: Int) -> Int { @amount_within(earliest, latest, at) }

// Here and below, `start` and `end` are the period that this part of the tree stands for.
spec fn Usage.amount_within(self, start: Int, end: Int, at: Int) -> Int {
  claim result <= @peak

  two = @halves else return @base
  middle = (start + end) / 2
  if at < middle {
    @base + two.early.amount_within(start, middle, at)
  } else {
    @base + two.late.amount_within(middle, end, at)
  }
}

pub fn Usage.new() -> Usage {
  claim every at: Int { result.amount(at) == 0 }

  Usage {}
}

// Adds the amount from `from` until just before `to`.
pub fn Usage.add(edit self, from: Instant, to: Instant, amount: Int) {
  claim every at in earliest..latest {
    @amount(at) == (old self).amount(at) + (if from <= at < to { amount } else { 0 })
  }

  @add_within(earliest, latest, from, to, amount)
}

// Returns the first time in the period when more than the limit is in use.
pub fn Usage.first_over(self, from: Instant, to: Instant, limit: Int) -> Instant? {
  claim if result is some(at) { from <= at < to and @amount(at) > limit }
  claim every at in from..(result else to) { @amount(at) <= limit }

  @first_over_within(earliest, latest, from, to, limit)
}

fn Usage.add_within(edit self, start: Instant, end: Instant, from: Int, to: Int, amount: Int) {
  claim every at in start..end {
    @amount_within(start, end, at)
      == (old self).amount_within(start, end, at) + (if from <= at < to { amount } else { 0 })
  }

  if max(start, from) >= min(end, to) { return }
  if from <= start and end <= to {
    @base += amount
    @peak += amount
    return
  }

  middle = (start + end) / 2
  var two = @halves.take() else Box.of(Halves { early: Usage {}, late: Usage {} })
  two.early.add_within(start, middle, from, to, amount)
  two.late.add_within(middle, end, from, to, amount)
  @peak = @base + max(two.early.peak, two.late.peak)
  @halves = two
}

fn Usage.first_over_within(
  self,
  start: Instant,
  end: Instant,
  from: Instant,
  to: Instant,
  limit: Int,
) -> Instant? {
  claim if result is some(at) {
    max(start, from) <= at < min(end, to) and @amount_within(start, end, at) > limit
  }

  claim every at in max(start, from)..(result else min(end, to)) {
    @amount_within(start, end, at) <= limit
  }

  if @peak <= limit or max(start, from) >= min(end, to) { return none }
  two = @halves else return max(start, from)
  middle = (start + end) / 2
  two.early.first_over_within(start, middle, from, to, limit - @base)
    else two.late.first_over_within(middle, end, from, to, limit - @base)
}
