// When demand can rise, and how safety carries over when shots are shortened, joined, or played one
// after another.
part of safety

pub proof fn rises_at_an_opening(shots: [Shot], at: Int) {
  require demand(shots, at - 1) < demand(shots, at)
  claim any shot in shots { shot.open_at == at }
}

// These are the same valves throwing the same water, though perhaps at other times.
pub spec fn are_alike(a: [Shot], b: [Shot]) -> Bool {
  a.size == b.size and every i in 0..a.size {
    a[i].valve == b[i].valve and a[i].speed == b[i].speed and a[i].flow == b[i].flow
  }
}

pub proof fn shorter_is_safe(pump: Pump, booked: [Shot], long: [Shot], short: [Shot]) {
  require is_safe(pump, booked + long), are_alike(short, long)
  require every i in 0..short.size {
    long[i].open_at <= short[i].open_at and short[i].shut_at <= long[i].shut_at
  }

  claim is_safe(pump, booked + short)
}

// The first shots all shut at the seam, by when the second ones have all opened.
pub proof fn joined_is_safe(
  pump: Pump,
  booked: [Shot],
  first: [Shot],
  second: [Shot],
  joined: [Shot],
  seam: Int,
) {
  require is_safe(pump, booked + first), is_safe(pump, booked + second)
  require are_alike(joined, first), are_alike(joined, second)
  require every i in 0..joined.size {
    joined[i].open_at == first[i].open_at
      and joined[i].shut_at == second[i].shut_at
      and second[i].open_at <= seam
      and first[i].shut_at == seam
  }

  claim is_safe(pump, booked + joined)
}

pub proof fn one_after_another_is_safe(
  pump: Pump,
  booked: [Shot],
  earlier: [Shot],
  later: [Shot],
  seam: Int,
) {
  require is_safe(pump, booked + earlier), is_safe(pump, booked + later)
  require every shot in earlier { shot.shut_at <= seam }
  require every shot in later { seam <= shot.open_at }
  claim is_safe(pump, booked + earlier + later)
}

pub proof fn adding_earlier_is_safe(pump: Pump, booked: [Shot], earlier: [Shot]) {
  require is_safe(pump, booked), is_safe(pump, earlier)
  require every shot in earlier {
    every later in booked { shot.shut_at <= later.open_at }
  }

  claim is_safe(pump, booked + earlier)
}
