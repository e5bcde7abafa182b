// How safety carries over when shots are shortened, joined, or played one after another.
part of clash

// These are the same valves throwing the same water, though perhaps at other times.
pub spec fn are_alike(a: [Shot], b: [Shot]) -> Bool {
  a.size == b.size and every i in 0..a.size {
    a[i].valve == b[i].valve and a[i].speed == b[i].speed and a[i].flow == b[i].flow
  }
}

proof fn demands_no_more(a: [Shot], b: [Shot], at: Int) {
  require are_alike(a, b)
  require every i in 0..a.size {
    if a[i].open_at <= at < a[i].shut_at { b[i].open_at <= at < b[i].shut_at }
  }

  claim demand(a, at) <= demand(b, at)

  if a.size > 0 { demands_no_more(a[..a.size - 1], b[..b.size - 1], at) }
}

pub proof fn shorter_is_safe(pump: Pump, booked: [Shot], long: [Shot], short: [Shot]) {
  require is_safe(pump, booked + long), are_alike(short, long)
  require every i in 0..short.size {
    long[i].open_at <= short[i].open_at and short[i].shut_at <= long[i].shut_at
  }

  claim is_safe(pump, booked + short)

  prove every at: Int { demand(booked + short, at) <= pump.flow } by {
    demands_no_more(short, long, at)
    prove demand(booked + long, at) <= pump.flow
  }

  prove are_alike(booked + short, booked + long)
}

// The first shots all shut at the seam, by when the second ones have all opened.
pub proof fn joined_is_safe(
  pump: Pump,
  booked: [Shot],
  first: [Shot],
  second: [Shot],
  joined: [Shot],
  seam: Int,
) {
  require is_safe(pump, booked + first), is_safe(pump, booked + second)
  require are_alike(joined, first), are_alike(joined, second)
  require every i in 0..joined.size {
    joined[i].open_at == first[i].open_at
      and joined[i].shut_at == second[i].shut_at
      and second[i].open_at <= seam
      and first[i].shut_at == seam
  }

  claim is_safe(pump, booked + joined)

  prove every at: Int { demand(booked + joined, at) <= pump.flow } by {
    if at < seam { demands_no_more(joined, first, at) } else { demands_no_more(joined, second, at) }
    prove demand(booked + first, at) <= pump.flow and demand(booked + second, at) <= pump.flow
  }

  prove are_alike(booked + joined, booked + first) and are_alike(booked + joined, booked + second)
}

pub proof fn one_after_another_is_safe(
  pump: Pump,
  booked: [Shot],
  earlier: [Shot],
  later: [Shot],
  seam: Int,
) {
  require is_safe(pump, booked + earlier), is_safe(pump, booked + later)
  require every shot in earlier { shot.shut_at <= seam }
  require every shot in later { seam <= shot.open_at }
  claim is_safe(pump, booked + earlier + later)

  prove every at: Int { demand(booked + earlier + later, at) <= pump.flow } by {
    prove demand(if at < seam { later } else { earlier }, at) == 0
    prove demand(booked + earlier, at) <= pump.flow and demand(booked + later, at) <= pump.flow
  }
}
