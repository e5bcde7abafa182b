fn field(value: Str) -> Field { Field { key: "k", value } }

test "each unit is converted" {
  expect field(each("1.5m", "150cm", "1500mm")).height() == 1500
  expect field("-0.25m").position() == -250
  expect field(each("4.5mm", "0.45cm")).bore() == 4500
  expect field("-12.5deg").tilt() == -12_500
  delay = field(each("80ms", "0.08s"))
  expect delay.open_delay() == 80 and delay.close_delay() == 80
  expect field(each("60l/min", "3600l/h")).capacity() == 60_000
}

test "a pump's flow is rounded down, and a floor up" {
  expect field("100l/h").capacity() == 1666
  expect field("33.1%").level() == 34
}

test "a head or a height is rounded down, and a bore up" {
  expect field("0.9996m").height() == 999
  expect field("2.38125mm").bore() == 2382
}

test "beats follow the tempo, and beat 1 is the start" {
  expect field(each("1.5beats", "1.5beat", "750ms", "0.75s")).duration(120_000_000).nanos()
    == 750_000_000
  expect field("1").beat(90_000_000) == 0
  expect field("3001").beat(90_000_000) == 2_000_000_000_000
}

test "a value that can't be used says why" {
  expect field("2").height() fails Mistake { message: "k=2 needs a unit: m or cm or mm" }
  expect field("0m").height() fails Mistake { message: "k=0m must be from 1cm to 100m" }
  expect field("-1s").duration(none) fails Mistake { message: "k=-1s must be from 0s to 24 hours" }
  expect field("2beats").duration(none) fails Mistake {
    message: "k=2beats needs a tempo line above it",
  }

  expect field("0.5").beat(1_000_000) fails Mistake { message: "k=0.5 is before beat 1" }
  expect field("2s").beat(1_000_000) fails Mistake { message: "k=2s takes no unit" }
  expect field("999999999999").beat(1_000_000) fails Mistake {
    message: "k=999999999999 is too large",
  }

  expect field("a,,b").items() fails Mistake { message: "k=a,,b has an empty item" }
  expect field(each("", "m", "1.2.3m", "nanm", "1e3m", "99999999999999999999m"))
    .height() fails Mistake { .. }
}

test "with no tempo, beats are still offered, and a range of them is still called one" {
  expect field("2").duration(none) fails Mistake { message: "k=2 needs a unit: s or ms or beats" }
  expect field("1..4").beat(none) fails Mistake {
    message: "k=1..4 is a range, and only a wave's height takes a range",
  }

  expect field("1..2beats").duration(none) fails Mistake {
    message: "k=1..2beats is a range, and only a wave's height takes a range",
  }
}

test "a value just outside its range is refused" {
  expect field(each("-1000.001m", "1000.001m")).position() fails Mistake { .. }
  expect field(each("0.099mm", "100.0001mm")).bore() fails Mistake { .. }
  expect field(each("9.9mm", "100.001m")).height() fails Mistake { .. }
  expect field(each("-1ms", "60.001s")).open_delay() fails Mistake { .. }
  expect field(each("-0.1ms", "60.0001s")).close_delay() fails Mistake { .. }
  expect field(each("0.0009l/min", "1000000.001l/min")).capacity() fails Mistake { .. }
  expect field(each("0%", "100.1%")).level() fails Mistake { .. }
  expect field(each("1.5", "-1000001", "1000001")).priority() fails Mistake { .. }
  expect field(each("0.999", "1000.001")).tempo() fails Mistake { .. }
  expect field("1442").beat(1_000_000) fails Mistake { .. }
}

test "a field that's missing, repeated or left over is a mistake" {
  expect Fields(["a=1", "a=2"]) fails Mistake { message: "a= is given twice" }
  expect Fields(["a"]) fails Mistake { message: "expected key=value, but found a" }
  var fields = Fields(["a=1", "hieght=2m"])
  expect fields.required("a").value == "1"
  expect fields.required("height") fails Mistake { message: "height= is missing" }
  expect fields.finish() fails Mistake { message: "hieght=2m doesn't belong on this line" }
}
