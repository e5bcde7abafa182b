// Reads the `key=value` words on a line of a show file, and the numbers and units in them.
import ./mistake { Mistake, mistake }
import ./show { Bore, Capacity, Color, Delay, Height, Level, Position, Priority, Tempo, Tilt }
import ./times { ExactTime, Nanos, nanos_per_day, nanos_per_ms }

pub data Field { key: Text, value: Text }

// The fields of a line that haven't been read yet.
pub type Fields { unread: List<Field> }

pub fn Fields.new(words: [Str]) -> Fields {
  var unread = List<Field>()
  for word in words {
    (key, some(value)) = word.cut('=') else fail mistake("expected key=value, but found {word}")
    if unread.any(field => field.key == key) { fail mistake("{key}= is given twice") }
    unread.push(Field { key, value })
  }

  Fields { unread }
}

pub fn Fields.optional(edit self, key: Str) -> Field? {
  @unread.remove(try @unread.find_where(field => field.key == key))
}

pub fn Fields.required(edit self, key: Str) -> Field {
  @optional(key) else fail mistake("{key}= is missing")
}

// Fails if a field was never asked for, since it's probably misspelled.
pub fn Fields.finish(self) {
  if @unread.first() is some(field) { fail field.wrong("doesn't belong on this line") }
}

pub fn Field.wrong(self, problem: Str) -> Mistake { mistake("{@key}={@value} {problem}") }

// Splits a value such as `a,b,c`.
pub fn Field.items(self) -> List<Field> {
  if @value.split(',').any(item => item.is_empty()) { fail @wrong("has an empty item") }
  @value.split(',').map(item => Field { key: @key, value: item })
}

// Splits a range such as `1m..2m`. A single value is both its ends.
pub fn Field.ends(self) -> (Field, Field) {
  if @value.contains("...") or @value.count("..") > 1 {
    fail @wrong("has too many dots: write a range as 1m..2m or 1m..0.2m")
  }

  (first, last) = @value.cut_text("..")
  (Field { key: @key, value: first }, Field { key: @key, value: last else first })
}

// This rounds down, so that the pump is never credited with more head than it has. A jet's height
// rounds the same way, so that one which equals the head still fits.
pub fn Field.height(self) -> Height {
  Height.of(@millimeters(:floor)) else fail @wrong("must be from 1cm to 100m")
}

pub fn Field.position(self) -> Position {
  Position.of(@millimeters(:half_up)) else fail @wrong("must be from -1000m to 1000m")
}

// This rounds up, so that a jet's flow is never underestimated.
pub fn Field.bore(self) -> Bore {
  Bore.of(@measure([unit("mm", 1000), unit("cm", 10_000)], :ceiling))
    else fail @wrong("must be from 0.1mm to 100mm")
}

pub fn Field.tilt(self) -> Tilt {
  Tilt.of(@measure([unit("deg", 1000)])) else fail @wrong("must be from -80deg to 80deg")
}

pub fn Field.open_delay(self) -> Delay { @delay(:half_up) }

// This rounds up, so that a valve is never taken to have shut while it's still closing.
pub fn Field.close_delay(self) -> Delay { @delay(:up) }

fn Field.delay(self, rounding: Round) -> Delay {
  Delay.of(@measure([unit("ms", 1), unit("s", 1000)], rounding))
    else fail @wrong("must be from 0s to 60s")
}

// This rounds down, so that the pump is never credited with more than it has.
pub fn Field.capacity(self) -> Capacity {
  Capacity.of(@measure([unit("l/min", 1000), unit("l/h", 1000, per: 60)], :floor))
    else fail @wrong("must be from 0.001l/min to 1000000l/min")
}

pub fn Field.level(self) -> Level {
  Level.of(@measure([unit("%", 1)], :ceiling)) else fail @wrong("must be from 1% to 100%")
}

pub fn Field.priority(self) -> Priority {
  number = @single_value().to_int() else fail @wrong("must be a whole number")
  Priority.of(number) else fail @wrong("must be from -1000000 to 1000000")
}

pub fn Field.color(self) -> Color {
  Color.from_name(@value)
    else fail @wrong("must be one of {Color.all.map(color => color.name).join(", ")}")
}

// This keeps every decimal, since an error in the tempo would add up with each beat.
pub fn Field.tempo(self) -> Tempo {
  Tempo.of(@measure([unit("", 1_000_000)])) else fail @wrong("must be from 1 to 1000")
}

// Reads a time such as `250ms` or `1.5s`.
pub fn Field.time(self) -> Nanos {
  (number, found) = @number_and_unit(@single_value(), time_units)
  @exact_time(number, found).nanos()
}

// Reads a time, or a number of beats such as `2beats`. Beats are offered even if there's no tempo.
pub fn Field.duration(self, tempo: Tempo?) -> ExactTime {
  (number, found) = @number_and_unit(@single_value(), duration_units)
  @exact_time(number, if found == beats { @beats_at(tempo) } else { found })
}

// Reads a beat's number, such as `4.5`, as its time. The music starts on beat 1.
pub fn Field.beat(self, tempo: Tempo?) -> Nanos {
  // A range is refused before a missing tempo is, since a tempo line wouldn't mend it.
  written = @single_value()
  beat = @beats_at(tempo)
  (number, _) = @number_and_unit(written, [unit("", 1)])
  if number < 1 { fail @wrong("is before beat 1") }
  Nanos.of(@convert(number - 1, beat, :up)) else fail @wrong("is over 24 hours into the show")
}

type Number = Decimal(6)

// One of these is `worth / per` of the program's own units. A message only offers its `suffix`.
data Unit { suffix: Text, singular: Text? = none, worth: Int, per: Int = 1 }

fn unit(suffix: Str, worth: Int, per: Int = 1) -> Unit { Unit { suffix, worth, per } }

// This is a minute, in millionths of a nanosecond, until `beats_at` divides it by the tempo.
const beats = Unit { suffix: "beats", singular: "beat", worth: 60_000_000_000_000_000 }

const time_units: List<Unit> = [unit("s", 1000 * nanos_per_ms), unit("ms", nanos_per_ms)]
const duration_units: List<Unit> = time_units + [beats]

fn Field.beats_at(self, tempo: Tempo?) -> Unit {
  Unit { ..beats, per: tempo else fail @wrong("needs a tempo line above it") }
}

fn Field.exact_time(self, number: Number, from: Unit) -> ExactTime {
  if not (0 <= @convert(number, from, :up) <= nanos_per_day) {
    fail @wrong("must be from 0s to 24 hours")
  }

  // A number counts millionths, and each unit of time is worth a whole number of millions.
  ExactTime(i128(number.units) * (from.worth / 1_000_000), scale: from.per)
}

fn Field.millimeters(self, rounding: Round) -> Int {
  @measure([unit("m", 1000), unit("cm", 10), unit("mm", 1)], rounding)
}

fn Field.measure(self, units: [Unit], rounding: Round = :half_up) -> Int {
  (number, found) = @number_and_unit(@single_value(), units)
  @convert(number, found, rounding)
}

// Refuses a range. A wave's height is split into its `ends` before they're read.
fn Field.single_value(self) -> Str {
  if @value.contains("..") {
    fail @wrong("is a range, and only a wave's height takes a range")
  }

  @value
}

const number_characters = ascii_set("+-.0123456789")

fn Field.number_and_unit(self, written: Str, units: [Unit]) -> (Number, Unit) {
  end = written.bytes.skip(0, number_characters)
  number = Number.read(written[..end])
    else fail @wrong("needs a number, with at most 12 digits before the point and 6 after")

  suffix = written[end..]
  found = units.first_where(known => known.suffix == suffix or known.singular == suffix) else {
    suffixes = units.map(known => known.suffix).join(" or ")
    fail @wrong(if suffixes.is_empty() { "takes no unit" } else { "needs a unit: {suffixes}" })
  }

  (number, found)
}

fn Field.convert(self, number: Number, from: Unit, rounding: Round) -> Int {
  number.units.mul_div(from.worth, from.per * 1_000_000, rounding) else fail @wrong("is too large")
}
