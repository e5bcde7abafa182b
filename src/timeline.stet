// Draws the strip under the pond, with each cue's fate and the pump's load as the show goes by.
import markup
import ./load
import ./motion { change, pixels }
import ./plan { Outcome }
import ./schedule { Schedule }
import ./show { Cue, Show, Tempo, thousandths }
import ./stage { Stage }
import ./stretch { Stretch }
import ./verdict { Verdict }

const left = 110.0
const right = 1170.0
const top = 630.0
const full_load = 700.0
const no_load = 750.0
const most_ticks = 20

pub fn draw(stage: Stage, show: Show, schedule: Schedule) -> Html {
  sweep = change("x", left, right, stage.timing(stage.start, stage.end - stage.start))
  capacity = thousandths(show.pump.flow).without_trailing_zeros()
  is_flushed = schedule.flush is some(flush) and not flush.shots().is_empty()
  lead = if is_flushed { -stage.start } else { 0 }

  """
    <rect y="620" width="1200" height="160" fill="#070d1a"/>
    <g font-size="12" fill="#8fb3cc">
    <g text-anchor="end">
    <text x="100" y="644">in full</text><text x="100" y="662">lowered</text>
    <text x="100" y="680">dropped</text><text x="100" y="{full_load + 4.0}">{capacity} l/min</text>
    <text x="100" y="{no_load}">pump load</text>
    </g>
    {ticks(stage, show.tempo, lead).map(tick => draw_tick(stage, tick))}
    <path d="{load_outline(stage, show, schedule)}" fill="#2c6fa8"/>
    <path d="M{left} {full_load}H{right}" stroke="#ff7f70" stroke-dasharray="5 4"/>
    {schedule.cues.map(outcome => draw_cue(stage, outcome))}
    <rect x="{left}" y="{top}" width="1.5" height="{no_load - top}" fill="#fff">{sweep}</rect>
    </g>
    """
}

fn x_at(stage: Stage, at: Int) -> Text { pixels(left + width_of(stage, at - stage.start)) }

fn width_of(stage: Stage, ms: Int) -> F64 {
  (right - left) * F64(ms) / F64(stage.end - stage.start)
}

data Tick { at: Int, label: Text }

// Marks beats if there's a tempo, and otherwise seconds, skipping enough that the labels fit. They
// get none of the room that the `lead` milliseconds before the music take.
fn ticks(stage: Stage, tempo: Tempo?, lead: Int = 0) -> List<Tick> {
  per_minute = tempo else 60_000_000
  last = stage.end * per_minute / 60_000_000_000
  across = (lead + stage.end) * per_minute / 60_000_000_000
  var stride = 1
  while across / stride >= most_ticks { stride *= 2 }

  List.filled_by(last / stride + 1, i => {
    count = i * stride
    label = if tempo is none { "{count} s" } else { "beat {count + 1}" }
    Tick { at: count * 60_000_000_000 / per_minute, label }
  })
}

fn draw_tick(stage: Stage, tick: Tick) -> Html {
  x = x_at(stage, tick.at)

  """
    <path d="M{x} {top}V{no_load + 4.0}" stroke="#1c2a44"/>
    <text x="{x}" y="{no_load + 18.0}" text-anchor="middle" font-size="11">{tick.label}</text>

    """
}

fn load_outline(stage: Stage, show: Show, schedule: Schedule) -> Text {
  var outline = "M{left} {no_load}"
  for step in load.steps(schedule.shots()) {
    y = no_load + (full_load - no_load) * F64(step.flow) / F64(show.pump.flow)
    outline.add("H{x_at(stage, step.at)}V{pixels(y)}")
  }

  outline + "Z"
}

fn draw_cue(stage: Stage, outcome: Outcome) -> Html {
  if outcome.verdict() is some(verdict) { return draw_dot(stage, outcome.cue, verdict) }
  "{outcome.stretches.map(stretch => draw_bar(stage, outcome.cue, stretch))}"
}

// A cue's dot swells on its beat.
fn draw_dot(stage: Stage, cue: Cue, verdict: Verdict) -> Html {
  (y, fate) = row_for(verdict)
  fill = fill_for(cue, verdict)

  """
    <circle cx="{x_at(stage, cue.first_peak())}" cy="{y}" r="4" fill="{fill}" stroke="{cue.color.hex}">
    <title>{cue.name}, line {cue.line}: {fate}</title>
    {change("r", 10.0, 4.0, stage.timing(cue.first_peak(), 400))}</circle>

    """
}

// Other cues' dots show through a bar.
fn draw_bar(stage: Stage, cue: Cue, stretch: Stretch) -> Html {
  span = stretch.span
  (y, fate) = row_for(stretch.verdict)

  // With no width, even its outline would be left out.
  width = max(width_of(stage, span.hold), 0.1)

  """
    <rect x="{x_at(stage, span.peak_at)}" y="{y - 3}" width="{pixels(width)}" height="6"
      fill="{fill_for(cue, stretch.verdict)}" fill-opacity=".4" stroke="{cue.color.hex}">
    <title>{cue.name}, line {cue.line}, from {thousandths(span.peak_at)} s to {thousandths(span.end())} s: {fate}</title></rect>

    """
}

fn fill_for(cue: Cue, verdict: Verdict) -> Text {
  if verdict is :dropped(_) { "#070d1a" } else { cue.color.hex }
}

fn row_for(verdict: Verdict) -> (Int, Text) {
  match verdict {
    :full => (640, "in full")
    :lowered(level, _) => (658, "lowered to {level}%")
    :dropped(_) => (676, "dropped")
  }
}
