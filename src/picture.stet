// Draws the show as an SVG file that plays by itself, with no script.
import markup
import random
import ./motion { clock, pixels }
import ./plan { bursts_of, is_traceable }
import ./schedule { Schedule }
import ./show { Nozzle, Show }
import ./stage { Stage, waterline, width }
import ./timeline
import ./water

const garden: Html = embed "garden.html"

// This holds the picture's place while the valve list is replaced.
pub const unfinished = """
  <svg xmlns="http://www.w3.org/2000/svg" viewBox="0 0 600 60" font-family="sans-serif">
  <text x="20" y="36">Saving this show hasn't finished. If it failed, run fountain again.</text>
  </svg>

  """

pub fn draw(show: Show, schedule: Schedule) -> Text {
  proved require every outcome in schedule.outcomes() { is_traceable(outcome) }

  bursts = bursts_of(schedule.outcomes())
  stage = Stage(show, schedule.cues, bursts)
  var scatter = random.new(1), jets = List<Html>()  // A fixed seed makes every run draw the same.
  for burst in bursts { jets.push(water.draw(stage, burst, edit scatter)) }

  picture: Html = """
    <svg xmlns="http://www.w3.org/2000/svg" viewBox="0 0 {width} 780" font-family="sans-serif">
    <rect width="0" height="0">{clock(stage.end - stage.start)}</rect>
    {garden}
    <g stroke-linecap="round" stroke-opacity=".85">
    {jets}</g>
    {show.nozzles.map(nozzle => draw_nozzle(stage, nozzle))}
    {timeline.draw(stage, show, schedule)}
    </svg>

    """
  picture.xml()
}

fn draw_nozzle(stage: Stage, nozzle: Nozzle) -> Html {
  x = stage.x(F64(nozzle.x))
  foot_x = x - F64(nozzle.aim.right) / 100_000.0
  foot_y = waterline + F64(nozzle.aim.up) / 100_000.0

  """
    <path d="M{pixels(x)} {waterline}L{pixels(foot_x)} {pixels(foot_y)}" stroke="#c9a55c" stroke-width="6"/>
    <text x="{pixels(x)}" y="{waterline + 32.0}" text-anchor="middle" font-size="12" fill="#8fb3cc">{nozzle.name}</text>

    """
}
