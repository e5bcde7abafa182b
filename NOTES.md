# Notes

## Open questions about the spec

- **Can the valves set a speed?** The spec has the command compute speeds and lower cues, so each
  valve is taken to be a proportional one. Every opening in the valve list gives its speed and flow.
- **What does "pump capacity" mean?** A real pump gives less flow as the pressure rises. Here it has
  one flow and one head, and is taken to supply both at once, so use one point of its curve.
- **Who wins between equally important cues?** The one that's written first.
- **Can two arcs that meet be lowered?** No. Their tilts are fixed, so lower arcs would peak apart.
  They play in full or are dropped.
- **Does a valve draw water while it's opening?** It's taken to, so a cue can give way over a
  handover that only overlaps by an `open` delay. Counting from when it has opened would fit more.
- **Should a run that can't save still print its report?** It doesn't, even if the new valve list was
  saved. It exits with 3 and says what failed.
- **How long can a show be?** It's built for a song or an hour. Planning time grows with the square
  of the cues: about 2 s for 6,000 crowded ones, and 45 s for 24,000.
- **Which letters can a name have?** Any but combining marks, which rules out most Hindi and Thai
  words, and an accent that's typed apart from its letter.

## Rules that must always hold

1. My open valves never demand more flow or more pressure than my pump supplies.
2. Every jet that plays peaks on its beat, even if it was lowered.
3. A cue never gives way to a less important one, and is lowered no further than it has to be.
4. I'm told about every cue that was lowered or dropped, and why.
5. Every valve opening has exactly one closing, and a valve has shut before it's opened again.
6. The animation shows what the valve list would do.

## Other rules

- A valve counts against the pump from the order to open until it has finished closing, so a valve
  that opens sooner than its stated delay can't overload the pump.
- Water flies without air drag, under a gravity of 9.81 m/s², and every nozzle is at pond level.
- Rounding never favors the pump. Its flow goes down to a whole ml/min and its head to a whole mm,
  while a jet's flow goes up to a whole ml/min and a bore to a whole micrometer. A jet's height goes
  down as the head does.
- Times are rounded to the nearest millisecond, except that a valve's closing delay goes up, and a
  `hold` goes down, so that a jet can end just as the next one of its height begins.
- A show file is UTF-8, and its lines end with LF or CR LF. A CR by itself doesn't end a comment.
- A range with three dots is refused, since `1m...2m` could end at 2 m or at 0.2 m.
- A cue that asks for more than the pump can give by itself, or needs a valve that's still busy, is
  lowered or dropped like one that competes for flow. It isn't a mistake in the show file.
- The report lists cues by time. Its reason is what went wrong at the last level that was refused.
- A closing comes before an opening in the same millisecond.
- `--out` makes its folder and replaces the two files in it, each one whole. It refuses if either of
  them is the show file. If saving fails, the valve list is the old one or the new one, and the
  picture is either that list's own or a notice that saving hasn't finished. Runs that save in one
  folder take turns.
- The animation repeats. Drops scatter a little for looks, and the same show always draws the same.
