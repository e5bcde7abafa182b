# Notes

## Open questions about the spec

None.

## Rules that must always hold

1. My open valves never demand more flow or more pressure than my pump supplies, even as a split
   cue changes level, or during the flush.
2. Every jet that plays peaks on its beat, even if it was lowered. So does every stretch.
3. A cue never gives way to a less important one, and is lowered no further than it has to be. A
   split cue is lowered or paused only in the pieces that don't fit beside the cues ahead.
4. I'm told about every cue that was lowered or dropped, and every dip and pause, and why.
5. Every valve opening has exactly one closing, and a valve has shut before it's opened again.
6. The animation shows what the valve list would do.
7. The flush changes no cue. Each one plays, and is reported, exactly as it would without it.
8. The flush has shut at least a second before the music starts, and before any cue's valve is
   ordered open.
9. A show reads the same whichever line endings it has.
10. Rounding never builds up: a jet in the last hour of a show is as near its beat as one in the first.

## Other rules

- Each valve is a proportional one, so every opening in the valve list gives its speed and flow.
- The pump has one flow and one head, and supplies both at once, so use one point of its curve.
- Of two equally important cues, the one that's written first wins.
- Two arcs that meet are never lowered, since they would peak apart. They play in full or are
  dropped, or paused if they're split.
- A valve counts against the pump from the order to open until it has finished closing, so a valve
  that opens sooner than its stated delay can't overload the pump. A cue can give way over a
  handover that only overlaps by an `open` delay.
- Water flies without air drag, under a gravity of 9.81 m/s², and every nozzle is at pond level.
- Rounding never favors the pump. Its flow goes down to a whole ml/min and its head to a whole mm,
  while a jet's flow goes up to a whole ml/min and a bore to a whole micrometer. A jet's height goes
  down as the head does.
- Times are rounded to the nearest millisecond, except that a valve's closing delay goes up, and a
  `hold` goes down, so that a jet can end just as the next one of its height begins.
- A tempo counts exactly as it's written, to all six decimals, for `beat` and for any `hold`, `step`
  or `split` in beats. As written, it must be from 1 to 1000.
- A show file is UTF-8, and LF, CR LF and a lone CR each end one line, in any mixture.
- A name can have any letters but combining marks, which rules out most Hindi and Thai words, and an
  accent that's typed apart from its letter.
- A show is meant to last a song or an hour. One of 6,000 cues plans in a few seconds, however many
  are lowered or dropped and however long a jet runs. Finding reasons grows with the square of the
  cues, so 24,000 wide ones that all give way take about 30 s. Each piece of a split cue counts as one.
- A range with three dots is refused, since `1m...2m` could end at 2 m or at 0.2 m. So is one with
  three ends. Any other number with `..` in it is told that only a wave's height takes a range.
- A `hold`, `step` or `split` with a wrong unit or none is offered `beats`, even if there's no tempo
  line yet. No other number is.
- A cue that asks for more than the pump can give by itself, or needs a valve that's still busy, is
  lowered or dropped like one that competes for flow. It isn't a mistake in the show file.
- Every count on the report's first line has commas. Line numbers, times and flows don't.
- The report lists cues by time. Its reason is what went wrong at the last level that was refused.
  If several things did, it gives the head, or else a busy valve, or else the flow.
- A closing comes before an opening in the same millisecond.
- `--out` makes its folder and replaces the two files in it, each one whole. It refuses if either of
  them is the show file. If saving fails, the valve list is the old one or the new one, and the
  picture is either that list's own or a notice that saving hasn't finished. Runs that save in one
  folder take turns.
- A run that can't save prints no report, even if the new valve list was saved. It exits with 3 and
  says what failed.
- The animation repeats. Drops scatter a little for looks, and the same show always draws the same.

### Split cues

- A jet or a meet with `split` is cut into as many whole pieces as fit in its hold, and at least
  one. They're counted from the numbers as written, before any rounding. The last takes the rest.
- Each piece's peak is rounded by itself, and the hold ends where it would without `split`. If that
  rounding leaves the last piece no longer than a valve's `close`, it runs 1 ms more.
- Each piece is judged as a cue that holds until the next one's time, against the cues ahead but not
  its fellow pieces.
- Neighboring pieces with one percent, or paused ones, are a stretch, which opens each valve once.
  If the next stretch plays too, it ends just early enough to have shut when that one first opens.
  Less important cues may use what's left free.
- A cue with one stretch is the same as without `split`, in the report and in both files. Any other
  counts only as "in part", and each dip or pause has a line with its first piece's reason.
- Lines of the report that start at the same time are in the order of the show file's lines.
- The strip has a bar for each stretch of a cue in part, in place of the cue's dot. The animation
  lasts until the last bar has ended, even if that's a pause.
- It's a mistake to split a wave, to make over 10,000 pieces, or to have one peak past 24 hours.
- A `split`, rounded down to the millisecond, has to exceed the nozzles' longest `open`, plus their
  longest `close`, plus the extra time that the water climbs in full over its floor. That holds even
  if the cue has only one piece.

### The flush

- A `flush` line covers every nozzle, wherever it's listed and even if no cue uses it. With no
  nozzles, it does nothing. Its `height` and `hold` are required, and are read as a jet's are.
- All the nozzles' water leaves at one moment and runs for `hold`. They finish shutting exactly one
  second before the cues' first order to open, or at -1 s if that's earlier or no cue plays.
- If the pump lacks the flow or the head for that, they're all lowered to the highest percent that
  it can supply, and keep their `hold` and the time when they shut. If even 1% is too much, the flush
  is dropped. Either way the cues play, and the report's second line says why, in a cue's words.
- Its rows in the valve list have `flush` as their cue, and its first drop's peak as `peak_s`. A cue
  may still be named `flush`.
- The report's first line doesn't count it, and the strip has no dot or bar for it. The `valves:` and
  `pump:` lines and the strip's pump load include it, and the animation plays it in white.
- It's a mistake to have a second `flush` line, or a `hold` that's no longer than some nozzle's
  `close`. The message names that `flush` line.
