# Notes

## Open questions about the spec

None.

## Rules that must always hold

1. My open valves never demand more flow or more pressure than my pump supplies, even as a split
   cue changes level, or during the flush.
2. Every jet and every stretch that plays peaks on its beat, even if it was lowered. Rounding never
   builds up, so one in the last hour of a show is as near its beat as one in the first.
3. A cue never gives way to a less important one, and is lowered no further than it has to be. A
   split cue is lowered or paused only in the pieces that don't fit beside the cues ahead.
4. I'm told about every cue that was lowered or dropped, and every dip and pause, and why.
5. Every valve opening has exactly one closing, and a valve has shut before it's opened again.
6. The animation shows what the valve list would do.
7. The flush changes no cue, and has shut at least a second before the music starts and before any
   cue's valve is ordered open.
8. A show reads the same whichever line endings it has, in any mixture.

## Other rules

### The pump, the valves and the water

- The pump has one flow and one head, and supplies both at once, so use one point of its curve.
- Each valve is a proportional one, which can be set to any speed.
- A valve counts against the pump from the order to open, so one that opens sooner than its stated
  delay can't overload it. A cue can give way over a handover that only overlaps by an `open` delay.
- Water flies without air drag, under a gravity of 9.81 m/s², and every nozzle is at pond level.

### Reading a show

- A show file is UTF-8. A name can have any letters but combining marks, which rules out most Hindi
  and Thai words, and an accent that's typed apart from its letter.
- Rounding never favors the pump or a valve. The pump's flow goes down to a whole ml/min, and its
  head and any height to a whole mm. A jet's flow goes up to a whole ml/min, a bore to a whole
  micrometer and a closing delay to a whole millisecond.
- A `hold` goes down to a whole millisecond, so that a jet can end just as the next one of its height
  begins.
- A range with three dots is refused, since `1m...2m` could end at 2 m or at 0.2 m. So is one with
  three ends. Any other number with `..` in it is told that only a wave's height takes a range.
- A `hold`, `step` or `split` with a wrong unit or none is offered `beats`, even if there's no tempo
  line yet. No other number is.

### Planning and the report

- A cue that asks for more than the pump can give by itself, or needs a valve that's still busy, is
  lowered or dropped like one that competes for flow. It isn't a mistake in the show file.
- The report lists cues, dips and pauses by time, and those that start together in the order of the
  show file's lines. If several things went wrong, its reason is the head, or else a busy valve, or
  else the flow.
- A cue with several stretches counts only as "in part" on the report's first line. Every count there
  has commas. Line numbers, times and flows don't.
- A show is meant to last a song or an hour. One of 6,000 cues plans in a few seconds, however many
  are lowered or dropped and however long a jet runs. Finding reasons grows with the square of the
  cues, so 24,000 wide ones that all give way take about 30 s. Each piece of a split cue counts as one.

### The saved files

- In the valve list, a closing comes before an opening in the same millisecond.
- The animation repeats. Drops scatter a little for looks, and the same show always draws the same.
- On the strip, a cue in part has bars in place of its dot, and the flush has neither. The animation
  lasts until the last bar has ended, even if that's a pause.
- `--out` makes its folder and replaces the two files in it, each one whole. It refuses if either of
  them is the show file. Runs that save in one folder take turns.
- A run that can't save says what failed, and prints no report. The valve list is then the old one or
  the new one, and the picture is either that list's own or a notice that saving hasn't finished.

### Split cues

- Pieces are counted from the numbers as written, before any rounding, and there's at least one.
- Each piece's peak is rounded by itself, and the hold ends where it would without `split`. If that
  rounding leaves the last piece no longer than a valve's `close`, it runs 1 ms more.
- Each piece is judged as a cue that holds until the next one's time, against the cues ahead but not
  its fellow pieces. Less important cues may use a pause, or the time that a stretch gives up by
  ending early.
- A `split`, rounded down to the millisecond, has to exceed the nozzles' longest `open`, plus their
  longest `close`, plus the extra time that the water climbs in full over its floor. That holds even
  if the cue has only one piece.

### The flush

- Its `height` and `hold` are read as a jet's are. With no nozzles, it does nothing.
- If it's lowered or dropped, that's the report's second line.
- Its `peak_s` in the valve list is its first drop's peak. A cue may also be named `flush`.
- If its `hold` is too short for a nozzle, even one below it, the message names the `flush` line. A
  second `flush` is refused at its own line.
