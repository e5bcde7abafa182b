# Fountain on the Beat

This command times a garden fountain to music. Water has to leave its nozzle early to peak on the
beat, so you list your pump, your nozzles and your cues in a show file, and the command works out
when each valve opens and closes, and how fast its water leaves. If cues compete for the pump, it
lowers or drops the less important one and tells you why. It saves a timed valve list for your
controller, and an animated picture of the show.

## Running a show

From this folder, build the command and run it on the example:

    stet build -o fountain
    ./fountain examples/evening.show --out evening

It prints this report:

    14 cues: 12 in full, 1 lowered, 1 dropped
    lowered chorus (line 22, at 14.400 s) to 93%: any higher, it would overload the pump at 13.721 s, beside finale, kiss
    dropped frills (line 23, at 15.000 s): even at 50%, it would overload the pump at 14.549 s, beside finale, kiss, chorus
    valves: 47 openings, from -0.464 s to 15.992 s
    pump: busiest at 13.724 s, with 54.989 of 55.000 l/min

Open evening/show.svg in a browser to watch the show. The strip under the pond shows each cue's fate
and the pump's load.

evening/valves.csv has the orders for your controller. Times count from the music's first beat, so
the earliest can be negative. It begins:

    time_s,nozzle,action,speed_m_per_s,flow_l_per_min,cue,peak_s
    -0.464,a,open,3.961,2.987,rise,0.000
    -0.233,b,open,4.645,3.503,rise,0.300

Without `--out`, it only prints the report. It exits with 0 even if cues gave way, with 1 for a
mistake in the show, 2 for a wrong option or a file it can't read, and 3 if it can't write.

## A show file

A show file is plain text, with a line for the pump, for each nozzle and for each cue.

    tempo 100                       # beats a minute
    pump flow=40l/min head=3m
    nozzle west x=-2m bore=5mm tilt=25deg open=90ms close=120ms
    nozzle mid  x=0m  bore=6mm open=60ms
    nozzle east x=2m  bore=5mm tilt=-25deg open=90ms close=120ms

    wave rise  nozzles=west,mid,east beat=1 step=1beat height=1m..2m color=teal
    meet kiss  nozzles=west,east beat=6,10 hold=2beats priority=1 color=pink
    jet  crown nozzles=mid at=5.4s height=3m floor=30%

List the tempo and the nozzles above the cues that use them. The tempo is needed only for beats. It's
from 1 to 1000, and counts to all six decimals. Lines can end with LF, CR LF or CR.

| Line | Field | Meaning |
|-|-|-|
| `pump` | `flow` | What it supplies, in `l/min` or `l/h` |
| | `head` | How high it can throw an upright jet |
| `nozzle NAME` | `x` | Its place along the pond, within 1,000 m of 0 |
| | `bore` | Its opening's diameter, from 0.1 to 100 mm |
| | `tilt` | Its lean to the right, from -80deg to 80deg. The default is upright |
| | `open`, `close` | Its valve's delays, up to 60 s. `open` defaults to 0, and `close` to `open` |
| `flush` | `height`, `hold` | What every nozzle throws before the music starts. Both are required |
| any cue | `nozzles` | The names, with commas and no spaces |
| | `beat` or `at` | When its first drop peaks. Beat 1 is 0s. Each item of a list is a cue of its own |
| | `hold` | How long each jet runs, 0.5s by default. It has to be longer than the valve's `close` |
| | `priority` | A whole number, 0 by default. The higher one wins, and then the one written first |
| | `color` | white (the default), blue, teal, green, gold, red, pink or violet |
| `jet NAME` | `height` | The nozzles all peak together at this height |
| `wave NAME` | `step`, `height` | They peak in turn, `step` apart. `1m..2m` runs from the first height to the last |
| `jet`, `wave` | `floor` | The least share of its height that's worth playing, 50% by default |
| `jet`, `meet` | `split` | Cuts its hold into pieces this long, so that it gives way only where it has to |
| `meet NAME` | | Two arcs peak at one point, whose height follows from the tilts. It's never lowered |

Lengths take `m`, `cm` or `mm`, and heights are from 1 cm to 100 m. Times take `s` or `ms`, up to 24
hours, and `hold`, `step` and `split` also take `beats`. Only a wave's `height` takes a range. A name
has letters, digits, `_` and `-`.

A cue that doesn't fit is lowered as a whole, a percent at a time. If it doesn't fit at its floor,
it's dropped. NOTES.md lists what's assumed about the pump, the valves and the water.

## A long cue that gives way and comes back

    jet curtain nozzles=a,b,c,d,e,f beat=1 height=1.6m hold=300beats split=1beat floor=40%

With `split`, a hold is cut into as many whole pieces as fit, and the last also takes what's left
over. Each piece takes the highest percent that fits, or pauses if its floor doesn't. A meet only
pauses. Neighbors with one percent play as one stretch, which opens each valve once and peaks on its
first piece's beat. A stretch ends a little early if its valves have to shut for the next one.

examples/curtain.show has this curtain. Its report begins:

    6 cues: 5 in full, 0 lowered, 0 dropped, 1 in part
    paused curtain (line 14, from 9.600 s to 11.400 s): even at 40%, nozzle a would be busy with ripple at 9.179 s
    dipped curtain (line 14, from 11.400 s to 12.000 s) to 41%: any higher, nozzle f would be busy with ripple at 10.970 s

The valve list's `peak_s` is the stretch's peak, and the strip has a bar for each stretch. A cue
with only one stretch plays and is reported as if it had no `split`.

A cue can have up to 10,000 pieces, which must all peak within 24 hours. A `split` has to be long
enough for the valves to change level, and if it isn't, the message gives the least that would do.

## Flushing the air out before the music

    flush height=30cm hold=2s

Every nozzle throws that height, wherever it's listed and even if no cue uses it. Their water leaves
at one moment and runs for `hold`, which has to be longer than every nozzle's `close`. They finish
shutting one second before the cues' first order to open, or at -1 s if that's earlier or no cue
plays. A show can have one `flush` line.

The valve list has `flush` as its cue, and the animation plays it in white. It changes no cue and
isn't counted as one, but it's in the report's `valves:` and `pump:` lines and the strip's pump load.

If the pump can't supply all the nozzles at that height, the flush is lowered to the highest percent
that it can, or dropped if even 1% is too much. It keeps its `hold`, and the report has a line like this:

    lowered flush (line 6, at -3.262 s) to 56%: any higher, it would overload the pump at -4.010 s, by itself

## Limits

- The picture takes about 10 KB for each opening of a valve, and a busy song's is jerky. In a
  browser with no GPU, a picture of 720 openings played at 60 frames a second, one of 2,880 at 27,
  and one of 6,400 at 10 or fewer. An hour of busy water is too much for a browser.
- The valve list can't be saved without the picture. An hour of 48,009 openings writes 314 MB, and
  takes about 680 MB of memory.
- Jets of one height that follow one another on a nozzle need a `hold` that's shorter than their gap
  by the valve's `open`. On every beat at tempo 120 with `open=100ms`, a hold of 400 ms plays in
  full, and one of 401 ms doesn't.
- One far-leaning nozzle can lower the flush for them all, since it needs more head to reach the same
  height. With `head=3m`, one at `tilt=80deg` lowers a flush of 30 cm to 30%.

## What's proved, and what's only tested

In short, the plan is proved. For every show, once its numbers have been read, the pump is never
overloaded, every jet that plays peaks on its beat, a cue gives way only as far as it has to and is
then reported, and every opening in the valve list has exactly one closing. Reading the show file,
the report's wording, the animation and saving through a failure are only tested. Nothing here has
been tried on a real fountain.

The rest of this page gives the exact terms. `stet prove` checks the proofs, and
`stet test --scripts` runs the tests.

### Proved

These are proved for every show, once its numbers have been read. Jets *fit* if the pump has the flow
and the head for them, and their valves are free. A valve is in use from the order to open until it
has finished closing. The cues *ahead* of a cue are the more important ones, and equal ones that are
written before it.

- **The pump.** At no moment do the open valves demand more than the pump's flow, and no jet needs
  more than its head, even in the flush. A jet's flow is its bore's area times its speed. It's never
  counted as less, and at most about 1 ml/min more.
- **The beat.** The first drop of every jet that plays, lowered or not, peaks within 0.61 ms of the
  time that was read for it. The jet runs for its `hold`, unless its cue plays in part. Its upward
  speed is within 1 mm/s of what its height, or its lowered height, needs.
- **Who gives way.** Each cue plays at the highest percent that fits beside the cues ahead of it, and
  is dropped only if nothing down to its floor fits.
- **Split cues.** That rule holds for each piece, which pauses where a cue would be dropped.
  Stretches follow one another with no gap, and neighbors differ in percent. Each peaks at its first
  piece's time, and has shut before the next one opens. It ends early only as far as that takes. A cue
  with one stretch plays as it would without `split`.
- **The flush.** The cues have the plan that they'd have without it. Unless it's dropped, it opens
  each nozzle once, for its `hold`. They all finish shutting one second before the cues' first order
  to open, or at -1 s if that's earlier or no cue plays. It's lowered or dropped only if no higher
  percent fits, and then the report has a line for it.
- **The report.** It has one line for each cue that was lowered or dropped, and for each dip and
  pause, with the cue's name and any percent that it was lowered to. The clash that's found for the
  line would really happen one percent higher, or at the floor if nothing plays. For a stretch, it
  would happen to the first piece. The cues that are blamed are just those ahead that are using that
  valve or the pump at that time. If none is, the cue would have that clash in a show of its own.
- **The valve list.** It has exactly one opening and one closing for each jet that plays, sorted by
  time, and no other rows. Every column of a row is that jet's own. No two nozzles share a name or a
  valve, and a valve has had its whole delay to shut before it's opened again.
- **Arcs that meet.** The height that's worked out for both is within half a millimeter of where
  their peaks cross. One is found whenever two nozzles have such a height from 1 cm to 100 m.
- **One plan.** The report, the valve list and the picture are all made from the same plan of the
  show that was read. Nothing else is saved, but for a notice that holds the picture's place while
  saving. A run that succeeds has printed the whole report, and with `--out` has saved both files.

The proofs stop at the physics that NOTES.md assumes. They don't say that a run can't crash, fail or
be slow.

The 0.61 ms leaves out the rounding that's done as the file is read. A cue's time and an `open` delay
go to the nearest millisecond, and each can move a real peak by another 0.5 ms. The tempo isn't
rounded.

### Checked on every run

Three things are checked each time that a file is read: that its numbers are in range, that a `hold`
outlasts its valve's `close`, and that a split cue's pieces cover its hold and are long enough to
change level.

### Only tested

These are tested, and not proved:

- Reading the show file: line endings, beats, units and their rounding, what a refusal says, a tilt's
  sine and cosine, the shapes of waves, that each jet gets its cue's time and height, that cues are
  listed as they're written, and that a meet can't be lowered.
- That rounding never builds up. Beats, steps, holds and splits are compared with exact arithmetic,
  at generated tempos and for up to a day.
- Which clash is given as the reason, if there are several. It's compared with a slow model's.
- Cutting a hold: how many pieces there are, that they're `split` apart, that the last doesn't run on
  past the hold, and which splits are refused.
- That a cue with one stretch has the very same reason and picture as without `split`.
- That the reason for a lowered or dropped flush is true, and that a second `flush` line is refused.
- That rounding never spares the pump, and doesn't make equal jets clash when one follows another.
- The report's wording and order, the line and times that it gives for a cue, and its totals. That
  includes whether a reason's words give the nozzle, the time and the cues that were found.
- That two arcs' real drops meet on the beat, at generated tilts, spacings and delays. Rounding
  leaves them apart by a few millimeters, and by more if they're fast or lean far.
- The animation. For generated shows with leaning nozzles and lowered jets, a test plays the saved
  SVG's paths and timings beside the water that the saved valve list would throw. It follows the
  first drop of each spray, and only keeps the others near it. Another reads back a strip's bars.
  No test runs a browser.
- That both files are saved under their names, each whole through a kill, a power cut or a full disk,
  and that neither those nor a second run leaves a picture beside another show's valve list.

Generated shows are run through the command. src/physics.tests checks their valve lists and each
reason with physics of its own, and src/animation.tests checks their pictures. src/split_model.tests
compares split cues with their pieces, each run as an ordinary cue, and src/flush.tests compares
shows with a flush and without it.

The scripts in test/ run the built command on large shows. long_show.py runs an hour of 6,000 crowded
cues, and audits the saved valve list against the report's verdicts. long_curtain.py does the same
for a curtain of 10,000 pieces, and long_flush.py for a flush of 2,000 nozzles. quick_plans.py times
long shows of wide, long, spread-out and split cues that give way. Each of those takes under 3
seconds, and fails at 20.
