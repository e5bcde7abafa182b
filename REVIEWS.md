# Reviews

The three bugs below, and the gap about a lone CR, have since been fixed.

## 2027-01-07, at 91763d7

I compared 8,554 generated shows (jets, waves, meets, splits and flushes, with tied priorities and
odd tempos) with a separate model in exact fractions. Every valve row, verdict and peak load agreed.
I also tried the ends of the ranges, odd text, the same cue twice, a curtain of 10,000 pieces, a
flush of 2,000 nozzles, links, pipes and folders in place of the files, a full standard output, and
20 runs saving in one folder. Four frames looked right in Chromium, one from the second time round.

### Bugs, worst first

**1. One jet that runs through an hour's show makes planning take five minutes.**

    { echo 'tempo 100'
      echo 'pump flow=34l/min head=3m'
      for n in a b c d e f g h mid; do echo "nozzle $n x=0m bore=4mm open=60ms close=80ms"; done
      echo "wave ripple nozzles=a,b,c,d,e,f,g,h beat=$(seq -s, 6000) step=0.125beats height=1m hold=0.5beats"
      echo 'jet finale nozzles=a,b,c,d,e,f,g,h beat=6003 height=1.3m hold=2beats'
      echo 'jet center nozzles=mid beat=1 height=2m hold=6004beats'
    } > hour.show
    tmp/main hour.show

- Right: a few seconds. NOTES.md says that a show may last an hour, and that 6,000 crowded cues take
  about 2 s. This has 6,002, and a center jet that stays on throughout is an ordinary thing to want.
- Seen: 302 s with nothing printed, and then the report, with `center` lowered to 56%. It takes 1.3 s
  without the last line, 2.3 s with `split=1beat` on that line, and 7.9 s with `flow=40l/min`, where
  `center` plays in full. A similar show, whose long jet went down to 19%, took 16 s for a quarter of
  an hour, 68 s for half an hour and 416 s for an hour.

**2. With a tempo that has over three decimals, jets drift off the beat, with no warning.** It's small.

    tempo 133.333333
    pump flow=40l/min head=3m
    nozzle a x=0m bore=4mm
    jet j nozzles=a beat=1,801,8001 height=1m

- Right: a beat is 450 ms, so the peaks are at 0.000, 360.000 and 3600.000 s. Or else the tempo is
  refused. NOTES.md says that every jet peaks on its beat, with times rounded to the nearest
  millisecond, and README.md allowed reading to move a beat by half of one. Neither rounds a tempo.
- Seen: it exits with 0, and `peak_s` is 0.000, 360.001 and 3600.009. The last jet opens at 3599.558,
  and not at 3599.549.

### Known gaps, for the owner to decide

NOTES.md or README.md names each of these. I tried them, and each could hurt a user.

- **Jets on neighboring beats give way, though their water never overlaps.** At `tempo 120`, on a
  nozzle with `open=100ms`, `jet j nozzles=a beat=1,2,3,4 height=1m hold=1beat` has its second jet
  lowered to 60% and its third dropped. It's reported, but not that a shorter `hold` would mend it.
- **One steep nozzle weakens every nozzle's flush.** With `head=3m` and one nozzle at `tilt=80deg`,
  `flush height=30cm hold=2s` is lowered to 30% for the upright ones too, and runs no longer. It's
  reported, but may leave air in the pipes. This bears on the open question in NOTES.md.
- **A comment that ends in a lone CR hides the next line.** The cue on it is lost with no warning.
- **A long show's valve list can't be saved without its picture.** A curtain of 10,000 pieces on
  eight nozzles, dipping every third beat, wrote a 738 MB show.svg and took 1.5 GB of memory.

## 2027-01-07, a second look, at 6bb418c

The code hasn't changed since the review above, so its two bugs stand. I looked where it didn't:

- **Wide cues that all give way**, and one wave of 6,000 jets. The first found the bug below.
- **Shows with no flush.** 3,000 generated ones with extreme numbers gave the same report, error and
  files as the program did before the flush, at 5eef5e0. Every picture was well-formed XML.
- **The picture, playing in real time** in Chromium, for songs of up to 6,400 openings. It didn't
  stall when it began again, and two frames of a paused meet agreed with the valve list.
- **Arcs that meet.** In 1,099 generated meets under a 10 m head, the valve list's first drops were
  at most 15 mm apart on the beat, and that was across a 12 m gap.
- **Slips and files.** I tried about 30 odd lines, a show cut short at every byte, one doubled, one
  that isn't UTF-8, the report piped back in, odd folder names, kills while saving and a limit on a
  file's size. None crashed, and no picture was left beside another show's valve list.

### Bug

**An hour of wide cues on a pump that's too small takes six minutes to plan.** Unlike bug 1 above, it
has no long jet, and no cue overlaps another.

    { echo 'tempo 100'
      echo 'pump flow=56l/min head=3m'
      for n in $(seq 16); do echo "nozzle n$n x=${n}m bore=4mm open=60ms close=80ms"; done
      echo "jet pulse nozzles=$(seq -s, -f n%g 16) beat=$(seq -s, 6000) height=2m hold=0.5beats"
    } > pulse.show
    tmp/main pulse.show

- Right: a few seconds. NOTES.md says that a show may last an hour, and that 6,000 crowded cues take
  about 2 s. This has 6,000, and lowering cues to suit the pump is what the program is for.
- Seen: 377 s with nothing printed, and then the report, with every cue lowered to 54%. It takes 9 s
  with `flow=80l/min`, where they all play in full. Its first 400 beats take 0.7 s, and its first
  1,500 take 11 s. With eight nozzles and `flow=28l/min`, the hour took 67 s on a busy machine.

### Known gap, for the owner to decide

- **A busy song's picture is jerky.** README.md says that a song plays well, and an hour doesn't. The
  first 400 beats of the show above last four minutes, and make a 41 MB picture that played at 10
  frames a second. A song of 2,880 openings played at 27, and one of 720 at 60. This Chromium had no
  GPU, so I don't count it as a bug.
