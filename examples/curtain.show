# A three-minute curtain, which pauses while a wave borrows its nozzles, and dips for the crown.
# Without its split, it would be dropped.
tempo 100
pump flow=30l/min head=3.2m

nozzle a     x=-1.8m bore=4mm open=60ms close=80ms
nozzle b     x=-1.2m bore=4mm open=60ms close=80ms
nozzle c     x=-0.6m bore=4mm open=60ms close=80ms
nozzle crown x=0m    bore=6mm open=150ms close=200ms
nozzle d     x=0.6m  bore=4mm open=60ms close=80ms
nozzle e     x=1.2m  bore=4mm open=60ms close=80ms
nozzle f     x=1.8m  bore=4mm open=60ms close=80ms

jet  curtain nozzles=a,b,c,d,e,f beat=1 height=1.6m hold=300beats split=1beat floor=40% color=blue
wave ripple  nozzles=a,b,c,d,e,f beat=17,113,209 step=0.5beats height=1m..2.6m hold=1beat priority=1 color=teal
jet  crown   nozzles=crown beat=65,257 height=2.4m hold=16beats priority=2 color=gold
