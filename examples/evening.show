# Seven upright jets between two leaning ones, on a pump that can't quite do it all.
tempo 100
pump flow=55l/min head=3.2m

nozzle west  x=-2.4m bore=5mm tilt=25deg  open=90ms close=120ms
nozzle a     x=-1.8m bore=4mm open=60ms close=80ms
nozzle b     x=-1.2m bore=4mm open=60ms close=80ms
nozzle c     x=-0.6m bore=4mm open=60ms close=80ms
nozzle crown x=0m    bore=7mm open=150ms close=200ms
nozzle d     x=0.6m  bore=4mm open=60ms close=80ms
nozzle e     x=1.2m  bore=4mm open=60ms close=80ms
nozzle f     x=1.8m  bore=4mm open=60ms close=80ms
nozzle east  x=2.4m  bore=5mm tilt=-25deg open=90ms close=120ms

wave rise   nozzles=a,b,c,crown,d,e,f beat=1 step=0.5beats height=0.8m..2.6m hold=1.5beats color=teal
wave return nozzles=f,e,d,crown,c,b,a beat=7 step=0.5beats height=0.8m..2.6m hold=1.5beats color=blue
meet kiss   nozzles=west,east beat=13,25 hold=3beats priority=2 color=pink
jet  tick   nozzles=a,c,e beat=15,17,19 height=1.3m hold=0.6beats color=green
jet  tock   nozzles=b,d,f beat=16,18,20 height=1.8m hold=0.6beats color=gold
wave bow    nozzles=a,f,b,e,c,d beat=21.5 step=0.25beats height=2.4m..1m hold=1beat color=violet
jet  finale nozzles=crown beat=25 height=3.2m hold=4beats priority=3 color=gold
jet  chorus nozzles=b,c,d,e beat=25 height=2m hold=3beats floor=25% priority=1 color=blue
jet  frills nozzles=a,f beat=26 height=1.5m
