<defs>
  <linearGradient id="sky" x2="0" y2="1">
    <stop stop-color="#050a1e"/><stop offset=".6" stop-color="#141f4a"/><stop offset="1" stop-color="#41376b"/>
  </linearGradient>
  <linearGradient id="pond" x2="0" y2="1">
    <stop stop-color="#1b3560"/><stop offset="1" stop-color="#081a30"/>
  </linearGradient>
  <filter id="glow" x="-1" y="-2" width="3" height="5"><feGaussianBlur stdDeviation="7"/></filter>
</defs>
<rect width="1200" height="500" fill="url(#sky)"/>
<path stroke="#fff" stroke-opacity=".35" stroke-width="1.5" stroke-linecap="round" d="
  M493 165h.1M221 212h.1M990 89h.1M194 44h.1M50 215h.1M1135 158h.1M130 123h.1
  M1075 284h.1M747 151h.1M363 64h.1M546 119h.1M62 143h.1M566 109h.1M347 168h.1
  M603 200h.1M187 320h.1M701 208h.1M1046 137h.1M374 136h.1M979 153h.1M192 290h.1
  M624 13h.1M607 303h.1M648 270h.1M409 221h.1M877 316h.1M600 230h.1M934 92h.1
  M487 166h.1M541 32h.1M176 33h.1M957 153h.1M1072 283h.1M975 185h.1M307 110h.1"/>
<path fill="#f3ecd0" d="M1090 50a30 30 0 1 0 26 46a27 27 0 0 1 -26 -46z"/>
<path fill="#121a38" d="M0 500V400q40 -60 95 -25q45 -45 95 10q70 -20 100 35q90 -35 160 5q80 -45 170 0
  q90 -30 160 -5q50 -55 120 -20q50 -60 115 -20q60 -50 110 -5q45 -25 75 5V500z"/>
<path fill="#08151f" d="M40 480q-14 -120 26 -230q40 110 26 230zM104 480q-10 -85 20 -165q30 80 20 165z
  M1100 480q-14 -110 26 -210q40 100 26 210z"/>
<path fill="#0a1c20" d="M0 620V465q50 -22 100 0t100 -2q50 -20 100 0q50 -16 100 2q50 -22 100 -2
  q50 -16 100 0q50 -20 100 2q50 -18 100 -2q50 -20 100 2q50 -16 100 -2q50 -20 100 0q50 -16 100 2V620z"/>
<ellipse cx="600" cy="552" rx="592" ry="62" fill="#2c3344"/>
<ellipse cx="600" cy="547" rx="590" ry="58" fill="#566078"/>
<ellipse cx="600" cy="547" rx="576" ry="51" fill="url(#pond)"/>
