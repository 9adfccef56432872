// A giant hoop rolls behind the wall, from the door toward the window.
wall 7200 3200
cell 100
brush 30
colors #14213d #f4ecd8
panel 1200 800

door left 300 width 900 height 2100
window left 6100 sill 1000 width 800 height 1200

// It leaves a dent and an eddy behind it.
pinch at 1850 2350 radius 750 strength 60
twist at 1950 750 radius 700 degrees 400

// It drags the wall around with it, and has a knob for a hub.
twist at 4200 1550 radius 1000 degrees -45
swell at 4200 1550 radius 380 strength 65
ring at 4200 1550 radius 1200 width 700 strength 120
