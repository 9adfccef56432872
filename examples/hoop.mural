// A giant hoop rolls behind the wall, from the door toward the window.
wall 7200 3200
cell 160
panel 1200 800
colors #14213d #f4ecd8

door left 400 width 900 height 2100
window left 6000 sill 1000 width 800 height 1200

// The wall is drawn in where the hoop has just been, and its hub spins.
pinch at 1900 700 radius 900 strength 50
twist at 3900 1600 radius 900 degrees -100
swell at 3900 1600 radius 420 strength 70

ring at 3900 1600 radius 1220 width 720 strength 80
