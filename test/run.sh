#!/bin/sh
# Tries the built program, $PROGRAM, at real sizes. It runs in an empty folder.
set -eu

expect_line() {
  grep -qF -- "$1" printed || { echo "expected '$1', but got: $(cat printed)"; exit 1; }
}

"$PROGRAM" --help > printed
expect_line usage

"$PROGRAM" "$(dirname "$0")/../examples/hoop.mural" hoop > printed
cmp printed hoop/report.txt
expect_line 'of which edges cut 1, leaving 1 too small for the brush'
expect_line 'Weakened 2 of 5 warps'
expect_line 'twist from 400 degrees to 182 degrees'
expect_line 'ring from 120% to 74%'
expect_line 'openings     2.850 m2'
test "$(ls hoop/panel-*.svg | wc -l)" -eq 24

# README.md shows that plan, and its report.
sed 's/^    //' "$(dirname "$0")/../README.md" | tr '\n' '|' > readme
for shown in "$(dirname "$0")/../examples/hoop.mural" printed; do
  grep -qF -- "$(tr '\n' '|' < "$shown")" readme || { echo "README.md doesn't show $shown"; exit 1; }
done

{ cat "$(dirname "$0")/../examples/hoop.mural"; echo 'paper 900 1200 overlap 30'; } > plan
"$PROGRAM" plan papered > printed
expect_line 'Patterns: 18 of 27 sheets, on 17.604 m2 of paper'
test "$(ls papered | grep -c '^pattern-.*[0-9]\.svg$')" -eq 18
for file in hoop/*.svg; do cmp "$file" "papered/${file#hoop/}"; done

# README.md warns of what larger pixels or a finer brush cost a twist, and gives the remedy.
expect_twist() {
  printf 'wall 3000 2400\ntwist at 1500 1200 radius 900 degrees 360\n%b' "$1" > plan
  "$PROGRAM" plan twist > printed
  expect_line "twist from 360 degrees to $2 degrees"
}
expect_twist '' 225
expect_twist 'pixel 5' 106
expect_twist 'brush 6' 131
expect_twist 'brush 6\npixel 1' 171

printf 'wall 600 400\n' > plan
for folder in dotted/. "$PWD/dotted/."; do
  "$PROGRAM" plan "$folder" > printed
  cmp printed dotted/report.txt
done

printf 'wall 270 330\npanel 10 10\n' > plan
"$PROGRAM" plan mosaic > printed
expect_line 'Panels: 891, from A1 at the bottom left to AA33,'
test "$(ls mosaic | grep -c '^panel-')" -eq 891

# The side of a warehouse, in 90 million pixels.
cat > plan <<END
wall 30000 12000
cell 400
brush 50
pixel 2
panel 4000 4000
ring at 20000 6000 radius 4500 width 2400 strength 110
paper 297 420 overlap 10
END
"$PROGRAM" plan warehouse > printed
expect_line 'in 15000 x 6000 pixels'
expect_line 'ring from 110% to 96%'
expect_line 'Panels: 24,'
expect_line "Patterns: $(ls warehouse | grep -c '^pattern-.*[0-9]\.svg$') of 3150 sheets"

# Viewers that are built on libxml2 refuse an attribute of over ten million bytes.
printf 'wall 30000 12000\ncell 100\npanel 4000 4000\n' > plan
"$PROGRAM" plan fine > printed
longest=$(cat fine/design.svg fine/key.svg | tr '"' '\n' | wc -L)
test "$longest" -lt 10000000 || { echo "an attribute has $longest bytes"; exit 1; }

# The highest strengths and the largest radius scatter cells everywhere, and still have to settle.
cat > plan <<END
wall 400 200
cell 60
swell at -500000 150 radius 1000000 strength 10000
pinch at 0 0 radius 1000000 strength 10000
twist at 200 100 radius 150 degrees -10000
END
"$PROGRAM" plan extreme > printed
expect_line 'Weakened 3 of 3 warps'

# So they do if the twist is kept, though the others give way to it altogether first.
sed '/^twist/s/$/ keep/' plan > kept
"$PROGRAM" kept extreme > printed
expect_line 'swell from 10000% to 118%'
expect_line 'pinch from 10000% to 176%'
expect_line 'twist from -10000 degrees to -201 degrees'
