# Reviews

## 2027-01-08, of 3dc250e
One bug, a small one, and five things for the owner to decide.

### What I tried
- About 5,300 random plans, against a checker of my own: the design's pixels, the areas, the scraps,
  the panels put back together, and the patterns' lines and dots. No mismatch, panic or hang.
- About 4,000 plans with and without `keep`, and 55,000 with a kept warp and an ordinary one at the
  wall's edge. The bug and the first question came from these.
- Odd text (CRLF, Unicode spaces, `keep` out of place), a piped plan, one cut short, links, a folder
  inside another, twelve runs at once, and a killed run. Nothing went wrong that NOTES.md doesn't give.
- Large plans, each done within 15 s: a wall a kilometer square at `pixel 100`, a 300 m wall, and a
  facade with 200 windows and 3,506 patterns. I looked at the hoop's keys, a panel and a pattern.

### Bug: at the wall's edge, a kept warp is weakened for a cell that an ordinary one narrows
    wall 600 1200
    cell 100
    brush 30
    twist at 450 0 radius 500 degrees 187 keep
    ring at 275 75 radius 600 width 300 strength 40

**Right answer:** the twist stays at 187 degrees, and the ring gives way. TICKET.md and rule 12 say
that where a kept warp and an ordinary one touch an offending cell, an ordinary one takes the blame.
Without the ring, or with it at 20%, no cell offends. So it's the ring that narrows the cell, in the
part that runs on past the wall's right edge.

**What it did:** it left the ring at 40%, and printed

    line 4: twist from 187 degrees to 175 degrees
      at 187 degrees it left a cell 26 mm wide, near 587 249

A second input is `wall 600 300`, `cell 100`, `twist at 400 0 radius 500 degrees 200 keep` and
`swell at 1005 125 radius 300 strength 60`. The twist drops to 187, and the swell loses nothing. By
my own measure, 915 of the offending cell's 1,358 pixels are in the swell, which takes it from 34 mm
wide to 18. With the swell at `995 125`, the twist is kept and the swell drops to 45%, as it should.

NOTES.md counts a touch only in "the part that's looked at". But it also says that a cell is followed
further for its width, and width is what these cells offend by. It's rare: none of the 5,300 random
plans weakened a kept warp that was sound without the ordinary ones.

### For the owner to decide
Each of these follows the rules as they're written, and could still hurt. The first two plans begin
with `wall 1400 1000`, `cell 100`, `brush 40` and `pixel 4`.

1. **Should `keep` ever leave a warp weaker than it would be without it?** Take
   `swell at 500 500 radius 350 strength 30` and `pinch at 500 500 radius 350 strength 100`. The
   pinch ends at 93%, but at 60% if it's kept. The swell ends at its full 30% both ways, and the
   report gives no hint that `keep` did the harm. In 17 of the 4,000 plans, `keep` cost the one kept
   warp over 15% of the strength that it had without it. Most had a swell over a pinch, or the reverse.
2. **Should a decoration vanish when the kept warp is a little too strong?** This is NOTES.md's open
   question. In the ticket's own plan, ask for a kept swell of 75% in place of 70%. The swell ends at
   70% either way, but the twist ends at 0 in place of -18 degrees. The report says of the twist "at
   -1 degrees it left a cell 36 mm wide", though the swell does that by itself.
3. **Should a wider brush allow a finer spiral?** With `wall 600 400` and
   `twist at 300 200 radius 95 degrees 1500`, the twist is eased to 530 degrees. Add `brush 60`, and
   "No warp was weakened", though the arms are a fraction of that brush. The limit on thin arms is
   then 36,000 mm2, in a cell of 40,000.
4. **Should a sliver be counted when the rest of its cell is paintable?** With `wall 600 400` and
   `door left 4 width 100 height 400`, a strip 4 mm wide runs up beside the door. The report counts no
   scrap, since those two cells have room for the brush on the door's other side.
5. **Should a run remove files from a folder that never held a mural?** My own report.txt, design.ppm,
   panel-V2.svg and panel-DOOR1.svg were replaced or removed without a word. README.md warns of it,
   but it's easy to do with `.` as the folder.

## 2027-01-08, of 3de79b8
A second look, where the review above didn't. One very small bug, and five more things for the owner
to decide, of which the first matters most. The code hasn't changed, so all of the above is still open.

### What I tried
- 1,200 random plans of up to 450 x 300 pixels, with a brush of up to 17, against a measure of my own.
  It checked the final design for all five flaws, the Cells line, that each change was needed, and a
  lone warp's reason. In the files it checked the panels' grid labels, both keys, and the patterns'
  sizes, dashed lines and crosses. No mismatch or panic.
- 400 of those through the program as it was before `keep`. Every file was the same, byte for byte.
- 1,500 plans with two warps side by side, against each warp alone. Question 6 came from these.
- Odd command lines, 30 ways to name the folder, odd names and a pipe among its files, a write that
  fails, and odd numbers and line endings in the plan.
- Warps of 100% centered right on a pixel, warps far smaller than a cell or far larger than the wall,
  and cells from 7 to 3,000 mm. The slowest was a twist of 3,000 degrees over all of the hoop's wall:
  47 s with a radius of 5 m, and 71 s with one of a kilometer.
- I looked at keys, narrow panels and a pattern with the widest overlap, in a browser.

### Bug: a folder whose name ends in `/.` is refused
    tmp/main examples/hoop.mural out/.

**Right answer:** the mural is saved in `out`, as it is for `out/` and `out/./`. It's the same folder,
and it can be written. README.md keeps exit code 3 for output that can't be.

**What it did:** it saved nothing, exited with 3, and printed

    mural: "(an invalid path, such as one with a name that's empty, . or .., or contains a slash)": the path or the operation is invalid

`"$PWD/."` fails too, as it would for a script that joins a folder to `.`. A plain `.` works, and a
mural that's already in the folder isn't harmed.

### For the owner to decide
These also follow the rules as they're written. They're numbered on from the review above.

6. **Should a warp lose strength for a flaw that it doesn't reach?** These two are 50 mm apart:

       wall 2000 1200
       twist at 550 500 radius 400 degrees 450
       swell at 1500 500 radius 500 strength 110

   Alone, they end at 232 degrees and 96%, and a plan that asks for both of those needs no easing.
   Together, the twist still ends at 232, but the swell drops to 68%, or to 59% if the twist is kept.
   The report says that the swell "ran two cells of one color together, near 927 593", which is
   inside the twist and outside the swell. NOTES.md allows it, since a warp "needn't be the cause",
   and gets back all of its strength or none. So it's the open question there, but it needs no `keep`
   and no overlap. Of my 1,228 pairs that were eased, 54 lost strength in vain, and 28 lost over 15%.
7. **Should each piece of a split cell get a dot?** Take `wall 1200 1200`, `cell 400`,
   `window left 500 sill 200 width 200 height 800`, `swell at 600 600 radius 500 strength 50` and
   `paper 1200 1200 overlap 20`. The window cuts the middle cell into two pieces, each 214 x 620 mm.
   Only the left one has a dot, so filling the dotted shapes leaves the right one in the wrong color.
8. **Should a run that can't write keep the old mural?** I saved the hoop, and ran it again under
   `ulimit -f 100`, in place of a full disk. It exited with 3, and the folder's 27 files were gone,
   with none in their place. README.md says that they're removed first. If the plan was edited between
   the runs, the design that's half painted can only be had again by undoing the edit.
9. **Should a comment end at a lone carriage return, or at U+2028?** Some editors show those as line
   breaks. Put one after `wall 600 400 // hall`, and then `door left 0 width 100 height 300`. The door
   is read as part of the comment, so it's painted over, and the run succeeds. LF and CRLF are fine.
10. **Should rounding add a row and a column of panels?** `wall 3000 3000` with `pixel 3` gives 16
    panels in place of 9, since the default panel becomes 999 mm. Seven of them are 3 mm across.
