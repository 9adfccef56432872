# Reviews

## 2027-01-08, of 3dc250e
One bug, a small one, and five things for the owner to decide.

### What I tried
- About 5,300 random plans, against a checker of my own: the design's pixels, the areas, the scraps,
  the panels put back together, and the patterns' lines and dots. No mismatch, panic or hang.
- About 4,000 plans with and without `keep`, and 55,000 with a kept warp and an ordinary one at the
  wall's edge. The bug and the first question came from these.
- Odd text (CRLF, Unicode spaces, `keep` out of place), a piped plan, one cut short, links, a folder
  inside another, twelve runs at once, and a killed run. Nothing went wrong that NOTES.md doesn't give.
- Large plans, each done within 15 s: a wall a kilometer square at `pixel 100`, a 300 m wall, and a
  facade with 200 windows and 3,506 patterns. I looked at the hoop's keys, a panel and a pattern.

### Bug: at the wall's edge, a kept warp is weakened for a cell that an ordinary one narrows
    wall 600 1200
    cell 100
    brush 30
    twist at 450 0 radius 500 degrees 187 keep
    ring at 275 75 radius 600 width 300 strength 40

**Right answer:** the twist stays at 187 degrees, and the ring gives way. TICKET.md and rule 12 say
that where a kept warp and an ordinary one touch an offending cell, an ordinary one takes the blame.
Without the ring, or with it at 20%, no cell offends. So it's the ring that narrows the cell, in the
part that runs on past the wall's right edge.

**What it did:** it left the ring at 40%, and printed

    line 4: twist from 187 degrees to 175 degrees
      at 187 degrees it left a cell 26 mm wide, near 587 249

A second input is `wall 600 300`, `cell 100`, `twist at 400 0 radius 500 degrees 200 keep` and
`swell at 1005 125 radius 300 strength 60`. The twist drops to 187, and the swell loses nothing. By
my own measure, 915 of the offending cell's 1,358 pixels are in the swell, which takes it from 34 mm
wide to 18. With the swell at `995 125`, the twist is kept and the swell drops to 45%, as it should.

NOTES.md counts a touch only in "the part that's looked at". But it also says that a cell is followed
further for its width, and width is what these cells offend by. It's rare: none of the 5,300 random
plans weakened a kept warp that was sound without the ordinary ones.

### For the owner to decide
Each of these follows the rules as they're written, and could still hurt. The first two plans begin
with `wall 1400 1000`, `cell 100`, `brush 40` and `pixel 4`.

1. **Should `keep` ever leave a warp weaker than it would be without it?** Take
   `swell at 500 500 radius 350 strength 30` and `pinch at 500 500 radius 350 strength 100`. The
   pinch ends at 93%, but at 60% if it's kept. The swell ends at its full 30% both ways, and the
   report gives no hint that `keep` did the harm. In 17 of the 4,000 plans, `keep` cost the one kept
   warp over 15% of the strength that it had without it. Most had a swell over a pinch, or the reverse.
2. **Should a decoration vanish when the kept warp is a little too strong?** This is NOTES.md's open
   question. In the ticket's own plan, ask for a kept swell of 75% in place of 70%. The swell ends at
   70% either way, but the twist ends at 0 in place of -18 degrees. The report says of the twist "at
   -1 degrees it left a cell 36 mm wide", though the swell does that by itself.
3. **Should a wider brush allow a finer spiral?** With `wall 600 400` and
   `twist at 300 200 radius 95 degrees 1500`, the twist is eased to 530 degrees. Add `brush 60`, and
   "No warp was weakened", though the arms are a fraction of that brush. The limit on thin arms is
   then 36,000 mm2, in a cell of 40,000.
4. **Should a sliver be counted when the rest of its cell is paintable?** With `wall 600 400` and
   `door left 4 width 100 height 400`, a strip 4 mm wide runs up beside the door. The report counts no
   scrap, since those two cells have room for the brush on the door's other side.
5. **Should a run remove files from a folder that never held a mural?** My own report.txt, design.ppm,
   panel-V2.svg and panel-DOOR1.svg were replaced or removed without a word. README.md warns of it,
   but it's easy to do with `.` as the folder.
