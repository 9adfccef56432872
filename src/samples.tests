// Small plans for generated tests. Lengths are drawn in tenths of a pixel, so that a plan has few
// pixels at any scale, and its edges fall anywhere within them.
import ./helpers { AnyKind }
import ./pattern_model { PaperLine }
import ./plan { Plan }

// A warp as a plan spells it, in millimeters. Only a ring has a width.
data WarpLine {
  kind: AnyKind,
  x: Int,
  y: Int,
  radius: Int,
  width: Int = 0,
  strength: Int,
  is_kept: Bool = false,
}

fn WarpLine.text(self) -> Text {
  rest = match @kind {
    :swell | :pinch => "strength {@strength}"
    :ring => "width {@width} strength {@strength}"
    :twist => "degrees {@strength}"
  }

  ending = if @is_kept { " keep" } else { "" }
  "{@kind.name} at {@x} {@y} radius {@radius} {rest}{ending}"
}

type PixelSide = Int where 1 <= it <= 10
type WallWidth = Int where 10 <= it <= 400
type WallHeight = Int where 10 <= it <= 300
type Brush = Int where 30 <= it <= 70
type Spare = Int where 0 <= it <= 90
type Radius = Int where 10 <= it <= 250
type Strength = Int where -400 <= it <= 400
type Percent = Int where 0 <= it <= 100

// A percentage of the wall's width or height. A warp's center may be off the wall.
type Place = Int where -20 <= it <= 120

data SampleWarp {
  kind: AnyKind,
  x: Place,
  y: Place,
  radius: Radius,
  tube: Percent,
  strength: Strength,
  is_kept: Bool,
}

data SampleOpening { is_door: Bool, left: Percent, sill: Percent, width: Percent, height: Percent }

type SampleOpenings = List<SampleOpening> where it.size <= 3

pub data Sample {
  pixel: PixelSide,
  width: WallWidth,
  height: WallHeight,
  brush: Brush,
  spare: Spare,  // how much larger a cell is than the smallest that suits the brush
  openings: SampleOpenings,
  warps: [SampleWarp; 3],
}

pub fn Sample.plan(self) -> Plan { plan.parse(@text()) }

pub fn Sample.text(self) -> Text {
  brush = @mm(@brush)
  smallest_cell = (brush.ceil_div(@pixel) | 1) * @pixel
  var lines: List<Text> = [
    "wall {@mm(@width)} {@mm(@height)}",
    "pixel {@pixel}",
    "brush {brush}",
    "cell {smallest_cell + @mm(@spare)}",
  ]
  for opening in @openings { lines.push(@opening_line(opening)) }
  for warp in @warps { lines.push(@warp_line(warp).text()) }
  lines.join("\n")
}

fn Sample.mm(self, tenths: Int) -> Int { tenths * @pixel / 10 }

fn Sample.opening_line(self, opening: SampleOpening) -> Text {
  left = (@mm(@width) - 1) * opening.left / 100
  sill = if opening.is_door { 0 } else { (@mm(@height) - 1) * opening.sill / 100 }
  width = max((@mm(@width) - left) * opening.width / 100, 1)
  height = max((@mm(@height) - sill) * opening.height / 100, 1)
  start = if opening.is_door { "door left {left}" } else { "window left {left} sill {sill}" }
  "{start} width {width} height {height}"
}

fn Sample.warp_line(self, warp: SampleWarp) -> WarpLine {
  radius = @mm(warp.radius)
  WarpLine {
    kind: warp.kind,
    x: @mm(@width) * warp.x / 100,
    y: @mm(@height) * warp.y / 100,
    radius,
    width: max(2 * radius * warp.tube / 100, 1),
    strength: if warp.kind == :twist { warp.strength } else { warp.strength.abs() },
    is_kept: warp.is_kept,
  }
}

type SpiralCell = Int where 22 <= it <= 30
type SpiralBrush = Int where 30 <= it <= 36
type Turns = Int where 4 <= it <= 12

// A Sample's cells are too small to be drawn out thin. This has a strong twist on the side between
// two larger ones, which the wall's edges or a door may cut, and a swell or a pinch on top of it.
pub data Spiral {
  pixel: PixelSide,
  cell: SpiralCell,  // in whole pixels
  brush: SpiralBrush,
  quarter_turns: Turns,
  is_clockwise: Bool,
  cut_right: Percent,
  cut_top: Percent,
  door: Percent?,
  is_pinched: Bool,
  strength: Percent,
}

pub fn Spiral.plan(self) -> Plan { plan.parse(@text()) }

pub fn Spiral.text(self) -> Text {
  cell = @cell * @pixel
  height = cell - cell * @cut_top / 200
  degrees = @quarter_turns * if @is_clockwise { -90 } else { 90 }
  twist = WarpLine { kind: :twist, x: cell, y: cell / 2, radius: cell / 2, strength: degrees }
  kind: AnyKind = if @is_pinched { :pinch } else { :swell }
  var lines: List<Text> = [
    "wall {2 * cell - cell * @cut_right / 100} {height}",
    "pixel {@pixel}",
    "brush {@brush * @pixel / 10}",
    "cell {cell}",
    twist.text(),
    WarpLine { ..twist, kind, radius: cell, strength: @strength / 2 }.text(),
  ]
  if @door is some(left) {
    lines.push("door left {cell * left * 3 / 400} width {cell / 4} height {height * 2 / 3}")
  }

  lines.join("\n")
}

type Offset = Int where -4 <= it <= 4
type Bulk = Int where 8 <= it <= 14
type Force = Int where 30 <= it <= 130

data Rival { kind: AnyKind, x: Offset, y: Offset, radius: Bulk, strength: Force, is_kept: Bool }

// A Sample's warps seldom compete. These three overlap, and are about as strong as can be painted.
pub data Rivals { warps: [Rival; 3] }

pub fn Rivals.plan(self) -> Plan {
  lines = @warps.map(warp => {
    Rival { kind, x, y, radius, strength, is_kept } = warp
    WarpLine { kind, x: 10 + x, y: 8 + y, radius, width: 8, strength, is_kept }.text()
  })

  plan.parse("wall 20 16\npixel 1\nbrush 3\ncell 6\n{lines.join("\n")}")
}

type Side = left | right | bottom | top
type Shear = Int where 60 <= it <= 300
type Reach = Int where 4 <= it <= 16

// A Sample's warps are all near the wall. Here a twist draws cells out past the wall's edge, and a
// second warp is more than a cell beyond it.
pub data Overhang {
  side: Side,
  degrees: Shear,
  is_clockwise: Bool,
  is_kept: Bool,
  kind: AnyKind,
  along: Percent,
  radius: Reach,
  strength: Percent,
}

pub fn Overhang.plan(self) -> Plan {
  (along, away) = (@along * 12 / 100, 8 + @radius)
  (x, y) = match @side {
    :left => (-away, along)
    :right => (12 + away, along)
    :bottom => (along, -away)
    :top => (along, 12 + away)
  }

  degrees = if @is_clockwise { -@degrees } else { @degrees }
  twist = WarpLine { kind: :twist, x: 6, y: -12, radius: 40, strength: degrees, is_kept: @is_kept }
  beyond = WarpLine { kind: @kind, x, y, radius: @radius, width: 2, strength: @strength }
  plan.parse("""
    wall 12 12
    pixel 1
    brush 5
    cell 6
    {twist.text()}
    {beyond.text()}
    """)
}

type Corner = Int where 4 <= it <= 20
type Gap = Int where -1 <= it <= 1
type Bend = Int where -200 <= it <= 200

// A Sample's cells seldom have room for the brush twice. This has one large cell, which a twist may
// bend, and two windows across it. They overlap, meet at a corner, or leave a gap of one pixel.
pub data Split { x: Corner, y: Corner, gap: Gap, degrees: Bend }

pub fn Split.text(self) -> Text {
  """
    wall 26 26
    pixel 1
    brush 3
    cell 24
    window left 0 sill {@y - 2} width {@x} height 2
    window left {@x + @gap} sill {@y + min(@gap, 0)} width {26 - @x - @gap} height 2
    twist at 20 13 radius 16 degrees {@degrees}
    """
}

type Overlap = Int where 20 <= it <= 90
type Beyond = Int where 0 <= it <= 250

// The width and the height are what a sheet has beyond the least that suits its overlap.
pub data SamplePaper { overlap: Overlap, width: Beyond, height: Beyond }

pub fn SamplePaper.line(self, pixel: Int) -> PaperLine {
  least = @overlap / 10 * 20
  PaperLine {
    width: (least + @width) * pixel / 10,
    height: (least + @height) * pixel / 10,
    overlap: @overlap * pixel / 10,
  }
}
