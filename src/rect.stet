// The pixels from `left` up to `right`, and from `bottom` up to `top`.
pub data Rect { left: Size, right: Size, bottom: Size, top: Size }
  where left <= right and bottom <= top

pub fn Rect.width(self) -> Size { @right - @left }
pub fn Rect.height(self) -> Size { @top - @bottom }

pub spec fn Rect.has(self, x: Int, y: Int) -> Bool { @left <= x < @right and @bottom <= y < @top }
