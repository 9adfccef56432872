// The pixels from `left` up to `right`, and from `bottom` up to `top`.
pub data Rect { left: Size, right: Size, bottom: Size, top: Size }
  where left <= right and bottom <= top
