// A scan's pixels, and rectangles of them.

// Gray values row by row, from 0 for black up to `white`.
pub data Grid { width: Size, height: Size, white: u16, values: List<u16> }
  where width > 0, height > 0, white > 0, values.size == width * height

// `left` and `top` are inside the area, and `right` and `bottom` are just past it.
pub data Area { left: Size, top: Size, right: Size, bottom: Size } where left < right, top < bottom

pub fn Grid.holds(self, area: Area) -> Bool { area.right <= @width and area.bottom <= @height }

pub fn Area.width(self) -> Size { @right - @left }

pub fn Area.height(self) -> Size { @bottom - @top }

pub fn Area.pixels(self) -> Size { @width() * @height() }
