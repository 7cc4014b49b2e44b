// A scan's pixels, and rectangles of them.

// Gray values row by row, from 0 for black up to `white`.
pub data Grid { width: Size, height: Size, white: u16, values: List<u16> }
  where width > 0, height > 0, white > 0, values.size == width * height

// `left` and `top` are inside the area, and `right` and `bottom` are just past it.
pub data Area { left: Size, top: Size, right: Size, bottom: Size } where left < right, top < bottom

pub fn Grid.holds(self, area: Area) -> Bool { area.right <= @width and area.bottom <= @height }

pub fn Grid.whole(self) -> Area { Area { left: 0, top: 0, right: @width, bottom: @height } }

// A value on the scale of 0 to 255, which all thresholds use, whatever the scan's depth.
pub fn Grid.level(self, value: u16) -> u8 { u8((Int(value) * 255 + @white / 2) / @white) }

pub fn Grid.level_at(self, x: Size, y: Size) -> u8 { @level(@values[y * @width + x]) }

pub fn Area.width(self) -> Size { @right - @left }

pub fn Area.height(self) -> Size { @bottom - @top }

pub fn Area.pixels(self) -> Size { @width() * @height() }

pub fn Area.shifted(self, x: Size, y: Size) -> Area {
  Area { left: @left + x, top: @top + y, right: @right + x, bottom: @bottom + y }
}

// The smallest area that holds this one and a pixel.
pub fn Area.including(self, x: Size, y: Size) -> Area {
  Area {
    left: min(@left, x),
    top: min(@top, y),
    right: max(@right, x + 1),
    bottom: max(@bottom, y + 1),
  }
}

pub fn pixel(x: Size, y: Size) -> Area { Area { left: x, top: y, right: x + 1, bottom: y + 1 } }

pub fn Area.transposed(self) -> Area {
  Area { left: @top, top: @left, right: @bottom, bottom: @right }
}
