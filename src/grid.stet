// A scan's pixels, and rectangles of them.

// Gray values row by row, from 0 for black up to `white`.
pub data Grid { width: Size, height: Size, white: u16, values: List<u16> }
  where width > 0, height > 0, white > 0, values.size == width * height
