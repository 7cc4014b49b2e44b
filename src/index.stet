// Files ids by the cells of a coarse grid, so that a mark is compared with few others.
import ./mark { Position, half_pixels }
import ./scan { View }

type CellSize = Int where it > 0
type Cells = Map<(Int, Int), List<Size>>

pub type Index { pub readonly cell_size: CellSize, views: Map<View, Cells> = Map() }

pub spec fn Index.has(self, view: View, at: Position, id: Int) -> Bool {
  @views.get(view) is some(cells) and is_in_cell(id, @cell(at), cells)
}

spec fn is_in_cell(id: Int, cell: (Int, Int), cells: Cells) -> Bool {
  cells.get(cell) is some(ids) and ids.has(id)
}

// An index that finds all that's within this many pixels of a position, and some that isn't.
pub fn Index.new(pixels: Size) -> Index { Index { cell_size: half_pixels(pixels) + 1 } }

fn Index.cell(self, at: Position) -> (Int, Int) { (at.x / @cell_size, at.y / @cell_size) }

pub fn Index.add(edit self, view: View, at: Position, id: Size) {
  claim @cell_size == old @cell_size and @has(view, at, id)
  claim every v: View {
    every p: Position {
      every i: Size {
        if (old self).has(v, p, i) { @has(v, p, i) }
      }
    }
  }

  cell = @cell(at)
  @views.get_or_insert(view, Map()).get_or_insert(cell, []).push(id)
}

// The ids in the nine cells around a position.
pub fn Index.near(self, view: View, at: Position) -> List<Size> {
  claim every other: Position {
    every id: Size {
      if @has(view, other, id) and at.distance(other) < @cell_size { result.has(id) }
    }
  }

  cells = @cells_near(view, at)
  var ids = List<Size>()
  for done, cell in cells {
    invariant every earlier in cells[..done] {
      every id in earlier { ids.has(id) }
    }

    ids.extend(cell)
  }

  ids
}

// The same ids cell by cell, with each cell's in the order that they were added.
pub fn Index.cells_near(self, view: View, at: Position) -> List<[Size]> {
  from self
  claim every other: Position {
    every id: Size {
      if @has(view, other, id) and at.distance(other) < @cell_size {
        any ids in result { ids.has(id) }
      }
    }
  }

  cells = @views.get(view) else return []
  (column, row) = @cell(at)
  var near = List<[Size]>()
  for x in column - 1..column + 2 {
    for y in row - 1..row + 2 {
      invariant every cell: (Int, Int) {
        every id: Size {
          if is_in_cell(id, cell, cells)
              and column - 1 <= cell.0 <= x
              and row - 1 <= cell.1 < if cell.0 < x { row + 2 } else { y } {
            any ids in near { ids.has(id) }
          }
        }
      }

      if cells.get((x, y)) is some(ids) { near.push(ids) }
    }
  }

  prove every other: Position {
    if at.distance(other) < @cell_size {
      column - 1 <= @cell(other).0 <= column + 1 and row - 1 <= @cell(other).1 <= row + 1
    }
  }

  near
}
