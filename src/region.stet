// A rectangle of cells. The world's top left cell is at 0, 0.
pub data Region { x: Size, y: Size, width: Size, height: Size }

pub fn Region.cells(self) -> Size { @width * @height }

pub spec fn Region.has(self, x: Int, y: Int) -> Bool {
  @x <= x < @x + @width and @y <= y < @y + @height
}

pub spec fn Region.contains(self, part: Region) -> Bool {
  @x <= part.x
    and part.x + part.width <= @x + @width
    and @y <= part.y
    and part.y + part.height <= @y + @height
}

// Where one of the world's cells is among the region's, row by row.
pub spec fn Region.cell_at(self, x: Int, y: Int) -> Int { (y - @y) * @width + x - @x }

// A run of cells that fits in its row has no cell of any other row.
pub proof fn run_stays_in_row(area: Region, left: Int, top: Int, count: Int) {
  claim every y in area.y..area.y + area.height {
    every x in area.x..area.x + area.width {
      if area.x <= left and left + count <= area.x + area.width {
        (0 <= area.cell_at(x, y) - area.cell_at(left, top) < count)
          == (y == top and left <= x < left + count)
      }
    }
  }
}

pub const nowhere = Region { x: 0, y: 0, width: 0, height: 0 }
