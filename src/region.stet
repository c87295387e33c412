// A rectangle of cells. The world's top left cell is at 0, 0.
pub data Region { x: Size, y: Size, width: Size, height: Size }

pub fn Region.cells(self) -> Size { @width * @height }

pub const nowhere = Region { x: 0, y: 0, width: 0, height: 0 }
