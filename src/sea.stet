// The patch of sea, seen from the side: a grid of cells in three layers.

pub const width = 18
pub const height = 9
pub const cell_count = width * height
const rows_per_layer = 3
pub const dawn = 40  // The number of turns in a night.

pub type Turn = Int where 0 <= it <= dawn
pub type Column = Int where 0 <= it < width
pub type Row = Int where 0 <= it < height  // Row 0 is the shallowest.
pub data Cell { column: Column, row: Row }

// `nourishment` is the energy in one mouthful of plankton, and `blooms` is how many grow each
// night.
pub table Layer | nourishment: Int | blooms: Int {
  twilight      | 3                | 7
  midnight      | 2                | 7
  abyss         | 1                | 4
}

pub table Bearing | phrase: Str {
  above           | "above you"
  above_right     | "above you, to the right"
  right           | "to your right"
  below_right     | "below you, to the right"
  below           | "below you"
  below_left      | "below you, to the left"
  left            | "to your left"
  above_left      | "above you, to the left"
}

// Every cell, in the order of `Cell.index`.
pub const cells: List<Cell> =
  List.filled_by(cell_count, index => Cell { column: index % width, row: index / width })

pub fn cell_at(column: Int, row: Int) -> Cell? {
  Cell { column: try Column.of(column), row: try Row.of(row) }
}

pub fn Cell.index(self) -> Int { @row * width + @column }

pub proof fn cells_has(cell: Cell) {
  claim cells.size == cell_count and cells[cell.index()] == cell

  prove every i in 0..cell_count { cells[i].column == i % width and cells[i].row == i / width }
}

pub fn Cell.layer(self) -> Layer {
  if @row < rows_per_layer {
    :twilight
  } else if @row < 2 * rows_per_layer {
    :midnight
  } else {
    :abyss
  }
}

pub fn Layer.cells(self) -> List<Cell> { cells.filter(cell => cell.layer() == self) }

// Counts the steps up, down, left and right that lead to the other cell.
pub fn Cell.distance(self, other: Cell) -> Int {
  claim (result == 0) == (self == other)

  (@column - other.column).abs() + (@row - other.row).abs()
}

// The distance as a wake travels it. Each boundary between layers muffles it by one more cell.
pub fn Cell.muffled_distance(self, other: Cell) -> Int {
  claim result >= @distance(other)

  @distance(other) + (Int(@layer()) - Int(other.layer())).abs()
}

// The cells that are at most `radius` steps away, including this one.
pub fn Cell.within(self, radius: Int) -> List<Cell> {
  claim every cell: Cell { result.has(cell) == (@distance(cell) <= radius) } by { cells_has(cell) }

  cells.filter(cell => @distance(cell) <= radius)
}

pub fn Cell.bearing(self, other: Cell) -> Bearing {
  // A bearing never points the wrong way.
  claim if result is :above_left | :above | :above_right { other.row < @row or other == self }
  claim if result is :below_left | :below | :below_right { other.row > @row }
  claim if result is :above_left | :left | :below_left { other.column < @column or other == self }
  claim if result is :above_right | :right | :below_right { other.column > @column }

  across = other.column - @column
  down = other.row - @row
  if across.abs() > 2 * down.abs() {
    return if across > 0 { :right } else { :left }
  }

  if down.abs() > 2 * across.abs() {
    return if down > 0 { :below } else { :above }
  }

  if down > 0 {
    return if across > 0 { :below_right } else { :below_left }
  }

  if across > 0 { :above_right } else { :above_left }
}

pub fn column_name(column: Column) -> Text { "{Char(u8(Int('a') + column))}" }

// A name such as "c4", for the third column and the fourth row.
pub fn Cell.name(self) -> Text { "{column_name(@column)}{@row + 1}" }

pub fn parse_cell(name: Str) -> Cell? {
  [letter, digit] = name.bytes else return none
  cell_at(Int(letter) - Int('a'), Int(digit) - Int('1'))
}
