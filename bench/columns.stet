// Prints the benchmarks' tables.

// How wide a row's name is, and each cell after it.
pub data Columns { name_width: Size, cell_width: Size }

pub fn Columns.print_row(self, name: Str, cells: [Text]) {
  Console.print(name.pad_end(@name_width) + cells.map(cell => cell.pad_start(@cell_width)).join(""))
}
