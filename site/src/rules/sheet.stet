// A folded sheet, and what has been done to it.
import ./fold { Creases, layers_count_the_stack }
import ./grid { Cell, Grid, Length, Line }

// A kept cell is one that's known to stay whole. A blank one is whole too, so far.
pub type Mark = blank | kept | cut

// The marks are on the folded packet, and each cell of the open sheet shows the mark of the place
// where it lands. So there's no way to cut one layer and miss another.
pub type Sheet { pub readonly creases: Creases, packet: Grid<Mark> }

pub fn Sheet.new(creases: Creases) -> Sheet { Sheet { creases, packet: Grid.filled(Mark.blank) } }

pub fn Sheet.at(self, cell: Cell) -> Mark { @packet.at(@creases.landing(cell)) }

// Marks this cell and all that are stacked with it.
pub fn Sheet.mark(edit self, cell: Cell, mark: Mark) {
  claim @creases == old @creases
  claim every other: Cell {
    @at(other) == if @creases.are_stacked(cell, other) { mark } else { (old self).at(other) }
  }

  @packet.set(@creases.landing(cell), mark)
}

pub fn Sheet.marked(self, cell: Cell, mark: Mark) -> Sheet {
  var sheet = copy self
  sheet.mark(cell, mark)
  sheet
}

pub fn Sheet.is_cut(self, cell: Cell) -> Bool { @at(cell) is :cut }

pub fn Sheet.is_paper(self, cell: Cell) -> Bool { @creases.has(cell) and not @is_cut(cell) }

pub fn Sheet.holes(self) -> List<Cell> { @creases.cells().filter(cell => @is_cut(cell)) }

pub fn Sheet.blanks(self) -> List<Cell> { @creases.cells().filter(cell => @at(cell) is :blank) }

pub fn Sheet.length_of(self, line: Line) -> Length { @creases.of(line.axis.other()).length }

// How many cells of a row or a column of the open sheet have this mark.
pub fn Sheet.count(self, line: Line, mark: Mark) -> Int {
  claim result == range_list(0, @length_of(line)).count(along => @at(line.cell(along)) == mark)

  var found = 0
  for along in 0..@length_of(line) {
    if @at(line.cell(along)) == mark { found += 1 }
  }

  found
}

// Cells that lay on top of one another are all cut or all whole, on any sheet.
pub proof fn stacked_cells_match(sheet: Sheet, one: Cell, other: Cell) {
  claim if sheet.creases.are_stacked(one, other) { sheet.is_cut(one) == sheet.is_cut(other) }
}

// A snip makes as many new holes as the paper has layers there, which is one, two or four.
pub proof fn a_snip_makes_one_two_or_four_holes(sheet: Sheet, cell: Cell) {
  require sheet.is_paper(cell)

  spec made = sheet.marked(cell, :cut).holes().size - sheet.holes().size
  claim made == sheet.creases.layers(cell)
  claim made == 1 or made == 2 or made == 4

  layers_count_the_stack(sheet.creases, cell)
  snip_within(sheet, cell, sheet.creases.cells())
}

proof fn snip_within(sheet: Sheet, cell: Cell, cells: [Cell]) {
  require sheet.is_paper(cell)

  spec snipped = sheet.marked(cell, :cut)
  claim cells.count(each => snipped.is_cut(each))
    == cells.count(each => sheet.is_cut(each))
      + cells.count(each => sheet.creases.are_stacked(cell, each))
}
