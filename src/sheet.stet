// A worksheet: one column of cells, with the inputs at the top and the formulas below them.
import ./formula { Formula, mentions }

// A spreadsheet has 1,048,576 rows, and the headings take one.
pub const max_cells = 1_048_575

// `line` is the line of the script that the cell came from.
pub data Cell { label: Text, line: Int, formula: Formula }

pub type Sheet { pub readonly inputs: List<Text>, pub readonly cells: List<Cell> }
  // No input has two cells.
  claim every name in @inputs { @inputs.count_of(name) == 1 }

  // A formula mentions only cells above its own.
  claim every index, cell in @cells {
    every position: Size {
      if mentions(cell.formula, position) { position < @inputs.size + index }
    }
  }

pub fn Sheet.new(inputs: [Text]) -> Sheet {
  require inputs.all(name => inputs.count(other => other == name) == 1)

  claim result.inputs == inputs and result.cells.is_empty()

  Sheet { inputs, cells: [] }
}

pub fn Sheet.size(self) -> Size { @inputs.size + @cells.size }

pub fn Sheet.label(self, position: Size) -> Str {
  if position < @inputs.size { @inputs[position] } else { @cells[position - @inputs.size].label }
}

// Adds a cell at the bottom, and returns its position.
pub fn Sheet.add(edit self, take cell: Cell) -> Size {
  require cell.formula.reads_only_above(@size())

  claim @inputs == old @inputs
  claim identical(@cells, old @cells + [old cell]) and result == @inputs.size + (old @cells).size

  position = @size()
  @cells.push(cell)
  position
}

spec fn depends_on(sheet: Sheet, reader: Size, source: Size) -> Bool {
  index = reader - sheet.inputs.size
  0 <= index < sheet.cells.size and mentions(sheet.cells[index].formula, source)
}

// Follow references from any cell, as far as you like, and you never come back to it.
pub proof fn no_cell_depends_on_itself(sheet: Sheet, chain: [Size]) {
  require chain.size >= 2
  require every step in 1..chain.size { depends_on(sheet, chain[step - 1], chain[step]) }

  claim chain[chain.size - 1] != chain[0]

  chain_leads_up(sheet, chain, chain.size - 1)
}

proof fn chain_leads_up(sheet: Sheet, chain: [Size], end: Int) {
  require 1 <= end < chain.size
  require every step in 1..chain.size { depends_on(sheet, chain[step - 1], chain[step]) }

  claim chain[end] < chain[0]

  if end > 1 { chain_leads_up(sheet, chain, end - 1) }
}
