// A worksheet: one column of cells, with the inputs at the top and the formulas below them.
import ./formula { Formula, mentions, mentions_only }

// A spreadsheet has 1,048,576 rows, and the headings take one.
pub const max_cells = 1_048_575

// `line` is the line of the script that the cell came from.
pub data Cell { label: Text, line: Int, formula: Formula }

pub type Sheet {
  pub readonly inputs: List<Text>,
  pub readonly cells: List<Cell>,
  pub readonly defaults: Map<Size, Formula> = Map(),  // for an input that a pond may leave blank
  pub readonly constant_count: Size = 0,              // how many of the cells a default may read
}
  // No input has two cells.
  claim every name in @inputs { @inputs.count_of(name) == 1 }

  // Below the inputs, a formula mentions only cells above its own.
  claim every index, cell in @cells { mentions_only(cell.formula, 0, @inputs.size + index) }

  // A default mentions only the constants, and they mention no input.
  claim @constant_count <= @cells.size
  claim every _, formula in @defaults {
    mentions_only(formula, @inputs.size, @inputs.size + @constant_count)
  }

  claim every index in 0..@constant_count {
    mentions_only(@cells[index].formula, @inputs.size, @inputs.size + @constant_count)
  }

pub fn Sheet.new(inputs: [Text]) -> Sheet {
  require inputs.all(name => inputs.count(other => other == name) == 1)

  claim result.inputs == inputs and result.cells.is_empty()

  Sheet { inputs, cells: [] }
}

pub fn Sheet.size(self) -> Size { @inputs.size + @cells.size }

pub fn Sheet.label(self, position: Size) -> Str {
  if position < @inputs.size { @inputs[position] } else { @cells[position - @inputs.size].label }
}

pub fn Sheet.default_at(self, position: Size) -> read Formula {
  @defaults.get(position) else panic("an input that's left blank has a default")
}

// Adds a cell at the bottom, and returns its position.
pub fn Sheet.add(edit self, take cell: Cell) -> Size {
  require cell.formula.reads_only_above(@size())

  claim @inputs == old @inputs
  claim identical(@cells, old @cells + [old cell]) and result == @inputs.size + (old @cells).size

  position = @size()
  @cells.push(cell)
  position
}

// The cells so far are the constants, which the defaults may read.
pub fn Sheet.set_defaults(edit self, take defaults: Map<Size, Formula>) {
  require @cells.all(cell => cell.formula.reads_only(@inputs.size, @size()))
  require defaults.all((_, formula) => formula.reads_only(@inputs.size, @size()))

  claim @inputs == old @inputs

  @defaults = defaults
  @constant_count = @cells.size
}

// An input counts as reading its default's cells, whether or not a pond has typed over it.
spec fn depends_on(sheet: Sheet, reader: Size, source: Size) -> Bool {
  if reader < sheet.inputs.size {
    return sheet.defaults.get(reader) is some(formula) and mentions(formula, source)
  }

  index = reader - sheet.inputs.size
  index < sheet.cells.size and mentions(sheet.cells[index].formula, source)
}

// Follow references from any cell, as far as you like, and you never come back to it.
pub proof fn no_cell_depends_on_itself(sheet: Sheet, chain: [Size]) {
  require chain.size >= 2
  require every step in 1..chain.size { depends_on(sheet, chain[step - 1], chain[step]) }

  claim chain[chain.size - 1] != chain[0]

  chain_leads_back(sheet, chain, chain.size - 1)
}

// The constants are worked out first, then the inputs, and then the rest.
spec fn turn(sheet: Sheet, position: Size) -> Int {
  index = position - sheet.inputs.size
  if index < 0 { return sheet.constant_count + position }
  if index < sheet.constant_count { index } else { position }
}

proof fn chain_leads_back(sheet: Sheet, chain: [Size], end: Int) {
  require 1 <= end < chain.size
  require every step in 1..chain.size { depends_on(sheet, chain[step - 1], chain[step]) }

  claim turn(sheet, chain[end]) < turn(sheet, chain[0])

  if end > 1 { chain_leads_back(sheet, chain, end - 1) }
}
