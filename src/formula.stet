// Spreadsheet formulas, and how they're written.

pub type Value = number(F64) | truth(Bool) | text(Text)

pub table Operator | symbol: Str | precedence: Int {
  equal            | "="         | 1
  not_equal        | "<>"        | 1
  less             | "<"         | 1
  at_most          | "<="        | 1
  greater          | ">"         | 1
  at_least         | ">="        | 1
  add              | "+"         | 2
  subtract         | "-"         | 2
  multiply         | "*"         | 3
  divide           | "/"         | 3
}

// Powers use POWER and not ^, because a spreadsheet reads -2^2 as 4 and 2^3^2 as 64.
pub table Function | spelling: Str {
  branch           | "IF"
  all_of           | "AND"
  any_of           | "OR"
  opposite         | "NOT"
  exact            | "EXACT"
  is_number        | "ISNUMBER"
  int              | "INT"
  trunc            | "TRUNC"
  mod              | "MOD"
  round            | "ROUND"
  abs              | "ABS"
  min              | "MIN"
  max              | "MAX"
  power            | "POWER"
  sqrt             | "SQRT"
  exp              | "EXP"
  ln               | "LN"
  log10            | "LOG10"
  sum              | "SUM"
  index            | "INDEX"
  not_available    | "NA"
}

pub type Formula =
  | constant(Value)
  | cell(Size)                      // The cell's position in the sheet, from 0.
  | range(first: Size, last: Size)  // Both are included.
  | negate(Formula)
  | infix(Operator, Formula, Formula)
  | call(Function, List<Formula>)

pub fn number(value: F64) -> Formula { :constant(:number(value)) }

pub fn truth(value: Bool) -> Formula { :constant(:truth(value)) }

pub fn branch(take test: Formula, take if_true: Formula, take if_false: Formula) -> Formula {
  :call(:branch, [test, if_true, if_false])
}

pub fn not_available() -> Formula { :call(:not_available, []) }

// The headings are in row 1.
pub fn row_of(position: Size) -> Int { position + 2 }

// The labels are in column A.
pub fn address(position: Size) -> Text { "B{row_of(position)}" }

pub fn Value.written(self) -> Text {
  match self {
    :number(value) => if value == 0.0 { "0" } else { "{value}".upper_ascii() }
    :truth(value) => if value { "TRUE" } else { "FALSE" }
    :text(value) => "\"" + value.replace("\"", "\"\"") + "\""
  }
}

// Returns the formula as it's typed into a cell.
pub fn Formula.written(self) -> Text { "={@unparenthesized()}" }

fn Formula.unparenthesized(self) -> Text {
  match self {
    :constant(value) => value.written()
    :cell(position) => address(position)
    :range(first, last) => "{address(first)}:{address(last)}"
    :negate(operand) => "-{operand.as_operand(atom_precedence)}"
    :infix(operator, left, right) => {
      // Even a+(b+c) keeps its parentheses, since regrouping can change how a sum is rounded.
      var right_text = right.as_operand(operator.precedence + 1)
      if operator is :add | :subtract and right_text.starts_with("-") {
        right_text = "({right_text})"
      }

      "{left.as_operand(operator.precedence)}{operator.symbol}{right_text}"
    }
    :call(function, arguments) => {
      "{function.spelling}({arguments.map(argument => argument.unparenthesized()).join(",")})"
    }
  }
}

const sign_precedence = 4
const atom_precedence = 5

fn Formula.as_operand(self, least_precedence: Int) -> Text {
  precedence = match self {
    :infix(operator, _, _) => operator.precedence
    :negate(_) => sign_precedence
    :constant(:number(value)) if value < 0.0 => sign_precedence
    :constant(_) | :cell(_) | :range(_, _) | :call(_, _) => atom_precedence
  }

  if precedence < least_precedence { "({@unparenthesized()})" } else { @unparenthesized() }
}

// Says which of Excel's limits the formula breaks, if any.
pub fn Formula.excess(self) -> Text? {
  if @written().char_count() > 8192 { return "more than 8,192 characters" }
  @excess_inside(0)
}

fn Formula.excess_inside(self, enclosing_calls: Int) -> Text? {
  match self {
    :constant(:text(text)) if text.char_count() > 255 => "a text of more than 255 characters"
    :constant(_) | :cell(_) | :range(_, _) => none
    :negate(operand) => operand.excess_inside(enclosing_calls)
    :infix(_, left, right) => {
      left.excess_inside(enclosing_calls) else right.excess_inside(enclosing_calls)
    }
    :call(_, _) if enclosing_calls >= 64 => "more than 64 nested functions"
    :call(_, arguments) if arguments.size > 255 => "a function with more than 255 arguments"
    :call(_, arguments) => {
      for argument in arguments {
        if argument.excess_inside(enclosing_calls + 1) is some(excess) { return excess }
      }

      none
    }
  }
}

// Whether it reads one of the cells, whichever branches it takes.
pub fn Formula.is_sure_to_read(self, cells: Set<Size>) -> Bool {
  match self {
    :constant(_) | :range(_, _) => false
    :cell(position) => cells.has(position)
    :negate(operand) => operand.is_sure_to_read(cells)
    :infix(_, left, right) => left.is_sure_to_read(cells) or right.is_sure_to_read(cells)
    :call(:branch, [test, a, b]) => {
      test.is_sure_to_read(cells) or (a.is_sure_to_read(cells) and b.is_sure_to_read(cells))
    }
    :call(:is_number, _) => false  // It's FALSE for an error, and doesn't pass that on.
    :call(_, arguments) => arguments.any(argument => argument.is_sure_to_read(cells))
  }
}

// Whether the formula mentions the cell, even in a branch that isn't taken.
pub spec fn mentions(formula: Formula, position: Int) -> Bool {
  match formula {
    :constant(_) => false
    :cell(mentioned) => mentioned == position
    :range(first, last) => first <= position <= last or last <= position <= first
    :negate(operand) => mentions(operand, position)
    :infix(_, left, right) => mentions(left, position) or mentions(right, position)
    :call(_, arguments) => any argument in arguments { mentions(argument, position) }
  }
}

pub spec fn mentions_only(formula: Formula, start: Int, limit: Int) -> Bool {
  every position: Size {
    if mentions(formula, position) { start <= position < limit }
  }
}

pub fn Formula.reads_only_above(self, limit: Int) -> Bool {
  claim if result { mentions_only(self, 0, limit) }

  @reads_only(0, limit)
}

pub fn Formula.reads_only(self, start: Int, limit: Int) -> Bool {
  claim if result { mentions_only(self, start, limit) }

  match self {
    :constant(_) => true
    :cell(position) => start <= position < limit
    :range(first, last) => start <= first < limit and start <= last < limit
    :negate(operand) => operand.reads_only(start, limit)
    :infix(_, left, right) => left.reads_only(start, limit) and right.reads_only(start, limit)
    :call(_, arguments) => arguments.all(argument => argument.reads_only(start, limit))
  }
}

// This makes AND(a,b,c) and not AND(a,AND(b,c)).
pub fn flattened_arguments(function: Function, take formula: Formula) -> List<Formula> {
  match take formula {
    :call(called, arguments) if called == function => arguments
    other => [other]
  }
}

// Any arithmetic can fail, if only by overflowing.
pub fn can_fail(formula: Formula) -> Bool {
  match formula {
    :constant(_) | :cell(_) | :range(_, _) => false
    :negate(operand) => can_fail(operand)
    :infix(:add | :subtract | :multiply | :divide, _, _) => true
    :infix(_, left, right) => can_fail(left) or can_fail(right)
    :call(:branch | :all_of | :any_of | :opposite | :exact, arguments) => {
      arguments.any(argument => can_fail(argument))
    }
    :call(_, _) => true
  }
}
