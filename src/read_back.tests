// Reads a formula's text as a spreadsheet would. The names, the operators and their order come from
// the spreadsheets' documentation. Don't take them from formula.stet, which this is here to check.
import scan { Scanner }
import ./formula { Formula, Function, Operator, number, truth }

table documented_function(name: Str) -> Function? {
  "ABS"      => :abs
  "AND"      => :all_of
  "EXACT"    => :exact
  "EXP"      => :exp
  "IF"       => :branch
  "INDEX"    => :index
  "INT"      => :int
  "ISNUMBER" => :is_number
  "LN"       => :ln
  "LOG10"    => :log10
  "MAX"      => :max
  "MIN"      => :min
  "MOD"      => :mod
  "NA"       => :not_available
  "NOT"      => :opposite
  "OR"       => :any_of
  "POWER"    => :power
  "ROUND"    => :round
  "SQRT"     => :sqrt
  "SUM"      => :sum
  "TRUNC"    => :trunc
  else       => none
}

// From the loosest to the tightest. Those on one level group from the left.
const levels: List<List<(Text, Operator)>> = [
  [
    ("<>", :not_equal),
    ("<=", :at_most),
    (">=", :at_least),
    ("=", :equal),
    ("<", :less),
    (">", :greater),
  ],
  [("+", :add), ("-", :subtract)],
  [("*", :multiply), ("/", :divide)],
]

const digits = ascii_set("0123456789")
const name_chars = ascii_set_where(c => c is 'A'..='Z' | '0'..='9')

pub fn read_back(text: Str) -> Formula {
  var scanner = scan.new(text)
  scanner.expect_token("=")
  formula = read_level(edit scanner, 0)
  scanner.expect_end()
  formula
}

fn read_level(edit scanner: Scanner, level: Size) -> Formula fails scan.ParseError {
  if level == levels.size { return read_operand(edit scanner) }

  var formula = read_level(edit scanner, level + 1)
  while read_operator(edit scanner, level) is some(operator) {
    formula = :infix(operator, formula, read_level(edit scanner, level + 1))
  }

  formula
}

fn read_operator(edit scanner: Scanner, level: Size) -> Operator? {
  for (symbol, operator) in levels[level] {
    if scanner.eat(symbol) { return operator }
  }

  none
}

fn read_operand(edit scanner: Scanner) -> Formula fails scan.ParseError {
  if scanner.eat("-") { return :negate(read_operand(edit scanner)) }
  if scanner.eat("\"") { return :constant(:text(read_quoted(edit scanner))) }
  if scanner.peek_byte() is some('0'..='9') { return number(read_number(edit scanner)) }
  if not scanner.eat("(") { return read_named(edit scanner) }

  inner = read_level(edit scanner, 0)
  scanner.expect_token(")")
  inner
}

fn read_quoted(edit scanner: Scanner) -> Text {
  var text = ""
  loop {
    text.add(scanner.eat_until('"'))
    scanner.expect_token("\"")
    if not scanner.eat("\"") { return text }
    text.push('"')
  }
}

fn read_number(edit scanner: Scanner) -> F64 {
  start = scanner.offset()
  scanner.skip_while(digits)
  if scanner.eat(".") { scanner.skip_while(digits) }
  if scanner.eat("E+") or scanner.eat("E-") { scanner.skip_while(digits) }
  scanner.text_since(start).to_float() else fail scanner.error("expected a number")
}

fn read_named(edit scanner: Scanner) -> Formula fails scan.ParseError {
  name = scanner.eat_while(name_chars)
  if name is "TRUE" | "FALSE" { return truth(name == "TRUE") }
  if position_of(name) is some(first) {
    if not scanner.eat(":") { return :cell(first) }
    last = position_of(scanner.eat_while(name_chars)) else fail scanner.error("expected a cell")
    return :range(first, last)
  }

  function = documented_function(name) else fail scanner.error("no function is named {name}")
  scanner.expect_token("(")
  var arguments = List<Formula>()
  while not scanner.eat(")") {
    if not arguments.is_empty() { scanner.expect_token(",") }
    arguments.push(read_level(edit scanner, 0))
  }

  :call(function, arguments)
}

fn position_of(address: Str) -> Size? { (try (try address.strip_prefix("B")).to_int()) - 2 }
