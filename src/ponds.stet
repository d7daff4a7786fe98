// Reads sample ponds from CSV, with a column for each input and a row for each pond.
import csv
import unicode
import ./formula { Formula }
import ./kinds { Kind, kind_of }
import ./literals { value_of }
import ./python { Literal, Parameter }

// `inputs` has a value for each parameter, in their order, or none for a default's formula.
pub data Pond { name: Text, line: Int, inputs: List<Literal?> }

pub data BadPonds { line: Int, reason: Text }

const name_column = "pond"

// An input is of the same kind in every pond, since its formulas depend on that.
pub fn read_ponds(text: Str, parameters: [Parameter]) -> List<Pond> {
  claim if succeeds { result.size > 0 }

  // Every row under the headings becomes a pond.
  claim if succeeds { result.size == rows_under_headings(text) }

  ponds = read_rows(text, parameters) catch csv.ParseError(error) {
    fail BadPonds { line: error.line, reason: "{error.kind.message()}" }
  }

  if ponds.is_empty() {
    fail BadPonds { line: 1, reason: "there are no ponds under the headings" }
  }

  ponds
}

// A blank line isn't a row.
spec fn rows_under_headings(text: Str) -> Int {
  max(csv.table_of(csv.without_bom(text, true), ',').size - 1, 0)
}

fn read_rows(text: Str, parameters: [Parameter]) -> List<Pond> {
  claim if succeeds { result.size == rows_under_headings(text) }

  var reader = csv.named_reader(text, ',')
  reader.rename_columns(name => unicode.nfkc(name.trim()))  // Python does this to its names.
  check_headings(reader.names, parameters, reader.line)

  default_kinds = Map<Size, Kind>()  // No default has been translated yet.
  var ponds = List<Pond>()
  while reader.next() {
    invariant ponds.size + csv.table_of(reader.remaining(), ',').size == rows_under_headings(text)

    line = reader.line
    inputs = parameters.map(parameter => input(parameter, field(reader, parameter.name), line))
    check_limits(inputs, parameters, line)
    pond = Pond { name: field(reader, name_column) else "pond {ponds.size + 1}", line, inputs }
    if ponds.first() is some(first) { check_kinds(pond, first, parameters, default_kinds) }
    ponds.push(pond)
  }

  ponds
}

// Returns none if the field is blank, or there's no such column.
fn field(reader: csv.Reader, column: Str) -> Str? {
  text = (try reader.get(column)).trim()
  if text.is_empty() { none } else { text }
}

// If a misspelled heading were ignored, its input would quietly get its default.
fn check_headings(headings: [Text], parameters: [Parameter], line: Int) {
  for heading in headings {
    if heading != name_column and not parameters.any(parameter => parameter.name == heading) {
      fail BadPonds { line, reason: "the function has no input named `{heading}`" }
    }
  }
}

// An input's text is pasted as a formula, so it has a formula's limits.
fn excess_of(input: Literal) -> Text? { Formula.constant(value_of(input)).excess() }

fn check_limits(inputs: [Literal?], parameters: [Parameter], line: Int) {
  for index, parameter in parameters {
    if inputs[index] is some(input) and excess_of(input) is some(excess) {
      fail BadPonds { line, reason: "`{parameter.name}` is {excess}" }
    }
  }
}

// Returns each input's kind. `default_kinds` has the kind of each default's formula that some pond
// takes, by the input's position.
pub fn input_kinds(
  ponds: [Pond],
  parameters: [Parameter],
  default_kinds: Map<Size, Kind>,
) -> List<Kind> {
  for pond in ponds { check_kinds(pond, ponds[0], parameters, default_kinds) }
  List.filled_by(parameters.size, index => {
    kind = ponds[0].kind_at(index, default_kinds) else panic("a default that's taken has a kind")
    if default_kinds.get(index) is some(default) { kind.merged(default) } else { kind }
  })
}

// Returns none if the pond takes a default that hasn't been translated.
fn Pond.kind_at(self, index: Size, default_kinds: Map<Size, Kind>) -> Kind? {
  if @inputs[index] is some(input) { kind_of(input) } else { default_kinds.get(index) }
}

// A default that may be of several kinds goes with any.
fn check_kinds(pond: Pond, first: Pond, parameters: [Parameter], default_kinds: Map<Size, Kind>) {
  for index, parameter in parameters {
    here = pond.kind_at(index, default_kinds) else continue
    there = first.kind_at(index, default_kinds) else continue
    if here.merged(there) == :mixed and default_kinds.get(index) != :mixed {
      reason = "`{parameter.name}` is {here.noun} here, but {there.noun} in {first.name}"
      fail BadPonds { line: pond.line, reason }
    }
  }
}

fn input(parameter: Parameter, given: Str?, line: Int) -> Literal? {
  name = parameter.name
  text = given else return match parameter.if_blank {
    :nothing => fail BadPonds { line, reason: "there's no value for `{name}`" }
    :plain(default) if excess_of(default) is none => default
    :plain(_) | :formula => none  // One that's too long is refused as it's translated.
  }

  if text.chars.any(c => c.is_unsafe_to_print() or c == '\t' or c == '\n') {
    fail BadPonds { line, reason: "`{name}` has a character that a cell can't hold" }
  }

  if is_too_long(text) {
    fail BadPonds { line, reason: "`{name}` has more digits than the 15 that a spreadsheet keeps" }
  }

  literal_of(text)
}

fn is_too_long(text: Str) -> Bool {
  digits = text.trim_prefix("-").trim_prefix("+")
  digits.size > 15 and digits.bytes.all(byte => byte.is_digit())
}

// Whether the text would be read as a number, if a pond gave it.
pub fn is_numeral(text: Str) -> Bool { kind_of(literal_of(text.trim())) == :number }

fn literal_of(text: Str) -> Literal {
  if text.to_int() is some(whole) { return :whole(whole) }
  if text.to_float() is some(real) { return :real(real) }
  match text.lower_ascii() {
    "true" => :truth(true)
    "false" => :truth(false)
    else => :text(text)
  }
}
