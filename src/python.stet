// Asks Python to read a script, and to run it. python.py answers the port, from a sandbox.

// Python keeps whole numbers apart from the others, though a spreadsheet doesn't.
pub type Literal = whole(Int) | real(F64) | truth(Bool) | text(Text)

pub type Arithmetic = add | subtract | multiply | divide | floor_divide | remainder | power

pub type Comparison = equal | not_equal | less | at_most | greater | at_least

pub type Logic = both | either

pub data Expression { line: Int, form: Form }

pub type Form =
  | literal(Literal)
  | variable(Text)
  | negative(Expression)
  | arithmetic(Arithmetic, Expression, Expression)
  | call(Text, List<Expression>)  // One of Python's own functions, such as "math.floor".
  | comparison(Expression, List<(Comparison, Expression)>)  // It may be a chain, as in a < b < c.
  | among(Expression, List<Expression>)  // a in (b, c)
  | opposite(Expression)
  | logic(Logic, Expression, Expression)
  | choice(test: Expression, if_true: Expression, if_false: Expression)
  | chart(Text)
  | lookup(wording: Text, chart: Expression, key: Expression, default: Expression?)  // or a .get
  | contains(wording: Text, item: Expression, chart: Expression, part: Part)
  | summary(wording: Text, summary: Summary, chart: Expression, part: Part)
  | helper_call(Text, List<Binding>)  // It has the arguments that are given, in order.
  | tuple(List<Expression>)           // It's only unpacked or returned.
  | step(Size)                        // Python never gives this. See steps.stet.

// A value, and the variable, the parameter or the row that it's for.
pub data Binding { name: Text, value: Expression }

// What Python goes through, for `CHART`, `CHART.keys()` or `CHART.values()`.
pub type Part = plain | keys | values

pub type Summary = length | total | least | greatest

pub type Key = whole(Int) | text(Text)

// What a chart holds. Only a dict has keys.
pub data Contents { keys: List<Key>?, items: List<Item> }

// A leaf is a value, named as in "CHART[1][0]".
pub type Item = leaf(Binding) | chart(Contents)

// What's assigned to, as in `feed, kg`.
pub type Target = one(Text) | several(List<Target>)

pub data Statement { line: Int, action: Action }

pub type Action =
  | assign(List<Binding>)  // All at once, as in `a, b = b, a`.
  | unpack(List<Target>, Expression)
  | define(Text, Contents)
  | default(Default)  // Each of a `def`'s defaults is a statement among the constants.
  | branch(Branch)
  | repeat(Loop)
  | leave_loop                         // break
  | next_pass                          // continue
  | finish(Packing, List<Expression>)  // return

// How a return holds its results. A `single` expression may still give a helper's tuple.
pub type Packing = single | tuple | dict(keys: List<Text>)

// `reads` has every name that's in the value.
pub data Default { function: Text, parameter: Text, reads: List<Text>, value: DefaultValue }

pub type DefaultValue = expression(Expression) | chart(Contents) | untranslatable(reason: Text)

// An if, with an arm for it and one for each elif.
pub data Branch { arms: List<Arm>, otherwise: List<Statement> }

// `wording` is the test as Python writes it, for a label.
pub data Arm { line: Int, test: Expression, wording: Text, body: List<Statement> }

pub data Loop { target: Target, over: Sequence, body: List<Statement> }

pub type Sequence =
  | range(start: Expression, stop: Expression, step: Expression)
  | items(List<Expression>)
  | chart(Expression, Part)
  | entries(Expression)                          // a dict's .items()
  | numbered(over: Sequence, start: Expression)  // enumerate
  | zipped(List<Sequence>)

pub data Parameter { name: Text, line: Int, if_blank: IfBlank }

// What an input has for a pond that leaves it blank. A default that isn't plain needs a formula.
pub type IfBlank = nothing | plain(Literal) | formula

// One of the script's functions that another calls.
pub data Helper {
  name: Text,
  last_line: Int,
  parameters: List<Text>,
  locals: List<Text>,
  body: List<Statement>,
}

pub data Script {
  function: Text,
  last_line: Int,
  parameters: List<Parameter>,
  locals: List<Text>,          // the names that hide a constant, anywhere in the function
  constants: List<Statement>,  // the assignments outside the function, and every default
  body: List<Statement>,
  helpers: List<Helper>,
}

// Why something can't be translated.
pub data Refusal { line: Int, reason: Text }

// The function that was asked for isn't there, or none was named and there isn't just one.
pub data WhichFunction { found: List<Text> }

pub type Answer =
  | returned(List<Literal>)
  | raised(Text)
  | unusable(Text)  // It returned something that no cell can hold, such as infinity.

pub port Python {
  // This tries the script's top-level imports of Python's own modules, and runs nothing else of it.
  read(source: [u8], function: Str?) readonly -> Script fails Refusal | WhichFunction

  // Calls the original function, with an argument for each parameter, or none for its default. Its
  // loops are fixed, so the time limit is for whole numbers that grow without bound, as in
  // 9 ** 9 ** 9.
  run(source: [u8], function: Str, arguments: [Literal?]) readonly within 60s -> Answer
}
