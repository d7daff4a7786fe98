// Python refuses a float as an index, even 2.0, but a spreadsheet can't tell that from 2. This
// works out when a value is sure to be a float, so that the sheet can show an error too.
import ./python { Arithmetic }

// It's a float `always`, or whenever one of these inputs has a fraction. It may be at other times.
pub data Floatness { always: Bool = false, inputs: Set<Size> = Set() }

// For a value that may be either of the two.
pub fn Floatness.merged(self, other: Floatness) -> Floatness {
  if @always { return other }
  if other.always { self } else { Floatness { inputs: @inputs.intersection(other.inputs) } }
}

pub fn of_arithmetic(operator: Arithmetic, take a: Floatness, b: Floatness) -> Floatness {
  if operator == :divide or a.always or b.always { return Floatness { always: true } }

  a.inputs.add_all(b.inputs)
  a
}

pub fn of_call(name: Str, arguments: [Floatness]) -> Floatness {
  match (name, arguments) {
    (
      "float" | "math.fabs" | "math.sqrt" | "math.exp" | "math.log" | "math.log10" | "math.pow",
      _,
    ) => {
      Floatness { always: true }
    }
    ("abs", [x]) | ("round", [x, _]) => x
    ("pow", [base, exponent]) => of_arithmetic(:power, base, exponent)
    ("min" | "max", [first, ..]) => {
      var any_one = copy first
      for other in arguments { any_one = any_one.merged(other) }
      any_one
    }
    else => Floatness {}
  }
}
