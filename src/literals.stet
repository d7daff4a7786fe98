// Turns Python's plain values into a spreadsheet's.
import ./formula { Value }
import ./python { Literal }

pub fn value_of(literal: Literal) -> Value {
  match literal {
    :whole(value) => :number(F64(value))
    :real(value) => :number(value)
    :truth(value) => :truth(value)
    :text(value) => :text(value)
  }
}

// An input that's left to its default has no value.
pub fn values_of(inputs: [Literal?]) -> List<Value?> {
  inputs.map(input => input.map(literal => value_of(literal)))
}
