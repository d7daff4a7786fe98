fn parameters() -> List<Parameter> {
  [
    Parameter { name: "fish", line: 1, if_blank: :nothing },
    Parameter { name: "extra", line: 1, if_blank: :plain(:whole(7)) },
  ]
}

fn problem(text: Str) -> Text {
  _ = read_ponds(text, parameters()) catch bad { return "{bad.line}: {bad.reason}" }
  "accepted"
}

test "columns are found by name, and a blank gets the default" {
  expect read_ponds("extra, pond, fish\r\n2.5, North, -3\r\n,,4\r\n", parameters()) == [
    Pond { name: "North", line: 2, inputs: [:whole(-3), :real(2.5)] },
    Pond { name: "pond 2", line: 3, inputs: [:whole(4), :whole(7)] },
  ]
}

test "a value can be true, false or text, after a byte-order mark" {
  expect read_ponds("\u{feff}fish,extra\nTRUE,\"dry, cold\"", parameters())[0].inputs
    == [:truth(true), :text("dry, cold")]
}

test "a mistake is reported with its line" {
  expect problem("fish,extar\n1,2") == "1: the function has no input named `extar`"
  expect problem("extra\n1") == "2: there's no value for `fish`"
  expect problem("fish\n1\n12o0") == "3: `fish` is text here, but a number in pond 1"
  expect problem("fish\n") == "1: there are no ponds under the headings"
  expect problem("fish\n-1000000000000000").starts_with("2: `fish` has more digits")
  expect problem("fish\n-999999999999999") == "accepted"
  expect problem(each("fish\na\tb", "fish\n\"a\nb\"", "fish\n\"a\rb\""))
    .starts_with("2: `fish` has a char")
  expect problem(each("", "fish,fish\n1,2", "fish, fish\n1,2")).starts_with("1: ")
  expect problem(each("fish\n1,2", "fish,extra\n1", "fish\n\"1")).starts_with("2: ")
}

test "no text makes the reader panic" (text: Text) { _ = problem("fish,extra\n{text}") }

// --tabs writes a text as a formula, and a formula's text has at most 255 characters.
test "a text that's too long for its cell is refused" {
  expect problem("fish\n{"é".repeat(255)}") == "accepted"
  expect problem("fish\n{"x".repeat(256)}") == "2: `fish` is a text of more than 255 characters"
}

test "a mistake is found in any column, and after blank lines" {
  expect problem("\n\nfish,extar\n1,2").starts_with("3: ")
  expect problem("fish,extra\n1,2\n\n3,4\n5,TRUE")
    == "5: `extra` is true or false here, but a number in pond 1"
  expect problem("fish,extra\n1,dry\n2,") == "3: `extra` is a number here, but text in pond 1"
  expect problem("fish,extra\n1,{each("", "+")}1000000000000000")
    .starts_with("2: `extra` has more digits")
}
