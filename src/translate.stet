// Turns a function into a sheet, with a cell for each assignment.
import ./python { Binding, Refusal, Script, Statement }
import ./sheet { Cell, Sheet }
import ./terms { Kind, Scope, Variable, term }

// `results` has the positions of the cells that hold what the function returns.
pub data Translation { sheet: Sheet, results: List<Size> }

// `kinds` has the kind of each parameter.
pub fn translate(script: Script, kinds: [Kind]) -> Translation {
  require kinds.size == script.parameters.size

  var builder = Builder { sheet: Sheet(script.parameters.map(parameter => parameter.name)) }
  var scope = Scope()
  builder.block(script.constants, edit scope)

  scope.retain((name, _) => not script.locals.has(name))
  for position, parameter in script.parameters {
    scope[parameter.name] = Variable { position, kind: kinds[position] }
  }

  builder.block(script.body, edit scope)
  if builder.results.is_empty() {
    fail Refusal { line: script.last_line, reason: "the function can end here with no result" }
  }

  Translation { sheet: builder.sheet, results: builder.results }
}

type Builder { sheet: Sheet, results: List<Size> = [] }

fn Builder.block(edit self, statements: [Statement], edit scope: Scope) {
  for statement in statements {
    match statement.action {
      :assign(bindings) => @assign(bindings, statement.line, edit scope)
      :finish(results) => {
        @assign(results, statement.line, edit scope)
        @results = results.map(binding => scope[binding.name].position)
        return
      }
    }
  }
}

fn Builder.assign(edit self, bindings: [Binding], line: Int, edit scope: Scope) {
  // Every value is read before any variable changes.
  values = bindings.map(binding => term(binding.value, scope))
  for index, binding in bindings {
    position = @sheet.add(Cell { label: binding.name, line, formula: values[index].formula })
    scope[binding.name] = Variable { position, kind: values[index].kind }
  }
}
