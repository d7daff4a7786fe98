// Tries what a script does as it loads: its imports, and whatever could change a constant.
import ./compare { compare }
import ./python { Refusal }
import ./support { refusal, translated, verdict }

const loadable_imports: List<Text> = [
  "import math",
  "import os.path, json as j",
  "from math import *",
  "from xml import dom",
  "from datetime import (date,\n  time as t)",
]

const unloadable_imports: List<Text> = [
  "import winreg",
  "import math, msvcrt as m",
  "import os.nosuch",
  "import math.floor",
  "import asyncio.windows_events",  // It's there, but fails as it loads.
  "import venv.__main__",           // It exits as it loads.
  "from math import (floor,\n  nosuch)",
  "from winreg import *",
  "import numpy",
  "from numpy import *",
  "from . import rates",
]

test "a right sheet agrees, or its first unloadable import is refused with advice that works" {
  imports = loadable_imports + unloadable_imports
  main_guard = "if __name__ == \"__main__\":"
  var source = "def f(a): return a\n", moved = "{main_guard}\n  pass\n"
  var unloadable_lines = List<Int>()
  for statement in [each(imports), each(imports)] {
    if unloadable_imports.has(statement) { unloadable_lines.push(source.count("\n") + 1) }
    source.add("{statement}\n")
    moved.add("  {statement}\n")
  }

  if unloadable_lines.first() is some(line) {
    expect refusal(source).starts_with("{line}: ")
    expect refusal(source).ends_with("move it under `{main_guard}`")
    expect verdict("def f(a): return a\n{moved}", [:whole(1)]) is :agrees(_)
  } else {
    expect verdict(source, [:whole(1)]) is :agrees(_)
  }
}

// Code that Python runs as it loads a script, with a ? for an expression.
const contexts_that_run: List<Text> = [
  "def g(b=?): pass",
  "def g(*, b=[1, ?]): pass",
  "def g(b: ?): pass",
  "def g(*b: ?): pass",
  "def g() -> ?: pass",
  "N: ? = 1",
  "N: ?",
  "N = ?",
  "N = [?]",
  "?",
]

const changing_expressions: List<Text> = [
  "(RATE := 5)",
  "load()",
  "float(load())",
  "max(1, 2, key=load)",
  "list(map(load, [1]))",
  "(lambda: load())()",
  "TEMPS.reverse()",
  "random.shuffle(TEMPS)",
  "[0 for TEMPS[0] in [5]]",
  "sum(abs() for abs in [load])",
  "exec('RATE = 5')",
  "globals().update(RATE=5)",
]

const changing_statements: List<Text> = [
  "RATE += 1",
  "RATE, N = 5, 6",
  "TEMPS += [5]",
  "TEMPS[0] = 5",
  "def RATE(): pass",
  "def TEMPS(): pass",
  "f = 5",
  "def abs(b): return load()\ndef g(b=abs(1)): pass",
  "from math import pi as RATE",
  "@load\ndef g(): pass",
  "if __name__ == '__main__': RATE = 5",
  "__name__ = '__main__'\nif __name__ == '__main__': RATE = 5",
]

test "whatever a script does as it loads, it's refused or the sheet has its constants" {
  start = """
    import random
    RATE = 1
    TEMPS = [1, 2, 3, 4, 5, 6, 7, 8]
    def load(*_): global RATE; RATE = 5; return 1
    def f(): return RATE, TEMPS[0], TEMPS[-1], len(TEMPS)
    """
  changes = contexts_that_run.flat_map(
    context => changing_expressions.map(each => context.replace("?", each))
  )
  source = "{start}\n{each(changes + changing_statements)}"
  translation = translated(source) catch Refusal(_) { return }
  expect compare(source, "f", translation, []) is :agrees(_)
}

test "a default with only arithmetic or harmless calls isn't refused" {
  default = each("RATE", "RATE * 2", "float('inf')", "round(RATE, 1)", "max(T)", "math.sqrt(2)")
  source = "import math\nRATE = 1\nT = [1, 2]\ndef f(a={default}): return a + RATE"
  expect verdict(source, [:whole(1)]) is :agrees(_)
}
