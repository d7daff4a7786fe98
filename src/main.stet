// feedsheet SCRIPT PONDS [--function NAME] [--tabs]
//
// Prints a Python function as a worksheet, and reports on standard error whether the two agree.
import cli
import io
import system
import ./compare { Verdict, compare }
import ./layout
import ./literals { values_of }
import ./ponds { BadPonds, Pond, read_ponds }
import ./python { Python, Refusal, Script, WhichFunction }
import ./sheet { Sheet }
import ./translate { Translation, translate }

// Turns a Python function into spreadsheet formulas, and checks them on sample ponds.
data Options {
  script: cli.File,  // the Python script
  ponds: cli.File,   // a CSV file, with a column for each input and a row for each pond
  function: Text?,   // the function to translate, if the script has several
  tabs: Bool,        // print tab-separated rows, to paste into a spreadsheet at A1
}

Options is cli.Cli {
  script as "SCRIPT", ponds as "PONDS", function as "--function NAME"
}

const exit_unconfirmed: u8 = 1
const exit_refused: u8 = 2
const exit_output_lost: u8 = 3

type Failure { exit_code: u8, message: Text } where exit_code != 0

fn refused(message: Str) -> Failure { Failure { exit_code: exit_refused, message } }

fn at_line(file: cli.File, line: Int, reason: Str) -> Failure {
  refused("{file}: line {line}: {reason}")
}

fn read_script(source: [u8], options: Options) -> Script {
  Python.read(source, options.function) catch e {
    fail match e {
      Refusal(refusal) => at_line(options.script, refusal.line, refusal.reason)
      WhichFunction(which) if which.found.is_empty() => refused("{options.script} has no function")
      WhichFunction(which) => refused("give --function one of these: {which.found.join(", ")}")
    }
  }
}

spec fn was_judged(pond: Pond, translation: Translation, verdict: Verdict) -> Bool {
  any compare(_, _, tried, inputs) returned found {
    identical(tried, translation) and identical(inputs, pond.inputs) and found == verdict
  }
}

// Whether each verdict is the one that `compare` gave for that pond's inputs and this sheet.
spec fn were_all_judged(ponds: [Pond], translation: Translation, verdicts: [Verdict]) -> Bool {
  verdicts.size == ponds.size
    and every index, pond in ponds { was_judged(pond, translation, verdicts[index]) }
}

spec fn was_checked(sheet: Sheet) -> Bool {
  any compare_all(_, _, translation, _) returned _ { identical(translation.sheet, sheet) }
}

fn compare_all(
  source: [u8],
  function: Str,
  translation: Translation,
  ponds: [Pond],
) -> List<Verdict> {
  claim if succeeds { were_all_judged(ponds, translation, result) }

  var verdicts = List<Verdict>()
  for pond in ponds {
    verdicts.push(compare(source, function, translation, pond.inputs) catch _ {
      fail refused("{pond.name}: Python crashed, or took over a minute to run the script")
    })
  }

  verdicts
}

fn run(options: Options) {
  // It succeeds only if every pond in the file was judged, none differs and one agrees.
  claim if succeeds {
    any read_ponds(_, _) returned ponds {
      any compare_all(_, _, translation, _) returned verdicts {
        were_all_judged(ponds, translation, verdicts)
          and not verdicts.any(verdict => verdict is :differs(_))
          and verdicts.any(verdict => verdict is :agrees(_))
      }
    }
  }

  // Once a sheet is out, every pond is reported with its own verdict.
  claim after io.with_stdout(_) returned _ { report called }
  claim before report(ponds, verdicts) {
    any read_ponds(_, _) returned all { identical(all, ponds) }
      and any compare_all(_, _, _, judged) returned found {
        identical(judged, ponds) and found == verdicts
      }
  }

  // The sheet that's laid out is the one that was checked.
  claim before layout.text_table(sheet, _) { was_checked(sheet) }
  claim before layout.tab_separated(sheet, _) { was_checked(sheet) }

  // Nothing is printed for a script that's refused.
  claim before io.with_stdout(_) { translate returned _ and compare_all returned _ }

  // The check uses the whole of both files.
  claim before read_ponds(text, _) {
    any io.read_text(path, _) returned whole { path == options.ponds.path() and whole == text }
  }

  claim before compare(source, _, _, _) {
    any io.read(path, _) returned whole { path == options.script.path() and whole == source }
  }

  source = io.read(options.script.path()) catch e { fail refused(e.unquoted()) }
  samples = io.read_text(options.ponds.path()) catch e { fail refused(e.unquoted()) }

  script = read_script(source, options)
  ponds = read_ponds(samples, script.parameters) catch bad {
    fail at_line(options.ponds, bad.line, bad.reason)
  }

  translation = translate(script, ponds) catch e {
    fail match e {
      Refusal(refusal) => at_line(options.script, refusal.line, refusal.reason)
      BadPonds(bad) => at_line(options.ponds, bad.line, bad.reason)
    }
  }

  verdicts = compare_all(source, script.function, translation, ponds)

  (sheet, inputs) = (translation.sheet, values_of(ponds[0].inputs))
  table = if options.tabs {
    layout.tab_separated(sheet, inputs)
  } else {
    layout.text_table(sheet, inputs)
  }

  io.with_stdout(add => add(table)) catch e {
    fail Failure { exit_code: exit_output_lost, message: "the output is incomplete: {e}" }
  }

  report(ponds, verdicts)
  conclude(verdicts)
}

fn report(ponds: [Pond], verdicts: [Verdict]) {
  claim Log.line.calls.size == verdicts.size

  for index, verdict in verdicts {
    finding = match verdict {
      :agrees(results) => "agrees: {results}"
      :both_fail(errors) => "fails in both: {errors}"
      :differs(difference) => "DIFFERS: {difference}"
    }

    Log.line(system.unquoted_line("{ponds[index].name} {finding}"))
  }
}

fn conclude(verdicts: [Verdict]) {
  claim succeeds
    == (not verdicts.any(verdict => verdict is :differs(_))
      and verdicts.any(verdict => verdict is :agrees(_)))

  differing = verdicts.count(verdict => verdict is :differs(_))
  if differing > 0 {
    ponds = verdicts.size.with_noun("pond", "ponds")
    message = "the sheet differs from the script for {differing} of {ponds}"
    fail Failure { exit_code: exit_unconfirmed, message }
  }

  if not verdicts.any(verdict => verdict is :agrees(_)) {
    fail Failure { exit_code: exit_unconfirmed, message: "no pond gave a result to compare" }
  }
}

fn main() -> u8 {
  claim if result == 0 { run returned _ or cli.read failed _ }

  options = cli.read<Options>("feedsheet") catch e { return cli.report(e) }
  run(options) catch failure {
    return io.report(failure.exit_code, "feedsheet: {system.unquoted_line(failure.message)}")
  }

  0
}
