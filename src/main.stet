// tensorloops [FILE]
//
// Exits with 1 if the formulas are rejected, 2 for a bad command line or an unreadable file, 3 if
// the output can't be written, and 4 if the loops disagree with direct evaluation.
import cli
import io
import ./c_code
import ./c_library
import ./compare { Disagreement }
import ./compiler { Request }
import ./problem { Problem }

type FunctionName = Text
  where c_code.can_name_function(it), "isn't a name that a C function can have",
    not c_library.has_function(it), "is the name of a function in C's standard library"

type Trials = Int where it >= 0, "can't be negative"

// Compiles tensor formulas in index notation to scalar loops in C.
data Options {
  file: cli.File?,               // the formulas, or else standard input
  out: cli.File?,                // write to this file, and not to standard output
  name: FunctionName = "model",  // the C function's name
  report: Bool,                  // print the steps and their costs, and no code
  trials: Trials = 3,            // how many sets of test arrays to compare on
  seed: Int = 1,                 // chooses the test arrays
}

Options is cli.Cli { file as "FILE", out as "-o --out" }

fn Options.request(self) -> Request {
  form: compiler.Form = if @report { :report } else { :code }
  Request { form, function_name: @name, trials: @trials, seed: @seed }
}

// `file` identifies the file that the formulas came from, if there is one.
data Source { text: Text, file: io.Stat? }

fn read_source(file: cli.File?) -> Source {
  if file is some(named) {
    return Source { text: io.read_text(named.path()), file: io.stat(named.path()) }
  }

  redirected = io.open_stdin()
  bytes = if redirected is some(opened) { opened.read_all() } else { io.read_stdin() }
  text = bytes.into_text() else fail io.error("standard input", :not_utf8)
  Source { text, file: redirected?.stat() }
}

fn would_overwrite(source: Source, out: cli.File?) -> Bool {
  named = out else return false
  existing = io.stat(named.path()) else return false
  if source.file is some(file) and existing.is_same_file(file) { return true }

  // A pipe doesn't say where its formulas came from, so a file is also known by what it holds.
  existing.kind == :file
    and existing.size == source.text.size
    and io.read(named.path()) == source.text.bytes
}

fn report_disagreement(disagreement: Disagreement) -> u8 {
  what = match disagreement {
    :values(tensor) => "the loops and direct evaluation give different values for {tensor}"
    :operation_count => "the loops don't do the operations that were counted"
    :stray_call => "the loops do a division or a call that the formulas don't"
  }

  io.print_error("tensorloops: {what}. This is a bug in tensorloops, and nothing was written.")
  4
}

fn main() -> u8 {
  options = cli.read<Options>("tensorloops") catch e { return cli.report(e) }
  source = read_source(options.file) catch e { return io.report(2, "tensorloops: {e}") }
  overwrites = would_overwrite(source, options.out) catch e {
    return io.report(3, "tensorloops: {e}")
  }

  if overwrites {
    return cli.report(cli.invalid("tensorloops", "-o/--out is the formula file, or a copy of it"))
  }

  text = compiler.compile(source.text, options.request()) catch e {
    match e {
      Problem(problem) => {
        io.print_error(problem.describe(options.file?.text() else "<stdin>", source.text))
        return 1
      }
      Disagreement(disagreement) => return report_disagreement(disagreement)
      c_code.NameIsInMathHeader(_) => {
        return cli.report(
          cli.invalid("tensorloops", "--name is defined by math.h, which this code includes")
        )
      }
    }
  }

  io.save_or_print(options.out?.path(), add => add(text)) catch e {
    return io.report(3, "tensorloops: {e}")
  }

  0
}
