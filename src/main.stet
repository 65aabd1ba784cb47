// tensorloops [FILE]
import cli
import io
import ./check

// Checks a file of tensor formulas.
data Options { file: cli.File? }

Options is cli.Cli { file as "FILE" }

fn read_source(file: cli.File?) -> Text {
  if file is some(named) { return io.read_text(named.path()) }
  io.read_stdin().into_text() else fail io.error("standard input", :not_utf8)
}

fn main() -> u8 {
  options = cli.read<Options>("tensorloops") catch e { return cli.report(e) }
  source = read_source(options.file) catch e { return io.report(2, "tensorloops: {e}") }
  _ = check.check(source) catch problem {
    io.print_error(problem.describe(options.file?.text() else "<stdin>", source))
    return 1
  }

  0
}
