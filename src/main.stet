// The command. It's the only module that reads or writes anything.
import cli
import io
import ./names
import ./notice
import ./parser
import ./plan { Plan }
import ./report

// Finds rings and chains of shift trades, and draws them as an SVG notice.
data Options {
  file: cli.File?,    // the shifts and requests (default: standard input)
  out: cli.File?,     // save to this file instead of printing
  text: Bool,         // write plain text instead of SVG
  short_names: Bool,  // show Amara Okafor as Amara O., unless two people would look the same
}

Options is cli.Cli { file as "FILE", out as "-o --out" }

fn would_overwrite_input(options: Options) -> Bool {
  output = options.out?.path() else return false
  input: Path = options.file?.path() else "/dev/stdin"

  // A terminal may be both, since writing to it replaces nothing.
  io.stat(output)?.kind == :file and io.is_same_file(input, output)
}

fn main() -> u8 {
  // Nothing is saved or printed unless the file was accepted, and the output isn't that file.
  claim before io.save_or_print(_, _) {
    parser.parse returned _ and would_overwrite_input returned false
  }

  claim never uses files except [files.read, io.save_or_print]

  options = cli.read<Options>("swap-rings") catch e { return cli.report(e) }
  if would_overwrite_input(options) catch e { return io.report(2, "swap-rings: {e}") } {
    return cli.report(cli.invalid("swap-rings", "--out is the input file"))
  }

  bytes = io.reader_or_stdin(options.file?.path()).read_all() catch e {
    return io.report(2, "swap-rings: {e}")
  }

  source = bytes.utf8() else return io.report(1, "swap-rings: the input isn't UTF-8 text")
  var roster = parser.parse(source) catch e { return io.report(1, "swap-rings: {e}") }
  for warning in parser.warnings(roster) { Log.line("swap-rings: {warning}") }

  if options.short_names {
    for name in names.shorten(edit roster) {
      Log.line(
        "swap-rings: {name} is shown in full, since {names.short(name)} fits someone else too"
      )
    }
  }

  plan = Plan(roster)
  output = if options.text { report.text(plan) } else { notice.draw(plan) }
  io.save_or_print(options.out?.path(), add => add(output)) catch e {
    return io.report(3, "swap-rings: {e}")
  }

  0
}
