// The command line of `casts`.
import cli
import io
import system
import ./mailbox
import ./mixed_layer { Criterion, Threshold }
import ./report
import ./seawater { Pressure }

// Reassembles the casts that a ship sent as emails, and finds their mixed-layer depths.
data Options {
  threshold: Threshold = 0.03,  // the rise in density that ends the mixed layer, in kg/m3
  near_surface: Pressure = 10,  // compare with the deepest sample down to this pressure
  command: Command,
}

type Command =
  | read(mailbox: cli.FileOrDash)  // gather the parts in an mbox file

Options is cli.Cli {
  threshold as "--threshold RISE", near_surface as "--near-surface DBAR", command as "COMMAND"
}

// Returns what to print.
fn run(options: Options) -> Text {
  criterion = Criterion { threshold: options.threshold, near_surface: options.near_surface }
  match options.command {
    :read(file) => read_mailbox(file.path(), criterion)
  }
}

fn read_mailbox(file: Path?, criterion: Criterion) -> Text {
  delivery = mailbox.read(file)
  for refusal in delivery.refusals { io.print_error(report.refusal_line(refusal)) }
  delivery.casts.keys()
    .sorted()
    .map(number => report.cast_line(number, delivery.casts[number], criterion))
    .join("")
}

fn main() -> u8 {
  options = cli.read<Options>("casts") catch e { return cli.report(e) }
  output = run(options) catch e { return io.report(2, "casts: {system.unquoted_line("{e}")}") }
  io.write_stdout(output) catch e { return io.report(3, "casts: the report was lost: {e}") }

  0
}
