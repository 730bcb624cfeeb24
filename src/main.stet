// The command line of `casts`.
import cli
import error
import io
import system
import ./mail { CastNumber }
import ./mailbox
import ./mixed_layer { Criterion, Threshold }
import ./parts { Ordinal }
import ./report
import ./seawater { Pressure }
import ./store { Store }

// Reassembles the casts that a ship sent as emails, and finds their mixed-layer depths.
data Options {
  threshold: Threshold = 0.03,  // the rise in density that ends the mixed layer, in kg/m3
  near_surface: Pressure = 10,  // compare with the deepest sample down to this pressure
  command: Command,
}

type Command =
  | read(folder: cli.File, mailbox: cli.FileOrDash)  // gather the parts in an mbox file
  | status(folder: cli.File)                         // report on every cast, held or finished
  // drop a held cast's parts, to end a conflict
  | discard(folder: cli.File, cast: CastNumber, Discard)

data Discard {
  part: Ordinal?,  // drop only the copies of this part
}

Discard is cli.Cli { part as "--part K" }

Options is cli.Cli {
  threshold as "--threshold RISE", near_surface as "--near-surface DBAR", command as "COMMAND"
}

// Only the store changes the files in the folder.
claim never uses files except [
  files.read,
  io.make_folders,
  Store.open,
  Store.save_finished,
  Store.forget,
  Store.commit,
]

// Returns what to print.
fn run(options: Options) -> Text {
  criterion = Criterion { threshold: options.threshold, near_surface: options.near_surface }
  match options.command {
    :read(folder, file) => read_mailbox(folder.path(), file.path(), criterion)
    :status(folder) => status(folder.path(), criterion)
    :discard(folder, cast, only) => discard(folder.path(), cast, only.part, criterion)
  }
}

// Reports on the casts that the mailbox mentions, and on all that are held.
fn read_mailbox(folder: Path, file: Path?, criterion: Criterion) -> Text {
  delivery = mailbox.read(file)
  for refusal in delivery.refusals { io.print_error(report.refusal_line(refusal)) }

  io.make_folders(folder)
  var store = Store.open(folder), new_parts = 0, lines = Map<CastNumber, Text>()
  numbers = Set.of(delivery.casts.keys() + store.held_numbers()).into_list().sorted()
  finished = numbers.filter(number => store.is_finished(number))

  // The finished casts go first, so that a damaged archive stops the run before it finishes others.
  for number in finished + numbers.filter(number => not store.is_finished(number)) {
    var cast = store.cast(number)
    if delivery.casts.get(number) is some(arrived) {
      new_parts += arrived.parts.count(part => not cast.parts.has(part))
      cast.merge(arrived)
    }

    store.put(number, cast)
    lines[number] = report.cast_line(number, cast, criterion)
  }

  store.commit()
  for number in finished {
    if not store.is_finished(number) { io.print_error(report.withdrawal_line(number)) }
  }

  io.print_error(report.summary_line(delivery, new_parts))
  numbers.map(number => lines[number]).join("")
}

fn status(folder: Path, criterion: Criterion) -> Text {
  store = Store.open(folder)
  store.numbers()
    .sorted()
    .map(number => report.cast_line(number, store.cast(number), criterion))
    .join("")
}

fn discard(folder: Path, number: CastNumber, part: Ordinal?, criterion: Criterion) -> Text {
  var store = Store.open(folder)
  if not store.held_numbers().has(number) { fail error.other("cast {number} isn't held") }

  part_number = part else {
    store.forget(number)
    store.commit()
    return "cast {number}: discarded\n"
  }

  // Without a stray part, the rest may be a whole cast.
  var cast = store.cast(number)
  if not cast.discard(part_number) { fail error.other("cast {number} has no part {part_number}") }
  store.put(number, cast)
  store.commit()
  report.cast_line(number, cast, criterion)
}

fn main() -> u8 {
  options = cli.read<Options>("casts") catch e { return cli.report(e) }
  output = run(options) catch e { return io.report(2, "casts: {system.unquoted_line("{e}")}") }
  io.write_stdout(output) catch e { return io.report(3, "casts: the report was lost: {e}") }

  0
}
