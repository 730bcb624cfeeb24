// The command line of `casts`.
import cli
import error
import io
import system
import ./casts { Cast }
import ./labels { CastNumber }
import ./mailbox { Delivery }
import ./mixed_layer { Criterion, NearSurface, Threshold }
import ./parts { Ordinal }
import ./report { Finding, View }
import ./store { LostArchive, Store, Unreadable }

// Reassembles the casts that a ship sent as emails, and finds their mixed-layer depths.
data Options {
  threshold: Threshold = 0.03,  // the rise in density that ends the mixed layer, in kg/m3
  // compare with the deepest water sample down to this pressure (-20 to 12000), or with each
  // cast's shallowest if it's the word top
  near_surface: NearSurface = :down_to(10),
  clean: Bool,  // leave bad values, air, upcast, soak, heave and spikes out of what's printed
  command: Command,
}

type Command =
  | read(folder: cli.File, mailbox: cli.FileOrDash)  // gather the parts in an mbox file
  | status(folder: cli.File)                         // report on every cast, held or finished
  | profile(folder: cli.File, cast: CastNumber)      // print one cast's profile as CSV
  // drop a held cast's parts, or a cast whose archive is lost
  | discard(folder: cli.File, cast: CastNumber, Discard)

data Discard {
  part: Ordinal?,  // drop only the copies of this part
}

Discard is cli.Cli { part as "--part K" }

Options is cli.Cli {
  threshold as "--threshold RISE", near_surface as "--near-surface DBAR", command as "COMMAND"
}

// Only the store changes the files in the folder.
claim never uses files except [
  files.read,
  io.make_folders,
  Store.open,
  Store.ensure_pending_file,
  Store.save_finished,
  Store.forget,
  Store.commit,
]

// No run leaves an archive without a pending.json, which would get the folder refused.
claim before Store.save_finished(_, _, _, _) { Store.ensure_pending_file returned _ }

// A finished cast's archive is only replaced by one that has all of its parts.
claim before Store.save_finished(saving, number, cast, _) {
  if saving.is_finished(number) {
    any Store.read_archive(_, asked) returned had { asked == number and cast.includes(had) }
  }
}

// Parts are only dropped by the discard command.
claim never uses Store.discard except [discard]
claim never uses Store.forget except [discard]

data Outcome { output: Text, exit_code: u8 = 0 }

fn run(options: Options) -> Outcome {
  criterion = Criterion { threshold: options.threshold, near_surface: options.near_surface }
  view = View { criterion, is_cleaned: options.clean }
  match options.command {
    :read(folder, file) => Outcome { output: read_mailbox(folder.path(), file.path(), view) }
    :status(folder) => status(folder.path(), view)
    :profile(folder, cast) => Outcome { output: profile_csv(folder.path(), cast, view) }
    :discard(folder, cast, only) => Outcome {
      output: discard(folder.path(), cast, only.part, view),
    }
  }
}

// Reports on the casts that the mailbox mentions, and on all that are held, unless cleaning helps.
fn read_mailbox(folder: Path, file: Path?, view: View) -> Text {
  // What's saved has every part that arrived, and every part that was there before.
  claim if succeeds { Store.commit returned _ }
  claim before Store.commit(saved) {
    any mailbox.read(_) returned delivery {
      every number, arrived in delivery.casts { saved.keeps(number, arrived) }
    }
  }

  claim before Store.commit(saved) {
    any Store.open(_) returned opened {
      every number: CastNumber { saved.has_lost_nothing(opened, number) }
    }
  }

  delivery = mailbox.read(file)
  for refusal in delivery.refusals { io.print_error(report.refusal_line(refusal)) }

  io.make_folders(folder)
  var cruise = Store.open(folder), lines = Map<CastNumber, Text>()
  were_finished = finished_casts(cruise, delivery)
  new_parts = add_delivery(edit cruise, delivery, (number, cast) => {
    finding = view.finding(cast)
    if is_listed(number, finding, delivery) { lines[number] = view.cast_line(number, finding) }
  })

  cruise.commit()
  report_withdrawals(cruise, were_finished)
  io.print_error(report.summary_line(delivery, new_parts))
  lines.keys().sorted().map(number => lines[number]).join("")
}

// The casts that the delivery mentions, and that the folder has as finished.
fn finished_casts(cruise: Store, delivery: Delivery) -> List<CastNumber> {
  delivery.casts.keys().filter(number => cruise.is_finished(number)).sorted()
}

// Every cast that the delivery mentions or the folder holds, once each. The finished ones go first,
// so that a damaged archive stops the run before it finishes others.
fn casts_in_turn(cruise: Store, delivery: Delivery) -> Set<CastNumber> {
  numbers = (delivery.casts.keys() + cruise.held_numbers()).sorted()

  // A set keeps its items in the order that they were first added.
  Set.of(finished_casts(cruise, delivery) + numbers)
}

// Calls `on_added` with each cast as it then stands. Returns how many parts were new.
fn add_delivery(edit cruise: Store, delivery: Delivery, on_added: fn(CastNumber, Cast)) -> Int {
  claim if succeeds {
    every number, arrived in delivery.casts { cruise.keeps(number, arrived) }
  }

  claim if succeeds {
    every number: CastNumber { cruise.has_lost_nothing(old cruise, number) }
  }

  var new_parts = 0
  numbers = casts_in_turn(cruise, delivery)
  for number in numbers {
    invariant every other: CastNumber { cruise.has_lost_nothing(old cruise, other) }
    invariant every other: CastNumber {
      if _rest.has(other) { cruise.has_same_entry(old cruise, other) }
    }

    invariant every other, arrived in delivery.casts {
      _rest.has(other) or cruise.keeps(other, arrived)
    }

    (cast, added) = cruise.add(number, delivery.casts.get(number) else Cast.new())
    new_parts += added
    on_added(number, cast)
  }

  new_parts
}

// A held cast is listed on every run, unless cleaning gives it a profile. Then it's only listed if
// the mail mentions it.
fn is_listed(number: CastNumber, finding: Finding, delivery: Delivery) -> Bool {
  delivery.casts.has(number) or finding is not :cleaned(_)
}

fn report_withdrawals(cruise: Store, were_finished: [CastNumber]) {
  for number in were_finished {
    if not cruise.is_finished(number) {
      io.print_error(report.withdrawal_line(number, cruise.cast(number)))
    }
  }
}

fn status(folder: Path, view: View) -> Outcome {
  // Once the folder is open, no cast can stop the report.
  claim if fails { Store.open never returned _ }

  cruise = Store.open(folder)
  var output = "", exit_code: u8 = 0
  for number in cruise.numbers().sorted() {
    cast = cruise.cast(number) catch e {
      cause = match e {
        LostArchive(lost) => lost.cause
        Unreadable(unreadable) => unreadable
      }

      exit_code = complain("{cause}")
      output.add(report.unreadable_line(number))
      continue
    }

    output.add(view.cast_line(number, view.finding(cast)))
  }

  Outcome { output, exit_code }
}

fn profile_csv(folder: Path, number: CastNumber, view: View) -> Text {
  // It changes no file.
  claim never uses files except [files.read, io.lock, io.sync]

  cruise = Store.open(folder)
  if not cruise.numbers().has(number) { fail error.other("cast {number} is unknown") }

  match view.finding(cruise.cast(number)) {
    :held(reason) => fail error.other("cast {number} is held: {system.unquoted_line(reason)}")
    :stitched(profile) => profile.csv()
    :cleaned(cleaned) => cleaned.profile.csv()
  }
}

fn discard(folder: Path, number: CastNumber, part: Ordinal?, view: View) -> Text {
  // Only what was asked for is dropped, and a finished cast only if its archive is lost.
  claim before Store.forget(from, _) {
    part is none and (not from.is_finished(number) or store.is_lost(number))
  }

  claim before Store.discard(_, _, dropped) { part == dropped }
  claim before Store.commit(saved) {
    any Store.open(_) returned opened {
      saved.differs_only_in(opened, number)
        and (not opened.is_finished(number) or store.is_unusable(number) or store.is_lost(number))
    }
  }

  var cruise = Store.open(folder), has_lost_archive = false
  cruise.recheck(number) catch LostArchive(_) { has_lost_archive = true }
  can_discard = cruise.held_numbers().has(number) or (has_lost_archive and part is none)
  if not can_discard { fail error.other("cast {number} isn't held") }

  part_number = part else {
    cruise.forget(number)
    cruise.commit()
    return "cast {number}: discarded\n"
  }

  cast = cruise.discard(number, part_number)
    else fail error.other("cast {number} has no part {part_number}")
  cruise.commit()
  view.cast_line(number, view.finding(cast))
}

// Returns the exit code.
fn complain(message: Str) -> u8 { io.report(2, "casts: {system.unquoted_line(message)}") }

fn main() -> u8 {
  options = cli.read<Options>("casts") catch e { return cli.report(e) }
  outcome = run(options) catch e { return complain("{e}") }
  io.write_stdout(outcome.output) catch e { return io.report(3, "casts: the report was lost: {e}") }

  outcome.exit_code
}
