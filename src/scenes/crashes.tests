// Two runs at once, crashes, power cuts and a failing disk.
import server/scenarios {
  CommandResult, check_all_or_nothing, check_concurrent, power_loss, read_file, remove_file,
  run_command, write_file,
}
import ../main { Invocation, finished, lower, upper, with_cruise, with_tool }
import ../ship

test "two runs at once act as if one ran after the other" (first: Invocation, second: Invocation)
    with scenarios {
  set_time_limit(120s)
  with_cruise(() => check_concurrent(first.arguments, second.arguments))
}

test "a crash or a failing disk loses no part" with scenarios {
  set_time_limit(120s)
  run = each(Invocation.finishing, :conflicting, :discard_part, :discard_cast)
  with_cruise(() => check_all_or_nothing(run.arguments, reads: ["status cruise"]))
}

test "discarding a cast whose archive is lost can be run again after a crash" with scenarios {
  set_time_limit(120s)
  with_cruise(() => {
    remove_file("cruise/archive/7.json")
    check_all_or_nothing("discard cruise 7", reads: ["status cruise"])
  })
}

test "a crash or a failing disk never lets a sound archive's cast be discarded" with scenarios {
  set_time_limit(120s)
  with_cruise(() => {
    simulate(() => { _ = run_command("discard cruise 7") })
    expect run_command("status cruise").stdout.starts_with(finished)
    expect read_file("cruise/profiles/7.csv") is not none
  })
}

test "after a crash, the next run leaves no profile of a held or discarded cast" with scenarios {
  set_time_limit(120s)
  cut_short = each(Invocation.finishing, :discard_part)
  next = each("read cruise other", "discard cruise 8", "discard cruise 9")
  with_cruise(() => {
    write_file("other", ship.part(8, 1, 2, "6,20,35"))
    simulate(() => { _ = run_command(cut_short.arguments) })

    // A cast can't be discarded if the first run did finish it.
    result = run_command(next)
    expect result.exit_code == 0 or result.stderr.ends_with(" isn't held\n")
    power_loss()

    status = run_command("status cruise").stdout
    for cast in 7..=10 {
      is_finished = status.lines().any(line => {
        line.starts_with("cast {cast}: ") and not line.contains("held")
      })

      expect (read_file("cruise/profiles/{cast}.csv") is not none) == is_finished
    }
  })
}

test "a first read can be run again, wherever it was cut short" with scenarios {
  set_time_limit(120s)
  with_tool(() => {
    write_file("first", upper() + lower() + ship.part(8, 1, 2, "5,20,35"))
    simulate(() => { _ = run_command("read cruise first") })

    expected = "{finished}cast 8: held: missing part 2 of 2\n"
    expect run_command("read cruise first").stdout == expected
    power_loss()
    expect run_command("status cruise") == CommandResult { stdout: expected }
  })
}
