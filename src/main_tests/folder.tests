// The worker's folder: saving to it, having it alone, and finding it damaged or replaced.
import io
import sim
import server/scenarios {
  read_file, read_file_bytes, run_command, set_disk_fault, start_command, wait, write_file,
}
import ../main { run_worker, say, with_tool }
import ./wire {
  call, callback, cancel, ended, free, helper, kinds_in, orders_in, owed_in, queued_in,
}

// As `mv line old && cp -a old line` does.
fn replace_folder() {
  io.rename("line", "old")
  io.make_private_folders("line")
  if read_file_bytes("old/line") is some(saved) { write_file("line/line", saved) }
}

test "news that brings no order is saved too" with scenarios {
  with_tool(() => {
    process = start_command("run line")
    say(process, [callback("ann", "0101"), call("bob", "c1")])
    say(process, [cancel("ann")])
    say(process, [ended("c1")])
    process.signal(:kill)
    wait(1s)
    expect kinds_in(process.stdout()) == "queued queued canceled"
    expect run_command("report line").stdout
      .ends_with("Hung up without a callback: 1\nCallbacks still owed: 0\n")
  })
}

test "a promise that can't be saved isn't made" with scenarios {
  with_tool(() => {
    process = start_command("run line")
    wait(1s)
    set_disk_fault(:full)
    say(process, [callback("ann", "0101"), free("kim")])
    expect process.wait_for_exit(1s) == 1 and process.stdout() == ""
  })
}

test "whatever fails during a save, the line is the old one or the new one" with scenarios {
  with_tool(() => {
    _ = run_worker([call("bob", "c1")])

    // Her hours are far off, so that the report's `earliest` doesn't move as the clock runs.
    asked = callback("ann", "0101", "23:00-24:00")
    scenarios.check_all_or_nothing("run line", "{asked}\n", reads: ["report line"])
  })
}

test "a second worker is turned away, but a report can be read meanwhile" with scenarios {
  with_tool(() => {
    say(start_command("run line"), [callback("ann", "0101")])
    second = run_worker([call("bob", "c1")])
    expect second.exit_code == 1 and second.stderr.contains("another worker")
    expect run_command("report line").stdout.contains("Callbacks still owed: 1")
  })
}

test "there's no report on a folder that no worker has used" with scenarios {
  with_tool(() => {
    result = run_command("report line")
    expect result.exit_code == 1 and result.stderr.contains("no worker") and result.stdout == ""
  })
}

test "a damaged line is left alone" with scenarios {
  with_tool(() => {
    write_file("line/line", "nonsense")
    result = run_worker([free("kim")])
    expect result.exit_code == 1 and result.stderr.contains("damaged") and result.stdout == ""
    expect read_file("line/line") == "nonsense"
  })
}

test "a saved line whose hours have been damaged isn't dialed from" with scenarios {
  with_tool(() => {
    _ = run_worker([callback("ann", "0101", "19:00-24:00")])
    saved = read_file_bytes("line/line") else panic("the line was saved")
    write_file("line/line", saved.replace("19:00-", "09:00-"))
    result = run_worker([free("kim")])
    expect result.exit_code == 1 and result.stderr.contains("damaged") and result.stdout == ""
  })
}

test "a saved line is refused if any byte is changed, or it's cut short" with scenarios {
  with_tool(() => {
    process = start_command("run line")
    say(process, [
      call("bob", "c1"),
      free("kim"),
      callback("ann", "0101"),
      call("ann", "c2", [helper("relative", "son")]),
      free("lee"),
    ])
    process.signal(:kill)
    saved = read_file_bytes("line/line") else panic("the line was saved")
    expect run_command("report line").exit_code == 0
    for at in 0..saved.size {
      for damaged in [concat([saved[..at], [saved[at] ^ 1], saved[at + 1..]]), copy saved[..at]] {
        write_file("line/line", damaged)
        expect run_command("report line").stderr.contains("damaged")
      }
    }
  })
}

test "a worker whose folder has been replaced stops, and the next one's promises are kept"
    with scenarios {
  with_tool(() => {
    first = start_command("run line")
    say(first, [callback("ann", "0101")])
    replace_folder()
    second = run_worker([callback("bob", "0202")])
    expect queued_in(second.stdout) == ["bob #2 behind 1: 2027-03-01 09:00"]

    left = read_file_bytes("old/line")
    match each("event", "signal", "end") {
      "event" => say(first, [callback("cy", "0303")])
      "signal" => first.signal(:term)
      else => first.close_input()
    }

    expect first.wait_for_exit(1s) == 1 and first.stderr().contains("replaced")
    expect kinds_in(first.stdout()) == "queued" and read_file_bytes("old/line") == left
    expect owed_in(run_worker([]).stdout).map(owed => owed.caller) == ["ann", "bob"]
  })
}

test "whenever the folder is replaced, all that either worker has confirmed is kept"
    with scenarios {
  with_tool(() => {
    _ = run_worker([callback("di", "0404")])
    operation = each(1..=100)
    (first, second) = sim.pause_at_file_operation(
      operation,
      1m,
      () => run_worker([callback("ann", "0101"), cancel("di")]),
      _ => {
        replace_folder()
        run_worker([callback("bob", "0202")])
      },
    )

    if operation == 100 { expect second is none }  // So no operation was left out.
    owed = owed_in(run_worker([]).stdout).map(entry => entry.caller)
    expect owed.has("bob") == (second is not none)
    for order in orders_in(first.stdout) {
      if order is :queued(queued) { expect owed.has(queued.caller) }
      if order is :canceled(canceled) { expect not owed.has(canceled.caller) }
    }

    // If it was replaced as the lock was being taken, the first worker is turned away.
    if first.exit_code != 0 {
      is_turned_away = first.stdout == "" and first.stderr.contains("another worker")
      expect first.exit_code == 1 and (is_turned_away or first.stderr.contains("replaced"))
    }
  })
}
