// These tests run the real main on a simulated machine, and play the switch.
import codec
import io
import server/scenarios {
  CommandResult, HostProcess, power_loss, read_file, read_file_bytes, run_command, set_disk_fault,
  start_command, wait, write_file,
}
import sim
import ./board { Board }
import ./helpers { minute, windows }
import ./main_tests/wire {
  dials_in, kinds_in, orders_in, owed_in, queued_in, answered, away, call, callback, cancel,
  cut_off, ended, free, helped, helper, postpone,
}

fn with_tool(scene: fn()) {
  scenarios.run(main, autostart: false, settings: ["TZ=UTC"], scene)
}

fn say(process: HostProcess, lines: [Text]) {
  process.type_text(lines.join("\n") + "\n")
  wait(100ms)
}

// Runs a worker on the folder "line" until it has read the lines.
fn run_worker(lines: [Text], options: Str = "") -> CommandResult {
  run_command("run line {options}", input: lines.map(line => "{line}\n").join(""))
}

// Says the lines, and obeys the orders that they bring.
fn exchange(edit board: Board, process: HostProcess, lines: [Text]) {
  heard = process.stdout().size
  for line in lines { board.note(line) }
  say(process, lines)
  board.obey(orders_in(process.stdout()[heard..]))
}

// Says the lines, and gives a retry a second to begin. Returns the dials and misses that follow, in
// short, with the seconds that each dial is to ring for.
fn tries_after(process: HostProcess, lines: [Text]) -> Text {
  (heard, began) = (process.stdout().size, Clock.now())
  say(process, lines)
  at_once = orders_in(process.stdout()[heard..]).size
  wait(1s)
  var told = List<Text>()
  for at, order in orders_in(process.stdout()[heard..]) {
    if order is :dial(dial) {
      ring = dial.ring_until - if at < at_once { began } else { began + 1s }
      told.push("{dial.call} {dial.role.name} {dial.phone} {ring.seconds()}")
    } else if order is :missed(missed) {
      how_long = if missed.retry_after is none { " for today" } else { "" }
      told.push("missed {missed.role.name}{how_long}")
    }
  }

  told.join(", ")
}

// Puts a saved line, given in base64, in the folder "line".
fn restore_line(encoded: Str) {
  write_file("line/line", codec.from_base64(encoded.replace("\n", "")) else panic("that's base64"))
}

test "the worker answers events as they come, and retries by the clock" with scenarios {
  with_tool(() => {
    process = start_command("run line --retry-after 1m")
    say(process, [callback("ann", "0101"), free("kim")])
    expect kinds_in(process.stdout()) == "queued set_aside dial"
    wait(190s)
    say(process, [answered("out-1-2")])
    process.close_input()
    expect process.wait_for_exit(1s) == 0
    expect kinds_in(process.stdout())
      == "queued set_aside dial hang_up missed release set_aside dial connect report"
  })
}

test "a signal stops the ringing, and reports what's owed" with scenarios {
  with_tool(() => {
    process = start_command("run line")
    say(process, [callback("ann", "0101"), free("kim")])
    is_ctrl_c = each(false, true)
    process.signal(if is_ctrl_c { :int } else { :term })
    expect process.wait_for_exit(1s) == if is_ctrl_c { 130 } else { 143 }
    expect kinds_in(process.stdout()) == "queued set_aside dial report hang_up release"
    expect orders_in(process.stdout())[3] is :report(last) and last.owed.size == 1
  })
}

test "a line may come in pieces, with the clock running between them" with scenarios {
  with_tool(() => {
    process = start_command("run line")
    line = call("bob", "c1")
    process.type_text(line[..20])
    wait(5s)
    say(process, [copy line[20..], free("kim")])
    expect kinds_in(process.stdout()) == "queued connect"
  })
}

test "a last line with no newline is taken in and saved" with scenarios {
  with_tool(() => {
    expect kinds_in(run_command("run line", input: callback("ann", "0101")).stdout)
      == "queued report"
    expect run_command("report line").stdout.contains("Callbacks still owed: 1")
  })
}

test "a bad line is refused, and the rest still count" with scenarios {
  with_tool(() => {
    result =
      run_command("run line", input: concat(["nonsense\n\n", [0xff], "\n", call("bob", "c1")]))
    expect result.exit_code == 0 and kinds_in(result.stdout) == "refused refused queued report"
  })
}

test "the worker fails if nobody takes its orders" with scenarios {
  with_tool(() => {
    process = start_command("run line")
    process.close_output()
    say(process, [call("bob", "c1")])
    expect process.wait_for_exit(1s) == 1
  })
}

test "a wrong option is refused" with scenarios {
  with_tool(() => {
    for wrong in [
      "--open 17:00-09:00",
      `--open "2099-03-05 09:00-17:00"`,
      `--open "Mon-Mon 09:00-17:00"`,
      "--tries 0",
      "--retry-after 0s",
    ] {
      expect run_command("run line {wrong}").exit_code == 2
    }
  })
}

test "after a kill or a power cut, the ring is stopped and the place is still first"
    with scenarios {
  with_tool(() => {
    first = start_command("run line")
    say(first, [callback("ann", "0101"), call("bob", "c1"), free("kim")])
    if each(true, false) { first.signal(:kill) } else { power_loss() }
    wait(1s)
    second = start_command("run line")
    say(second, [call("bob", "c1"), free("kim")])
    expect kinds_in(second.stdout()) == "hang_up release queued set_aside dial"
    expect orders_in(second.stdout())[4] is :dial(dial) and dial.call == "out-1-2"
  })
}

test "a restart asks how a conversation went, rather than guessing" with scenarios {
  with_tool(() => {
    first = start_command("run line")
    say(first, [call("bob", "c1"), free("kim")])
    first.signal(:kill)
    wait(1s)
    result = run_worker([cut_off("bob"), call("bob", "c1")])
    expect kinds_in(result.stdout) == "ask_outcome queued report"
    expect result.stdout.contains(`"ticket":1`)
  })
}

test "a promise that can't be saved isn't made" with scenarios {
  with_tool(() => {
    process = start_command("run line")
    wait(1s)
    set_disk_fault(:full)
    say(process, [callback("ann", "0101"), free("kim")])
    expect process.wait_for_exit(1s) == 1 and process.stdout() == ""
  })
}

test "whatever fails during a save, the line is the old one or the new one" with scenarios {
  with_tool(() => {
    _ = run_worker([call("bob", "c1")])

    // Her hours are far off, so that the report's `earliest` doesn't move as the clock runs.
    asked = callback("ann", "0101", "23:00-24:00")
    scenarios.check_all_or_nothing("run line", "{asked}\n", reads: ["report line"])
  })
}

test "a second worker is turned away, but a report can be read meanwhile" with scenarios {
  with_tool(() => {
    say(start_command("run line"), [callback("ann", "0101")])
    second = run_worker([call("bob", "c1")])
    expect second.exit_code == 1 and second.stderr.contains("another worker")
    expect run_command("report line").stdout.contains("Callbacks still owed: 1")
  })
}

test "the closing report comes by the clock, and can be read again" with scenarios {
  with_tool(() => {
    process = start_command("run line")
    say(process, [callback("ann", "0101")])
    scenarios.move_clock(24h)
    wait(2s)
    expect orders_in(process.stdout())[1] is :report(closing) and closing.is_final
    expect run_command("report line").stdout.contains("at closing")
  })
}

test "a damaged line is left alone" with scenarios {
  with_tool(() => {
    expect run_command("report line").exit_code == 1
    write_file("line/line", "nonsense")
    expect run_worker([]).stderr.contains("damaged")
    expect read_file("line/line") == "nonsense"
  })
}

test "after a restart nobody is rung until an adviser says that they're free" with scenarios {
  with_tool(() => {
    first = start_command("run line")
    say(first, [callback("ann", "0101"), free("kim")])
    first.signal(each(:kill, :term))
    wait(1s)
    second = start_command("run line")
    wait(1m)
    expect not kinds_in(second.stdout()).contains("dial")
    say(second, [free("kim")])
    expect kinds_in(second.stdout()).ends_with("set_aside dial")
  })
}

// The simulated clock starts just after 09:00 UTC on 1 March, which is 23:00 the day before here.
test "agreed hours, opening hours and the report's date go by the local clock" with scenarios {
  scenarios.run(main, autostart: false, settings: ["TZ=HST10"], () => {
    process = start_command("run line --open 08:00-23:30")
    say(process, [
      callback("ann", "0101", "08:00-12:00"),
      callback("bob", "0202", "22:00-24:00"),
      free("kim"),
    ])
    expect orders_in(process.stdout()).last() is some(:dial(dial)) and dial.phone == "0202"
    scenarios.move_clock(30m)
    wait(2s)
    reports = run_command("report line").stdout
    expect reports.contains("2027-02-28, at closing") and reports.contains("2027-02-28, so far")
  })
}

test "news that brings no order is saved too" with scenarios {
  with_tool(() => {
    process = start_command("run line")
    say(process, [callback("ann", "0101"), call("bob", "c1")])
    say(process, [cancel("ann")])
    say(process, [ended("c1")])
    process.signal(:kill)
    wait(1s)
    expect kinds_in(process.stdout()) == "queued queued canceled"
    expect run_command("report line").stdout
      .ends_with("Hung up without a callback: 1\nCallbacks still owed: 0\n")
  })
}

test "a phone gets as many tries in a day as the option says" with scenarios {
  with_tool(() => {
    tries = each(1, 2)
    process = start_command("run line --tries {tries} --retry-after 1s")
    say(process, [callback("ann", "0101"), free("kim")])
    wait(10m)
    expect orders_in(process.stdout()).count(order => order is :dial(_)) == tries
  })
}

test "a phone is still hung up if the switch went down before it heard the order" with scenarios {
  with_tool(() => {
    first = start_command("run line")
    say(first, [callback("ann", "0101"), free("kim")])
    first.close_output()
    first.close_input()
    expect first.wait_for_exit(1s) == 1
    expect kinds_in(run_worker([]).stdout) == "hang_up release report"
  })
}

// A morning with each way that an event can end a call, or put one through.
const morning: List<Text> = [
  call("bob", "c1"),
  free("kim"),
  call("ann", "c2", [helper("relative", "son")]),
  callback("ann", "0101"),
  ended("c2"),
  free("lee"),
  answered("out-2-2"),
  ended("out-2-1"),
  call("ann", "c2", [helper("relative", "son")]),
  call("ann", "c2", [helper("relative", "aunt")]),
  away("lee"),
  free("lee"),
  answered("out-2-5"),
  cut_off("ann"),
  ended("c2"),
  free("lee"),
  answered("out-2-6"),
  cancel("ann"),
]

type Outage = next_event | signal | rings_run_out

test "whichever orders are lost, the next worker puts the switch right" with scenarios {
  set_time_limit(120s)
  with_tool(() => {
    var board = Board {}
    lost = each(0..morning.size)
    first = start_command("run line")
    for line in morning[..lost] { exchange(edit board, first, [line]) }

    first.close_output()
    outage = each(Outage.all)
    match outage {
      :next_event => exchange(edit board, first, [morning[lost]])
      :signal => first.signal(:term)
      :rings_run_out => wait(3m)
    }

    first.close_input()
    expect first.wait_for_exit(1s) == if outage is :signal { 143 } else { 1 }

    // Another worker may come and go before anybody listens.
    if each(false, true) {
      unheard = start_command("run line")
      unheard.close_output()
      unheard.close_input()
      expect unheard.wait_for_exit(1s) == 1
    }

    next = start_command("run line")
    exchange(edit board, next, [])
    repeats = board.take_repeats()
    exchange(edit board, next, repeats)
    holding = copy board.holding
    exchange(
      edit board,
      next,
      if each(false, true) { board.news().reversed() } else { board.news() },
    )
    expect board.dialed.is_empty() and board.kept.is_empty()

    // Whoever was holding still is, and is put through once they need nobody else.
    expect board.holding == holding
    for id, caller in holding {
      exchange(edit board, next, [call(caller, id, helpers: []), free("max")])
      expect board.talking.has(caller)
    }
  })
}

test "a caller whose connection never got out isn't hung up on after the restart" with scenarios {
  with_tool(() => {
    first = start_command("run line")
    say(first, [call("bob", "c1")])
    first.close_output()
    say(first, [free("kim")])
    expect first.wait_for_exit(1s) == 1

    second = start_command("run line")
    never_began = cut_off("bob")
    say(
      second,
      if each(true, false) {
        [call("bob", "c1"), never_began]
      } else {
        [never_began, call("bob", "c1")]
      },
    )
    say(second, [free("kim")])
    expect kinds_in(second.stdout()) == "ask_outcome queued connect"
  })
}

test "a saved line whose hours have been damaged isn't dialed from" with scenarios {
  with_tool(() => {
    _ = run_worker([callback("ann", "0101", "19:00-24:00")])
    saved = read_file_bytes("line/line") else panic("the line was saved")
    write_file("line/line", saved.replace("19:00-", "09:00-"))
    result = run_worker([free("kim")])
    expect result.exit_code == 1 and result.stderr.contains("damaged") and result.stdout == ""
  })
}

test "a saved line is refused if any byte is changed, or it's cut short" with scenarios {
  with_tool(() => {
    process = start_command("run line")
    say(process, [
      call("bob", "c1"),
      free("kim"),
      callback("ann", "0101"),
      call("ann", "c2", [helper("relative", "son")]),
      free("lee"),
    ])
    process.signal(:kill)
    saved = read_file_bytes("line/line") else panic("the line was saved")
    expect run_command("report line").exit_code == 0
    for at in 0..saved.size {
      for damaged in [concat([saved[..at], [saved[at] ^ 1], saved[at + 1..]]), copy saved[..at]] {
        write_file("line/line", damaged)
        expect run_command("report line").stderr.contains("damaged")
      }
    }
  })
}

// Ann's callback for 09:00-12:00, as it was saved before the file had a checksum.
const earlier_line = """
  gr80u4eClxcMRkswMDowMC0yNDowMILmGgmjAxsARsMjh/wBdAtrZZl9rstH2PHfoQV3Eqcxa+sq+uv7wHLo
  4KEF5j31wl3WKtcg+sCSlADAkgzA+WODywWZZoK3YUswOTowMC0xMjowMEQwMTAxGC2DqxySlPLWHnVK2R2Y
  ZAZDYW5uAQDgAYdfEMw/IkjGjQ3g+uPr+4PMIUXk2vAAAACDzCFF5NrwAAAAAACDzCFF5NrwAAAAAACCGwxB
  nmBgGVtRgRsMYA==
  """

test "a line that an earlier version saved is taken over" with scenarios {
  with_tool(() => {
    restore_line(earlier_line)
    expect run_worker([]).exit_code == 0
    expect run_command("report line").stdout
      .contains("ann     0101         0       0  2027-03-01 09:00  09:00-12:00")
  })
}

// Bob is talking on out-1-1, and the number that Ann shares is ringing twice, as a worker left them
// before calls were shared.
const unshared_line = """
  bGluZQc+//GDvzSTXruHgpcXDEZLMDA6MDAtMjQ6MDCC5hoJowMbAEbDI2CH/AF0C2tlmX2uy0fY8d+iBncS
  pzHzqWvrKvrr+8HznkNraW3g4KEF5j31wl3WKtcg+sCSlADBOS6DqxxYN9iAHgrEa7mYZAZHb3V0LTEtMQHA
  +WODywWZZoK3YUswMDowMC0yNDowMEQwMjAyGC2DqxySlPLWHuKCXLmYZAZDYm9iAQHCG0ZDbGVlAeDgogXm
  PfXCXdYq1yD6wJKUAMFnAoOrHFg3+pse4oJcuZhkBkdvdXQtMi0xHuKQg8CYZAbA+WODywWZZoK3YUswMDow
  MC0yNDowMEQwMTAxGC3An20AwWcCg6scWDf6mx7igly5mGQGR291dC0yLTIe4pCDwJhkBsD5Y4PLBZlmgrdh
  SzAwOjAwLTI0OjAwRDAxMDEYLYOrHJKU8tYe4oJcuZhkBkNhbm4CAuACh18QzD8iSMaNDeD64+v7g8whReTa
  8AAAAIPMIUXk2vAAAQAAAIPMIUXk2vAAAQAAA4IbDEGeYGJEMDIwMoFXROoBKEEPABlbUYEbDGRDa2ltg8Vw
  Zo1L3cHznh4KxGu5mGQGgVdEQIFXREBDbGVlg8VwZo1L3cFodx7igly5mGQGgVdEQIFXREA=
  """

test "so are the calls that an earlier version left" with scenarios {
  with_tool(() => {
    restore_line(unshared_line)
    process = start_command("run line")
    say(process, [cut_off("bob"), free("kim"), free("lee")])
    expect kinds_in(process.stdout())
      == "ask_outcome hang_up hang_up release report hang_up set_aside dial set_aside dial"
  })
}

test "a phone that's shared is dialed once, for as long as the slower of them needs"
    with scenarios {
  with_tool(() => {
    began = Clock.now()
    husband = helper("relative", "0101", answer_seconds: 90)
    asked = callback("ann", "0101", answer_seconds: 45, helpers: [husband])
    result = run_worker([asked, free("kim")])
    expect result.exit_code == 0
    expect kinds_in(result.stdout) == "queued set_aside dial report hang_up release"
    given = orders_in(result.stdout)
    expect given[2] is :dial(dial)
      and (dial.call, dial.phone, dial.role) == ("out-1-1", "0101", :caller)
      and (dial.ring_until - began).seconds() == 210
    expect given[3] is :report(last) and last.tally.dials == 1
  })
}

test "new hours are taken even if they can't be met, and others are asked for" with scenarios {
  with_tool(() => {
    open = "--open 09:00-17:00"
    evenings = callback("ann", "0101", "19:00-20:00")
    first = run_worker([callback("ann", "0101", "10:00-13:00"), evenings], open)
    first_in_line = `{"order":"queued","caller":"ann","ticket":1,"ahead":0`
    expect first.stdout.lines()[..3] == [
      first_in_line + `,"earliest":"2027-03-01 10:00"}`,
      first_in_line + "}",
      `{"order":"ask_hours","caller":"ann"}`,
    ]
    expect first.exit_code == 0 and kinds_in(first.stdout) == "queued queued ask_hours report"
    expect owed_in(first.stdout).map(owed => (owed.caller, owed.hours, owed.has_common_hours))
      == [("ann", windows("19:00-20:00"), false)]

    afternoons = callback("ann", "0101", "14:00-16:00")
    second = run_worker([callback("bob", "0202", "19:00-20:00"), afternoons], open)
    expect second.exit_code == 0 and kinds_in(second.stdout) == "refused queued report"
    expect second.stdout.lines()[1] == first_in_line + `,"earliest":"2027-03-01 14:00"}`
    expect owed_in(second.stdout).map(owed => (owed.caller, owed.hours, owed.has_common_hours))
      == [("ann", windows("14:00-16:00"), true)]
  })
}

test "nobody is rung in hours that they've withdrawn" with scenarios {
  with_tool(() => {
    process = start_command("run line --open 09:00-17:00")
    say(process, [callback("ann", "0101", "09:00-13:00"), free("kim")])
    say(process, [callback("ann", "0101", "19:00-20:00")])
    wait(20m)
    expect kinds_in(process.stdout()) == "queued set_aside dial hang_up queued ask_hours release"
  })
}

test "the report judges who can be rung by the last worker's opening hours" with scenarios {
  with_tool(() => {
    _ = run_worker([callback("ann", "0101", "19:00-20:00")])
    expect run_command("report line").stdout.ends_with("19:00-20:00\n")
    _ = run_worker([], "--open 09:00-17:00")
    expect run_command("report line").stdout.ends_with("19:00-20:00 (no time suits everyone)\n")
    _ = run_worker([], "--open 09:00-21:00")
    expect run_command("report line").stdout.ends_with("19:00-20:00\n")
  })
}

// The simulated clock starts on a Monday.
test "on its other days the line stays closed, and makes no closing report" with scenarios {
  with_tool(() => {
    process = start_command(`run line --open "Sat-Mon 00:00-24:00"`)
    var days = List<Text>()
    for day in 0..8 {
      heard = process.stdout().size
      if day == 1 { say(process, [callback("ann", "0101"), free("kim")]) }
      wait(2s)
      days.push(kinds_in(process.stdout()[heard..]))
      if day == 5 { say(process, [cancel("ann")]) }
      scenarios.move_clock(24h)
    }

    expect days == ["", "report queued", "", "", "", "set_aside dial", "report", "report"]
  })
}

test "a caller who rings before their time is served, and their helper is rung" with scenarios {
  with_tool(() => {
    relative = helper("relative", "0202")
    asked = callback("ann", "0101", helpers: [relative], not_before: "2099-03-05 14:00")
    result = run_worker([asked, free("kim"), call("ann", "c1")])
    expect result.exit_code == 0
    expect kinds_in(result.stdout) == "queued queued set_aside dial report hang_up release"
    expect queued_in(result.stdout) == ["ann #1 behind 0: 2099-03-05 14:00", "ann #1 behind 0: -"]
    expect orders_in(result.stdout)[3] is :dial(dial)
      and (dial.call, dial.phone, dial.role) == ("out-1-1", "0202", :relative)
      and (dial.caller, dial.adviser) == ("ann", "kim")
  })
}

// The simulated clock starts at 23:00 on 28 February here.
test "the time is local, and lasts through a closing and a restart" with scenarios {
  scenarios.run(main, autostart: false, settings: ["TZ=HST10"], () => {
    _ = run_worker([callback("ann", "0101", not_before: "2027-03-01 08:00")])
    process = start_command("run line")
    say(process, [free("kim")])
    scenarios.move_clock(8h + 58m)
    wait(1m)
    expect kinds_in(process.stdout()) == "report"
    wait(1m)
    expect kinds_in(process.stdout()) == "report set_aside dial"
  })
}

test "the earliest minute suits the line, the caller and their relative" with scenarios {
  with_tool(() => {
    open = `--open "Mon-Fri 09:00-17:00"`
    asked = callback(
      "ann",
      "0101",
      "Tue 14:00-16:00, Thu-Sat 08:00-10:00",
      helpers: [helper("relative", "0202", "Fri-Tue 09:30-15:00")],
      not_before: "2099-03-05 09:00",
    )
    first = run_worker([asked], open)
    expect first.exit_code == 0 and kinds_in(first.stdout) == "queued report"
    expect queued_in(first.stdout) == ["ann #1 behind 0: 2099-03-06 09:30"]
    expect owed_in(first.stdout).map(owed => owed.earliest) == [minute("2099-03-06 09:30")]

    later = "2099-03-06 09:59"
    second = run_worker([postpone("ann", later), postpone("bob", later)], open)
    expect second.exit_code == 0 and kinds_in(second.stdout) == "queued refused report"
    expect queued_in(second.stdout) == ["ann #1 behind 0: 2099-03-10 14:00"]

    printed = run_command("report line")
    expect printed.exit_code == 0
      and printed.stdout.lines().last_items(2) == [
        "ticket  caller  phone  helpers  misses  earliest          hours",
        "     1  ann     0101         1       0  2099-03-10 14:00  Tue 14:00-16:00, Thu-Sat 08:00-10:00",
      ]
  })
}

test "a later caller goes past, until the first postpones to a time that has gone" with scenarios {
  with_tool(() => {
    ann = callback("ann", "0101", not_before: "2099-03-05 14:00")
    first = run_worker([ann, callback("bob", "0303"), free("kim")])
    expect first.exit_code == 0
    expect dials_in(first.stdout).map(dial => (dial.call, dial.caller, dial.adviser))
      == [("out-2-1", "bob", "kim")]
    expect kinds_in(first.stdout) == "queued queued set_aside dial report hang_up release"
    expect queued_in(first.stdout)
      == ["ann #1 behind 0: 2099-03-05 14:00", "bob #2 behind 1: 2027-03-01 09:00"]

    second = run_worker([postpone("ann", "2020-01-06 09:00"), free("kim")])
    expect second.exit_code == 0
    expect dials_in(second.stdout).map(dial => (dial.call, dial.caller, dial.adviser))
      == [("out-1-1", "ann", "kim")]
    expect kinds_in(second.stdout) == "hang_up release queued set_aside dial report hang_up release"
    expect queued_in(second.stdout) == ["ann #1 behind 0: 2027-03-01 09:00"]
  })
}

test "a ring may cross from one date to the next, and hours with no room are asked for again"
    with scenarios {
  with_tool(() => {
    result = run_worker([
      callback("ann", "0101", "2099-03-05 23:59-24:00, 2099-03-06 00:00-00:05"),
      callback("bob", "0303", "2099-03-05 23:59-24:00"),
      callback("cy", "0404", "2020-01-06 10:00-12:00"),
      callback("di", "0505", "2099-02-29 10:00-12:00"),
      callback("ed", "0606", "tue 10:00-12:00"),
      postpone("ann", "2099-03-06 00:04"),
    ])
    expect result.exit_code == 0

    // Lines that can't be read are refused before the others are taken in.
    expect kinds_in(result.stdout)
      == "refused refused queued refused refused queued ask_hours report"
    reasons = orders_in(result.stdout).filter_map(order => {
      if order is :refused(refused) { some(refused.reason) } else { none }
    })

    expect reasons[..2].all(reason => reason.contains("must be hours"))
    expect reasons[2..].all(reason => reason.contains("never open"))
    expect queued_in(result.stdout) == ["ann #1 behind 0: 2099-03-05 23:59", "ann #1 behind 0: -"]
    expect owed_in(result.stdout).map(owed => (owed.caller, owed.hours, owed.has_common_hours))
      == [("ann", windows("2099-03-05 23:59-24:00, 2099-03-06 00:00-00:05"), false)]
    expect result.stdout.count("earliest") == 1
  })
}

test "postponing ends an attempt with no miss, but not while the caller is on the line"
    with scenarios {
  with_tool(() => {
    process = start_command("run line")
    captioner = helper("captioner", "18001")
    say(process, [callback("ann", "0101", helpers: [captioner]), free("kim")])
    expect dials_in(process.stdout()).map(dial => (dial.call, dial.caller, dial.adviser))
      == [("out-1-1", "ann", "kim"), ("out-1-2", "ann", "kim")]
    has_answered = each(false, true)
    if has_answered { say(process, [answered("out-1-1")]) }

    heard = process.stdout().size
    say(process, [postpone("ann", "2099-03-05 14:00")])
    if has_answered {
      expect kinds_in(process.stdout()[heard..]) == "queued"
      say(process, [ended("out-1-1")])
    }

    wait(20m)
    expect process.stdout()[heard..].lines()
      == [
        `{"order":"queued","caller":"ann","ticket":1,"ahead":0,"earliest":"2099-03-05 14:00"}`,
        `{"order":"hang_up","call":"out-1-1"}`,
        `{"order":"hang_up","call":"out-1-2"}`,
        `{"order":"release","caller":"ann"}`,
      ].filter(line => not (has_answered and line.contains("out-1-1")))
  })
}

test "the other phone is reported, and only a callback replaces it" with scenarios {
  with_tool(() => {
    ann = callback("ann", "0101", other_phone: "0770")
    first = run_worker([ann, callback("bob", "0303"), free("kim")])
    expect first.exit_code == 0
    expect dials_in(first.stdout).map(dial => (dial.call, dial.caller, dial.adviser))
      == [("out-1-1", "ann", "kim")]
    expect orders_in(first.stdout)[3] is :dial(dial) and dial.phone == "0101"
    expect owed_in(first.stdout).map(owed => (owed.caller, owed.phone, owed.other_phone))
      == [("ann", "0101", "0770"), ("bob", "0303", none)]
    expect first.stdout.count("other_phone") == 1

    printed = run_command("report line")
    expect printed.exit_code == 0
      and printed.stdout.lines().last_items(3) == [
        "ticket  caller  phone       helpers  misses  earliest          hours",
        "     1  ann     0101, 0770        0       0  2027-03-01 09:00  00:00-24:00",
        "     2  bob     0303              0       0  2027-03-01 09:00  00:00-24:00",
      ]

    third = run_worker([
      postpone("ann", "2099-03-05 14:00"),
      call("ann", "c1"),
      callback("bob", "0303", other_phone: "0880"),
    ])
    expect third.exit_code == 0
    expect queued_in(third.stdout) == [
      "ann #1 behind 0: 2099-03-05 14:00",
      "ann #1 behind 0: -",
      "bob #2 behind 1: 2027-03-01 09:00",
    ]
    expect owed_in(third.stdout).map(owed => (owed.caller, owed.phone, owed.other_phone))
      == [("ann", "0101", "0770"), ("bob", "0303", "0880")]

    fourth = run_worker([
      callback("ann", "0101"),
      callback("cy", "0404", other_phone: "0404"),
      callback("di", "0505", other_phone: " "),
    ])
    expect fourth.exit_code == 0 and kinds_in(fourth.stdout) == "refused queued queued report"
    expect orders_in(fourth.stdout)[0] is :refused(refused)
      and refused.reason.contains("can't be blank")
    expect queued_in(fourth.stdout)[1] == "cy #3 behind 2: 2027-03-01 09:00"
    expect owed_in(fourth.stdout).map(owed => (owed.caller, owed.phone, owed.other_phone))
      == [("ann", "0101", none), ("bob", "0303", "0880"), ("cy", "0404", none)]
  })
}

test "two numbers are rung by turns, from the same tries" with scenarios {
  with_tool(() => {
    process = start_command("run line --retry-after 1s")
    expect tries_after(process, [callback("ann", "0101", other_phone: "0770"), free("kim")])
      == "out-1-1 caller 0101 120"
    expect tries_after(process, [ended("out-1-1")]) == "missed caller, out-1-2 caller 0770 180"
    expect tries_after(process, [ended("out-1-2")]) == "missed caller, out-1-3 caller 0101 240"
    expect tries_after(process, [ended("out-1-3")]) == "missed caller for today"
    wait(1h)
    expect dials_in(process.stdout()).size == 3
  })
}

test "a helper's miss doesn't change which number is next" with scenarios {
  with_tool(() => {
    process = start_command("run line --retry-after 1s")
    captioner = helper("captioner", "18001")
    say(process, [callback("ann", "0101", other_phone: "0770", helpers: [captioner]), free("kim")])
    expect tries_after(process, [ended("out-1-2")])
      == "missed captioner, out-1-3 caller 0101 120, out-1-4 captioner 18001 180"
    expect tries_after(process, [ended("out-1-3")])
      == "missed caller, out-1-5 caller 0770 180, out-1-6 captioner 18001 180"
    say(process, [answered("out-1-5"), answered("out-1-6")])
    expect orders_in(process.stdout()).last() is some(:connect(connection))
      and connection.calls == ["out-1-5", "out-1-6"]
      and connection.kind is :callback
  })
}

test "nor does a restart, but new details do" with scenarios {
  with_tool(() => {
    first = start_command("run line --retry-after 1s")
    say(first, [callback("ann", "0101", other_phone: "0770"), free("kim")])
    expect tries_after(first, [ended("out-1-1")]) == "missed caller, out-1-2 caller 0770 180"
    first.signal(each(:term, :kill))
    wait(1s)
    second = start_command("run line --retry-after 1s")
    expect tries_after(second, [free("kim")]) == "out-1-3 caller 0770 180"

    heard = second.stdout().size
    expect tries_after(second, [callback("ann", "0101")]) == "out-1-4 caller 0101 120"
    output = second.stdout()[heard..]
    expect kinds_in(output) == "hang_up queued dial"
    expect output.lines()[0] == `{"order":"hang_up","call":"out-1-3"}`
    expect queued_in(output) == ["ann #1 behind 0: 2027-03-01 09:00"]
  })
}

// A machine picks up Ann's callback, and Kim gives up on it.
fn tries_after_machine(process: HostProcess, id: Str) -> Text {
  say(process, [answered(id)])
  tries_after(process, [ended(id), cut_off("ann"), free("kim")])
}

test "an answering machine uses up the caller's tries, and others are helped between them"
    with scenarios {
  with_tool(() => {
    process = start_command("run line --retry-after 1s")
    say(process, [callback("ann", "0101", other_phone: "0770"), call("bob", "c1"), free("kim")])
    expect tries_after_machine(process, "out-1-1") == "out-1-2 caller 0101 120"
    expect tries_after_machine(process, "out-1-2") == "missed caller"
    expect orders_in(process.stdout()).last() is some(:connect(connection))
      and (connection.caller, connection.adviser) == ("bob", "kim")
    expect tries_after(process, [helped("bob"), free("kim")]) == "out-1-3 caller 0770 180"
    expect tries_after_machine(process, "out-1-3") == "missed caller, out-1-4 caller 0101 240"
    expect tries_after_machine(process, "out-1-4") == "missed caller for today"
    wait(1h)
    process.close_input()
    expect process.wait_for_exit(1s) == 0 and dials_in(process.stdout()).size == 4
    expect owed_in(process.stdout()).map(owed => (owed.ticket, owed.misses_today)) == [(1, 3)]
  })
}

test "a switch that repeats what went unanswered has nobody dialed who postponed or canceled"
    with scenarios {
  with_tool(() => {
    said: List<Text> = [
      callback("ann", "0101"),
      postpone("ann", "2099-03-05 14:00"),
      callback("bob", "0202"),
      cancel("bob"),
    ]
    first = run_worker(said + [cancel("cy")])
    expect first.exit_code == 0
    expect kinds_in(first.stdout) == "queued queued queued canceled refused report"
    expect first.stdout.lines()[3] == `{"order":"canceled","caller":"bob"}`
    anns: List<Text> = ["ann #1 behind 0: 2027-03-01 09:00", "ann #1 behind 0: 2099-03-05 14:00"]
    expect queued_in(first.stdout) == anns + ["bob #2 behind 1: 2027-03-01 09:00"]
    expect owed_in(first.stdout).map(owed => (owed.caller, owed.phone, owed.other_phone))
      == [("ann", "0101", none)]

    second = run_worker(said + [free("kim")])
    expect second.exit_code == 0
    expect kinds_in(second.stdout) == "queued queued queued canceled report"
    expect queued_in(second.stdout) == anns + ["bob #3 behind 1: 2027-03-01 09:00"]
    expect owed_in(second.stdout).map(owed => (owed.caller, owed.earliest))
      == [("ann", minute("2099-03-05 14:00"))]
  })
}

type Wish = callback | postpone | bring_forward | cancel
type Mishap = lost_orders | signal | kill | full_disk

// What Ann or Bob says, and what befalls the worker just before it, if anything does.
data Remark { is_bobs: Bool, wish: Wish, mishap: Mishap? }
type Remarks = List<Remark> where it.size <= 8

fn Remark.caller(self) -> Str {
  if @is_bobs { "bob" } else { "ann" }
}

fn Remark.line(self) -> Text {
  match @wish {
    :callback => callback(@caller(), @caller())
    :postpone => postpone(@caller(), "2099-03-05 14:00")
    :bring_forward => postpone(@caller(), "2020-01-06 09:00")
    :cancel => cancel(@caller())
  }
}

// Whether the caller's last word was for a callback now.
fn wants_a_call(caller: Str, remarks: [Remark]) -> Bool {
  own = remarks.filter(remark => remark.caller() == caller).map(remark => remark.wish)
  own.last_where(wish => wish is :callback | :cancel) == Wish.callback
    and own.last() != Wish.postpone
}

fn restart(edit board: Board, last: HostProcess) -> HostProcess {
  last.close_input()
  _ = last.wait_for_exit(1s)
  set_disk_fault(:ok, optional: true)
  next = start_command("run line")
  exchange(edit board, next, [])
  repeats = board.take_repeats()
  exchange(edit board, next, repeats)
  next
}

test "whenever a worker ends, just those whose last word was for a call are dialed" (
  remarks: Remarks,
  is_restarted_late: Bool,
) with scenarios {
  with_tool(() => {
    var board = Board {}, process = start_command("run line")
    wait(1s)
    for remark in remarks {
      match remark.mishap {
        some(:lost_orders) => process.close_output()
        some(:signal) => process.signal(:term)
        some(:kill) => process.signal(:kill)
        some(:full_disk) => set_disk_fault(:full, optional: true)
        none => {}
      }

      exchange(edit board, process, [remark.line()])
      if remark.mishap is not none and not is_restarted_late {
        process = restart(edit board, process)
      }
    }

    process = restart(edit board, process)
    expect board.unanswered.is_empty()
    exchange(edit board, process, [free("kim"), free("lee")])
    expect board.kept == Set.of(
      ["ann", "bob"].filter(caller => wants_a_call(caller, remarks)).map(caller => "{caller}")
    )
  })
}

// As `mv line old && cp -a old line` does.
fn replace_folder() {
  io.rename("line", "old")
  io.make_private_folders("line")
  if read_file_bytes("old/line") is some(saved) { write_file("line/line", saved) }
}

test "a worker whose folder has been replaced stops, and the next one's promises are kept"
    with scenarios {
  with_tool(() => {
    first = start_command("run line")
    say(first, [callback("ann", "0101")])
    replace_folder()
    second = run_worker([callback("bob", "0202")])
    expect queued_in(second.stdout) == ["bob #2 behind 1: 2027-03-01 09:00"]

    left = read_file_bytes("old/line")
    match each("event", "signal", "end") {
      "event" => say(first, [callback("cy", "0303")])
      "signal" => first.signal(:term)
      else => first.close_input()
    }

    expect first.wait_for_exit(1s) == 1 and first.stderr().contains("replaced")
    expect kinds_in(first.stdout()) == "queued" and read_file_bytes("old/line") == left
    expect owed_in(run_worker([]).stdout).map(owed => owed.caller) == ["ann", "bob"]
  })
}

test "whenever the folder is replaced, all that either worker has confirmed is kept"
    with scenarios {
  with_tool(() => {
    _ = run_worker([callback("di", "0404")])
    operation = each(1..=100)
    (first, second) = sim.pause_at_file_operation(
      operation,
      1m,
      () => run_worker([callback("ann", "0101"), cancel("di")]),
      _ => {
        replace_folder()
        run_worker([callback("bob", "0202")])
      },
    )

    if operation == 100 { expect second is none }  // So no operation was left out.
    owed = owed_in(run_worker([]).stdout).map(entry => entry.caller)
    expect owed.has("bob") == (second is not none)
    for order in orders_in(first.stdout) {
      if order is :queued(queued) { expect owed.has(queued.caller) }
      if order is :canceled(canceled) { expect not owed.has(canceled.caller) }
    }

    // If it was replaced as the lock was being taken, the first worker is turned away.
    if first.exit_code != 0 {
      is_turned_away = first.stdout == "" and first.stderr.contains("another worker")
      expect first.exit_code == 1 and (is_turned_away or first.stderr.contains("replaced"))
    }
  })
}

test "calling in or new details give the tries back, though a relative's miss used the last"
    with scenarios {
  with_tool(() => {
    process = start_command("run line --retry-after 1s")
    helpers: List<Text> = [helper("relative", "0101")]
    say(process, [callback("ann", "0101", other_phone: "0770", helpers: helpers), free("kim")])
    expect tries_after(process, [ended("out-1-1")])
      == "missed caller, out-1-2 caller 0770 180, out-1-3 relative 0101 180"
    misses = tries_after(process, [ended("out-1-2"), ended("out-1-3")])
    wait(1s)

    heard = process.stdout().size
    (line, expected) = each<(Text, Text)>(
      (call("ann", "c1"), "out-1-4 relative 0101 180"),
      (
        callback("ann", "0101", other_phone: "0770", answer_seconds: 60, helpers: helpers),
        "out-1-4 caller 0101 210",
      ),
    )

    expect tries_after(process, [line]) == expected
    expect kinds_in(process.stdout()[heard..]) == "queued set_aside dial"
    expect queued_in(process.stdout()[heard..])[0].starts_with("ann #1 ")
    expect misses == "missed caller for today, missed relative for today"
  })
}

test "so does dropping a relative who missed" with scenarios {
  with_tool(() => {
    process = start_command("run line --retry-after 1s")
    relative = helper("relative", "0770")
    say(process, [callback("ann", "0101", other_phone: "0770", helpers: [relative]), free("kim")])
    _ = tries_after(process, [ended("out-1-2")])
    _ = tries_after(process, [ended("out-1-4")])
    expect tries_after(process, [ended("out-1-5")]) == "missed caller for today"
    alone = callback("ann", "0101", other_phone: "0770", helpers: [])
    expect tries_after(process, [alone]) == "out-1-7 caller 0770 180"
  })
}

// Ann has missed twice, and her relative's miss has used the last try, as a worker saved it when
// that was marked on the relative.
const marked_line = """
  bGluZZOJEG2DvzSTXruHgpcXDEZLMDA6MDAtMjQ6MDCC5hoJowMaQEIPYIf8AXQLa2WZfa7LR9jx36EIdxKn
  MWZK86mnvmvrKvrr+8By6OAA4OCiBqko5j31wl3WKtcg+kQwNzcwwJKUAsCSDMH6mx6umik+oWgGhMsFmWaQ
  f4K3YUswMDowMC0yNDowMEQwMTAxRDA3NzAYLUQwMTAxwJ9tAcCSDMAr84TLBZlmkH+Ct2FLMDA6MDAtMjQ6
  MDBEMDEwMeAYLYOrHJKU8tYeul8IPqFoBkNhbm4BA+ABh18QzD8iSMaNDeD64+v7g8whReTa8AAAAIPMIUXk
  2vAAAAADAIPMIUXk2vAAAAAAA4IbDEGeYGAZjlGBGwxiQ2tpbYPFcGaNS93BaHceul8IPqFoBoFXRECBV0RA
  """

test "a line that was saved with such a mark goes by its misses" with scenarios {
  with_tool(() => {
    restore_line(marked_line)
    process = start_command("run line")
    wait(1m)
    expect tries_after(process, [free("kim")]) == ""
    expect tries_after(process, [call("ann", "c1")]) == "out-1-4 relative 0101 180"
  })
}

test "two callers on one phone aren't dialed at once, and a third goes past" with scenarios {
  with_tool(() => {
    result = run_worker([
      callback("ann", "0101"),
      callback("bob", "0101", other_phone: "0770"),
      callback("cy", "0303"),
      free("kim"),
      free("lee"),
    ])
    expect result.exit_code == 0
    expect dials_in(result.stdout).map(dial => (dial.call, dial.phone))
      == [("out-1-1", "0101"), ("out-3-1", "0303")]
    expect not result.stdout.contains(`"set_aside","caller":"bob"`)
    expect owed_in(result.stdout).map(owed => (owed.caller, owed.misses_today))
      == [("ann", 0), ("bob", 0), ("cy", 0)]
  })
}

test "a captioner's number may be dialed twice at once, but a relative's may not" with scenarios {
  with_tool(() => {
    result = run_worker([
      callback("ann", "0101", helpers: [helper("captioner", "18001")]),
      callback("bob", "0202", helpers: [helper("captioner", "18001")]),
      callback("cy", "0303", helpers: [helper("relative", "0101")]),
      free("kim"),
      free("lee"),
      free("mo"),
    ])
    expect result.exit_code == 0
    expect dials_in(result.stdout).map(dial => (dial.call, dial.phone))
      == [("out-1-1", "0101"), ("out-1-2", "18001"), ("out-2-1", "0202"), ("out-2-2", "18001")]
    expect not result.stdout.contains(`"set_aside","caller":"cy"`)
  })
}

test "the second caller on a phone is dialed once the first has been helped" with scenarios {
  with_tool(() => {
    process = start_command("run line --retry-after 1s")
    say(process, [callback("ann", "0101"), callback("bob", "0101"), free("kim"), free("lee")])
    say(process, [answered("out-1-1")])
    wait(20m)
    expect kinds_in(process.stdout()) == "queued queued set_aside dial connect"
    expect tries_after(process, [helped("ann")]) == "out-2-1 caller 0101 120"
    expect dials_in(process.stdout()).map(dial => (dial.call, dial.caller, dial.adviser))
      == [("out-1-1", "ann", "kim"), ("out-2-1", "bob", "lee")]
  })
}
