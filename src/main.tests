// These tests run the real main on a simulated machine, and play the switch. Those here are about
// its input, output and options. The rest are in main_tests/, by topic, and share these helpers.
import server/scenarios { CommandResult, HostProcess, run_command, start_command, wait }
import ./main_tests/wire { answered, call, callback, free, kinds_in, orders_in, owed_in, queued_in }

// The simulated clock starts just after 09:00 UTC on Monday 1 March 2027.
pub fn with_tool(scene: fn()) { with_tool_in("UTC", scene) }

pub fn with_tool_in(time_zone: Str, scene: fn()) {
  scenarios.run(main, autostart: false, settings: ["TZ={time_zone}"], scene)
}

pub fn say(process: HostProcess, lines: [Text]) {
  process.type_text(lines.join("\n") + "\n")
  wait(100ms)
}

// Runs a worker on the folder "line" until it has read the lines.
pub fn run_worker(lines: [Text], options: Str = "") -> CommandResult {
  run_command("run line {options}", input: lines.map(line => "{line}\n").join(""))
}

// Says the lines, and gives a retry a second to begin. Returns the dials and misses that follow, in
// short, with the seconds that each dial is to ring for.
pub fn tries_after(process: HostProcess, lines: [Text]) -> Text {
  (heard, began) = (process.stdout().size, Clock.now())
  say(process, lines)
  at_once = orders_in(process.stdout()[heard..]).size
  wait(1s)
  var told = List<Text>()
  for at, order in orders_in(process.stdout()[heard..]) {
    if order is :dial(dial) {
      ring = dial.ring_until - if at < at_once { began } else { began + 1s }
      told.push("{dial.call} {dial.role.name} {dial.phone} {ring.seconds()}")
    } else if order is :missed(missed) {
      how_long = if missed.retry_after is none { " for today" } else { "" }
      told.push("missed {missed.role.name}{how_long}")
    }
  }

  told.join(", ")
}

test "the worker answers events as they come, and retries by the clock" with scenarios {
  with_tool(() => {
    process = start_command("run line --retry-after 1m")
    say(process, [callback("ann", "0101"), free("kim")])
    expect kinds_in(process.stdout()) == "queued set_aside dial"
    wait(190s)
    say(process, [answered("out-1-2")])
    process.close_input()
    expect process.wait_for_exit(1s) == 0
    expect kinds_in(process.stdout())
      == "queued set_aside dial hang_up missed release set_aside dial connect report"
  })
}

test "a signal stops the ringing, and reports what's owed" with scenarios {
  with_tool(() => {
    process = start_command("run line")
    say(process, [callback("ann", "0101"), free("kim")])
    is_ctrl_c = each(false, true)
    process.signal(if is_ctrl_c { :int } else { :term })
    expect process.wait_for_exit(1s) == if is_ctrl_c { 130 } else { 143 }
    expect kinds_in(process.stdout()) == "queued set_aside dial report hang_up release"
    expect orders_in(process.stdout())[3] is :report(last) and last.owed.size == 1
  })
}

test "a line may come in pieces, with the clock running between them" with scenarios {
  with_tool(() => {
    process = start_command("run line")
    line = call("bob", "c1")
    process.type_text(line[..20])
    wait(5s)
    say(process, [copy line[20..], free("kim")])
    expect kinds_in(process.stdout()) == "queued connect"
  })
}

test "a last line with no newline is taken in and saved" with scenarios {
  with_tool(() => {
    expect kinds_in(run_command("run line", input: callback("ann", "0101")).stdout)
      == "queued report"
    expect run_command("report line").stdout.contains("Callbacks still owed: 1")
  })
}

test "a bad line is refused, and the rest still count" with scenarios {
  with_tool(() => {
    result =
      run_command("run line", input: concat(["nonsense\n\n", [0xff], "\n", call("bob", "c1")]))
    expect result.exit_code == 0 and kinds_in(result.stdout) == "refused refused queued report"
  })
}

test "a misspelled field or a value out of range is refused, and an unknown call is hung up"
    with scenarios {
  with_tool(() => {
    result = run_worker([
      `{"event":"call","caller":"ann","call":"c1","helper":[]}`,
      call("bob", "out-1"),
      callback("cy", "0303", answer_seconds: 3601),
      callback("di", "0404", answer_seconds: 3600),
      answered("out-9-9"),
    ])
    expect result.exit_code == 0
    expect kinds_in(result.stdout) == "refused refused refused queued hang_up report"
    expect queued_in(result.stdout) == ["di #1 behind 0: 2027-03-01 09:00"]
    expect result.stdout.lines()[4] == `{"order":"hang_up","call":"out-9-9"}`
    expect owed_in(result.stdout).map(owed => owed.caller) == ["di"]
  })
}

test "the worker fails if nobody takes its orders" with scenarios {
  with_tool(() => {
    process = start_command("run line")
    process.close_output()
    say(process, [call("bob", "c1")])
    expect process.wait_for_exit(1s) == 1
  })
}

test "a wrong option is refused, and named" with scenarios {
  with_tool(() => {
    for wrong in [
      "--open 17:00-09:00",
      `--open "2099-03-05 09:00-17:00"`,
      `--open "Mon-Mon 09:00-17:00"`,
      "--tries 0",
      "--retry-after 0s",
    ] {
      result = run_worker([], wrong)
      expect result.exit_code == 2 and result.stdout == ""
      expect result.stderr.contains(wrong.cut(' ').0)
    }
  })
}
