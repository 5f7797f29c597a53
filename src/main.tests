// These tests run the real main on a simulated machine, and play the switch.
import json
import server/scenarios { HostProcess, becomes_true, run_command, start_command, wait }
import ./orders { Order }

fn with_tool(scene: fn()) {
  scenarios.run(main, autostart: false, settings: ["TZ=UTC"], scene)
}

const kim_is_free = `{"event":"free","adviser":"kim"}`

const ann_wants_a_callback =
  `{"event":"callback","caller":"ann","phone":"0101","hours":["00:00-24:00"]}`

const bob_calls = `{"event":"call","caller":"bob","call":"c1"}`

fn say(process: HostProcess, lines: [Str]) {
  process.type_text(lines.join("\n") + "\n")
  wait(100ms)
}

fn orders_in(output: Str) -> List<Order> { output.lines().map(line => json.decode<Order>(line)) }

fn kinds_in(output: Str) -> Text {
  output.lines().map(line => copy json.parse(line).at("order").text()).join(" ")
}

test "the worker answers events as they come, and retries by the clock" with scenarios {
  with_tool(() => {
    process = start_command("run --retry-after 1m")
    say(process, [ann_wants_a_callback, kim_is_free])
    expect kinds_in(process.stdout()) == "queued set_aside dial"
    wait(190s)
    say(process, [`{"event":"answered","call":"out-1-2"}`])
    process.close_input()
    expect process.wait_for_exit(1s) == 0
    expect kinds_in(process.stdout())
      == "queued set_aside dial hang_up missed release set_aside dial connect report"
  })
}

test "a signal stops the ringing, and reports what's owed" with scenarios {
  with_tool(() => {
    process = start_command("run")
    say(process, [ann_wants_a_callback, kim_is_free])
    process.signal(each(:term, :int))
    expect process.wait_for_exit(1s) == 0
    expect kinds_in(process.stdout()) == "queued set_aside dial report hang_up release"
    expect orders_in(process.stdout())[3] is :report(last) and last.owed.size == 1
  })
}

test "a line may come in pieces, with the clock running between them" with scenarios {
  with_tool(() => {
    process = start_command("run")
    process.type_text(bob_calls[..20])
    wait(5s)
    say(process, [bob_calls[20..], kim_is_free])
    expect kinds_in(process.stdout()) == "queued connect"
  })
}

test "a bad line is refused, and the rest still count" with scenarios {
  with_tool(() => {
    result = run_command("run", input: concat(["nonsense\n\n", [0xff], "\n", bob_calls]))
    expect result.exit_code == 0 and kinds_in(result.stdout) == "refused refused queued report"
  })
}

test "the worker fails if nobody takes its orders" with scenarios {
  with_tool(() => {
    process = start_command("run")
    process.close_output()
    say(process, [bob_calls])
    expect process.wait_for_exit(1s) == 1
  })
}

test "a wrong option is refused" with scenarios {
  with_tool(() => {
    for wrong in ["--open 17:00-09:00", "--tries 0", "--retry-after 0s"] {
      expect run_command("run {wrong}").exit_code == 2
    }
  })
}
