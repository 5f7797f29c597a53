// These tests run the real main on a simulated machine, and play the switch.
import codec
import io
import json
import server/scenarios {
  HostProcess, power_loss, read_file, read_file_bytes, run_command, set_disk_fault, start_command,
  wait, write_file,
}
import sim
import ./board { Board }
import ./events { Call, Event }
import ./helpers { minute }
import ./orders { Order }
import ./report { Owed }

fn with_tool(scene: fn()) {
  scenarios.run(main, autostart: false, settings: ["TZ=UTC"], scene)
}

const kim_is_free = `{"event":"free","adviser":"kim"}`

const ann_wants_a_callback =
  `{"event":"callback","caller":"ann","phone":"0101","hours":["00:00-24:00"]}`

const bob_calls = `{"event":"call","caller":"bob","call":"c1"}`

fn say(process: HostProcess, lines: [Str]) {
  process.type_text(lines.join("\n") + "\n")
  wait(100ms)
}

fn orders_in(output: Str) -> List<Order> { output.lines().map(line => json.decode<Order>(line)) }

fn kinds_in(output: Str) -> Text {
  output.lines().map(line => copy json.parse(line).at("order").text()).join(" ")
}

test "the worker answers events as they come, and retries by the clock" with scenarios {
  with_tool(() => {
    process = start_command("run state --retry-after 1m")
    say(process, [ann_wants_a_callback, kim_is_free])
    expect kinds_in(process.stdout()) == "queued set_aside dial"
    wait(190s)
    say(process, [`{"event":"answered","call":"out-1-2"}`])
    process.close_input()
    expect process.wait_for_exit(1s) == 0
    expect kinds_in(process.stdout())
      == "queued set_aside dial hang_up missed release set_aside dial connect report"
  })
}

test "a signal stops the ringing, and reports what's owed" with scenarios {
  with_tool(() => {
    process = start_command("run state")
    say(process, [ann_wants_a_callback, kim_is_free])
    is_ctrl_c = each(false, true)
    process.signal(if is_ctrl_c { :int } else { :term })
    expect process.wait_for_exit(1s) == if is_ctrl_c { 130 } else { 143 }
    expect kinds_in(process.stdout()) == "queued set_aside dial report hang_up release"
    expect orders_in(process.stdout())[3] is :report(last) and last.owed.size == 1
  })
}

test "a line may come in pieces, with the clock running between them" with scenarios {
  with_tool(() => {
    process = start_command("run state")
    process.type_text(bob_calls[..20])
    wait(5s)
    say(process, [bob_calls[20..], kim_is_free])
    expect kinds_in(process.stdout()) == "queued connect"
  })
}

test "a bad line is refused, and the rest still count" with scenarios {
  with_tool(() => {
    result = run_command("run state", input: concat(["nonsense\n\n", [0xff], "\n", bob_calls]))
    expect result.exit_code == 0 and kinds_in(result.stdout) == "refused refused queued report"
  })
}

test "the worker fails if nobody takes its orders" with scenarios {
  with_tool(() => {
    process = start_command("run state")
    process.close_output()
    say(process, [bob_calls])
    expect process.wait_for_exit(1s) == 1
  })
}

test "a wrong option is refused" with scenarios {
  with_tool(() => {
    for wrong in [
      "--open 17:00-09:00",
      `--open "2099-03-05 09:00-17:00"`,
      `--open "Mon-Mon 09:00-17:00"`,
      "--tries 0",
      "--retry-after 0s",
    ] {
      expect run_command("run state {wrong}").exit_code == 2
    }
  })
}

test "after a kill or a power cut, the ring is stopped and the place is still first"
    with scenarios {
  with_tool(() => {
    first = start_command("run state")
    say(first, [ann_wants_a_callback, bob_calls, kim_is_free])
    if each(true, false) { first.signal(:kill) } else { power_loss() }
    wait(1s)
    second = start_command("run state")
    say(second, [bob_calls, kim_is_free])
    expect kinds_in(second.stdout()) == "hang_up release queued set_aside dial"
    expect orders_in(second.stdout())[4] is :dial(dial) and dial.call == "out-1-2"
  })
}

test "a restart asks how a conversation went, rather than guessing" with scenarios {
  with_tool(() => {
    first = start_command("run state")
    say(first, [bob_calls, kim_is_free])
    first.signal(:kill)
    wait(1s)
    result =
      run_command("run state", input: `{"event":"cut_off","caller":"bob"}` + "\n" + bob_calls)
    expect kinds_in(result.stdout) == "ask_outcome queued report"
    expect result.stdout.contains(`"ticket":1`)
  })
}

test "a promise that can't be saved isn't made" with scenarios {
  with_tool(() => {
    process = start_command("run state")
    wait(1s)
    set_disk_fault(:full)
    say(process, [ann_wants_a_callback, kim_is_free])
    expect process.wait_for_exit(1s) == 1 and process.stdout() == ""
  })
}

test "whatever fails during a save, the line is the old one or the new one" with scenarios {
  with_tool(() => {
    _ = run_command("run state", input: bob_calls)

    // Her hours are far off, so that the report's `earliest` doesn't move as the clock runs.
    scenarios.check_all_or_nothing("run state", callback_in("23:00-24:00"), reads: ["report state"])
  })
}

test "a second worker is turned away, but a report can be read meanwhile" with scenarios {
  with_tool(() => {
    say(start_command("run state"), [ann_wants_a_callback])
    second = run_command("run state", input: bob_calls)
    expect second.exit_code == 1 and second.stderr.contains("another worker")
    expect run_command("report state").stdout.contains("Callbacks still owed: 1")
  })
}

test "the closing report comes by the clock, and can be read again" with scenarios {
  with_tool(() => {
    process = start_command("run state")
    say(process, [ann_wants_a_callback])
    scenarios.move_clock(24h)
    wait(2s)
    expect orders_in(process.stdout())[1] is :report(closing) and closing.is_final
    expect run_command("report state").stdout.contains("at closing")
  })
}

test "a damaged line is left alone" with scenarios {
  with_tool(() => {
    expect run_command("report state").exit_code == 1
    write_file("state/line", "nonsense")
    expect run_command("run state").stderr.contains("damaged")
    expect read_file("state/line") == "nonsense"
  })
}

test "after a restart nobody is rung until an adviser says that they're free" with scenarios {
  with_tool(() => {
    first = start_command("run state")
    say(first, [ann_wants_a_callback, kim_is_free])
    first.signal(each(:kill, :term))
    wait(1s)
    second = start_command("run state")
    wait(1m)
    expect not kinds_in(second.stdout()).contains("dial")
    say(second, [kim_is_free])
    expect kinds_in(second.stdout()).ends_with("set_aside dial")
  })
}

// The simulated clock starts just after 09:00 UTC on 1 March, which is 23:00 the day before here.
test "agreed hours, opening hours and the report's date go by the local clock" with scenarios {
  scenarios.run(main, autostart: false, settings: ["TZ=HST10"], () => {
    process = start_command("run state --open 08:00-23:30")
    say(process, [
      `{"event":"callback","caller":"ann","phone":"0101","hours":["08:00-12:00"]}`,
      `{"event":"callback","caller":"bob","phone":"0202","hours":["22:00-24:00"]}`,
      kim_is_free,
    ])
    expect orders_in(process.stdout()).last() is some(:dial(dial)) and dial.phone == "0202"
    scenarios.move_clock(30m)
    wait(2s)
    reports = run_command("report state").stdout
    expect reports.contains("2027-02-28, at closing") and reports.contains("2027-02-28, so far")
  })
}

test "news that brings no order is saved too" with scenarios {
  with_tool(() => {
    process = start_command("run state")
    say(process, [ann_wants_a_callback, bob_calls])
    say(process, [`{"event":"cancel","caller":"ann"}`])
    say(process, [ended("c1")])
    process.signal(:kill)
    wait(1s)
    expect kinds_in(process.stdout()) == "queued queued canceled"
    expect run_command("report state").stdout
      .ends_with("Hung up without a callback: 1\nCallbacks still owed: 0\n")
  })
}

test "a phone gets as many tries in a day as the option says" with scenarios {
  with_tool(() => {
    tries = each(1, 2)
    process = start_command("run state --tries {tries} --retry-after 1s")
    say(process, [ann_wants_a_callback, kim_is_free])
    wait(10m)
    expect orders_in(process.stdout()).count(order => order is :dial(_)) == tries
  })
}

test "a phone is still hung up if the switch went down before it heard the order" with scenarios {
  with_tool(() => {
    first = start_command("run state")
    say(first, [ann_wants_a_callback, kim_is_free])
    first.close_output()
    first.close_input()
    expect first.wait_for_exit(1s) == 1
    expect kinds_in(run_command("run state").stdout) == "hang_up release report"
  })
}

fn ann_needs(phone: Str) -> Text {
  `{"event":"call","caller":"ann","call":"c2","helpers":[{"role":"relative","phone":"`
    + phone
    + `","hours":["00:00-24:00"]}]}`
}

const lee_is_free = `{"event":"free","adviser":"lee"}`

// A morning with each way that an event can end a call, or put one through.
const morning: List<Text> = [
  bob_calls,
  kim_is_free,
  ann_needs("son"),
  ann_wants_a_callback,
  `{"event":"ended","call":"c2"}`,
  lee_is_free,
  `{"event":"answered","call":"out-2-2"}`,
  `{"event":"ended","call":"out-2-1"}`,
  ann_needs("son"),
  ann_needs("aunt"),
  `{"event":"away","adviser":"lee"}`,
  lee_is_free,
  `{"event":"answered","call":"out-2-5"}`,
  `{"event":"cut_off","caller":"ann"}`,
  `{"event":"ended","call":"c2"}`,
  lee_is_free,
  `{"event":"answered","call":"out-2-6"}`,
  `{"event":"cancel","caller":"ann"}`,
]

// Says the lines, and obeys the orders that they bring.
fn exchange(edit board: Board, process: HostProcess, lines: [Text]) {
  heard = process.stdout().size
  for line in lines { board.note(line) }
  say(process, lines.map(line => line[..]))
  board.obey(orders_in(process.stdout()[heard..]))
}

type Outage = next_event | signal | rings_run_out

test "whichever orders are lost, the next worker puts the switch right" with scenarios {
  set_time_limit(120s)
  with_tool(() => {
    var board = Board {}
    lost = each(0..morning.size)
    first = start_command("run state")
    for line in morning[..lost] { exchange(edit board, first, [line]) }

    first.close_output()
    outage = each(Outage.all)
    match outage {
      :next_event => exchange(edit board, first, [morning[lost]])
      :signal => first.signal(:term)
      :rings_run_out => wait(3m)
    }

    first.close_input()
    expect first.wait_for_exit(1s) == if outage is :signal { 143 } else { 1 }

    // Another worker may come and go before anybody listens.
    if each(false, true) {
      unheard = start_command("run state")
      unheard.close_output()
      unheard.close_input()
      expect unheard.wait_for_exit(1s) == 1
    }

    next = start_command("run state")
    exchange(edit board, next, [])
    repeats = board.take_repeats()
    exchange(edit board, next, repeats)
    holding = copy board.holding
    exchange(
      edit board,
      next,
      if each(false, true) { board.news().reversed() } else { board.news() },
    )
    expect board.dialed.is_empty() and board.kept.is_empty()

    // Whoever was holding still is, and is put through once they need nobody else.
    expect board.holding == holding
    for call, caller in holding {
      alone = Event.call(Call { caller, call, helpers: [] })
      exchange(edit board, next, [json.encode(alone), `{"event":"free","adviser":"max"}`])
      expect board.talking.has(caller)
    }
  })
}

test "a caller whose connection never got out isn't hung up on after the restart" with scenarios {
  with_tool(() => {
    first = start_command("run state")
    say(first, [bob_calls])
    first.close_output()
    say(first, [kim_is_free])
    expect first.wait_for_exit(1s) == 1

    second = start_command("run state")
    never_began = `{"event":"cut_off","caller":"bob"}`
    say(second, if each(true, false) { [bob_calls, never_began] } else { [never_began, bob_calls] })
    say(second, [kim_is_free])
    expect kinds_in(second.stdout()) == "ask_outcome queued connect"
  })
}

test "a saved line whose hours have been damaged isn't dialed from" with scenarios {
  with_tool(() => {
    _ = run_command("run state", input: ann_wants_a_callback.replace("00:00-", "19:00-"))
    saved = read_file_bytes("state/line") else panic("the line was saved")
    write_file("state/line", saved.replace("19:00-", "09:00-"))
    result = run_command("run state", input: kim_is_free + "\n")
    expect result.exit_code == 1 and result.stderr.contains("damaged") and result.stdout == ""
  })
}

test "a saved line is refused if any byte is changed, or it's cut short" with scenarios {
  with_tool(() => {
    process = start_command("run state")
    say(process, [bob_calls, kim_is_free, ann_wants_a_callback, ann_needs("son"), lee_is_free])
    process.signal(:kill)
    saved = read_file_bytes("state/line") else panic("the line was saved")
    expect run_command("report state").exit_code == 0
    for at in 0..saved.size {
      for damaged in [concat([saved[..at], [saved[at] ^ 1], saved[at + 1..]]), copy saved[..at]] {
        write_file("state/line", damaged)
        expect run_command("report state").stderr.contains("damaged")
      }
    }
  })
}

// Ann's callback for 09:00-12:00, as it was saved before the file had a checksum.
const earlier_line = """
  gr80u4eClxcMRkswMDowMC0yNDowMILmGgmjAxsARsMjh/wBdAtrZZl9rstH2PHfoQV3Eqcxa+sq+uv7wHLo
  4KEF5j31wl3WKtcg+sCSlADAkgzA+WODywWZZoK3YUswOTowMC0xMjowMEQwMTAxGC2DqxySlPLWHnVK2R2Y
  ZAZDYW5uAQDgAYdfEMw/IkjGjQ3g+uPr+4PMIUXk2vAAAACDzCFF5NrwAAAAAACDzCFF5NrwAAAAAACCGwxB
  nmBgGVtRgRsMYA==
  """

test "a line that an earlier version saved is taken over" with scenarios {
  with_tool(() => {
    saved = codec.from_base64(earlier_line.replace("\n", "")) else panic("that's base64")
    write_file("state/line", saved)
    expect run_command("run state").exit_code == 0
    expect run_command("report state").stdout
      .contains("ann     0101         0       0  2027-03-01 09:00  09:00-12:00")
  })
}

// Bob is talking on out-1-1, and the number that Ann shares is ringing twice, as a worker left them
// before calls were shared.
const unshared_line = """
  bGluZQc+//GDvzSTXruHgpcXDEZLMDA6MDAtMjQ6MDCC5hoJowMbAEbDI2CH/AF0C2tlmX2uy0fY8d+iBncS
  pzHzqWvrKvrr+8HznkNraW3g4KEF5j31wl3WKtcg+sCSlADBOS6DqxxYN9iAHgrEa7mYZAZHb3V0LTEtMQHA
  +WODywWZZoK3YUswMDowMC0yNDowMEQwMjAyGC2DqxySlPLWHuKCXLmYZAZDYm9iAQHCG0ZDbGVlAeDgogXm
  PfXCXdYq1yD6wJKUAMFnAoOrHFg3+pse4oJcuZhkBkdvdXQtMi0xHuKQg8CYZAbA+WODywWZZoK3YUswMDow
  MC0yNDowMEQwMTAxGC3An20AwWcCg6scWDf6mx7igly5mGQGR291dC0yLTIe4pCDwJhkBsD5Y4PLBZlmgrdh
  SzAwOjAwLTI0OjAwRDAxMDEYLYOrHJKU8tYe4oJcuZhkBkNhbm4CAuACh18QzD8iSMaNDeD64+v7g8whReTa
  8AAAAIPMIUXk2vAAAQAAAIPMIUXk2vAAAQAAA4IbDEGeYGJEMDIwMoFXROoBKEEPABlbUYEbDGRDa2ltg8Vw
  Zo1L3cHznh4KxGu5mGQGgVdEQIFXREBDbGVlg8VwZo1L3cFodx7igly5mGQGgVdEQIFXREA=
  """

test "so are the calls that an earlier version left" with scenarios {
  with_tool(() => {
    saved = codec.from_base64(unshared_line.replace("\n", "")) else panic("that's base64")
    write_file("state/line", saved)
    process = start_command("run state")
    say(process, [`{"event":"cut_off","caller":"bob"}`, kim_is_free, lee_is_free])
    expect kinds_in(process.stdout())
      == "ask_outcome hang_up hang_up release report hang_up set_aside dial set_aside dial"
  })
}

const ann_shares_her_phone =
  `{"event":"callback","caller":"ann","phone":"0101","hours":["00:00-24:00"],"answer_seconds":45,`
    + `"helpers":[{"role":"relative","phone":"0101","hours":["00:00-24:00"],"answer_seconds":90}]}`

test "a phone that's shared is dialed once, for as long as the slower of them needs"
    with scenarios {
  with_tool(() => {
    began = Clock.now()
    result = run_command("run line", input: "{ann_shares_her_phone}\n{kim_is_free}\n")
    expect result.exit_code == 0
    expect kinds_in(result.stdout) == "queued set_aside dial report hang_up release"
    given = orders_in(result.stdout)
    expect given[2] is :dial(dial)
      and (dial.call, dial.phone, dial.role) == ("out-1-1", "0101", :caller)
      and (dial.ring_until - began).seconds() == 210
    expect given[3] is :report(last) and last.tally.dials == 1
  })
}

fn callback_in(hours: Str, caller: Str = "ann", phone: Str = "0101") -> Text {
  `{"event":"callback","caller":"`
    + caller
    + `","phone":"`
    + phone
    + `","hours":["`
    + hours
    + `"]}`
    + "\n"
}

// Who is owed a callback in the last report, in which hours, and whether any of them suit.
fn owed_in(output: Str) -> Text {
  some(:report(last)) = orders_in(output).last() else panic("a report comes last")
  last.owed.map(owed => "{owed.caller} {owed.hours} {owed.has_common_hours}").join(", ")
}

test "new hours are taken even if they can't be met, and others are asked for" with scenarios {
  with_tool(() => {
    command = "run line --open 09:00-17:00"
    first = run_command(command, input: callback_in("10:00-13:00") + callback_in("19:00-20:00"))
    first_in_line = `{"order":"queued","caller":"ann","ticket":1,"ahead":0`
    expect first.stdout.lines()[..3] == [
      first_in_line + `,"earliest":"2027-03-01 10:00"}`,
      first_in_line + "}",
      `{"order":"ask_hours","caller":"ann"}`,
    ]
    expect first.exit_code == 0 and kinds_in(first.stdout) == "queued queued ask_hours report"
    expect owed_in(first.stdout) == "ann [19:00-20:00] false"

    input = callback_in("19:00-20:00", "bob", "0202") + callback_in("14:00-16:00")
    second = run_command(command, input: input)
    expect second.exit_code == 0 and kinds_in(second.stdout) == "refused queued report"
    expect second.stdout.lines()[1] == first_in_line + `,"earliest":"2027-03-01 14:00"}`
    expect owed_in(second.stdout) == "ann [14:00-16:00] true"
  })
}

test "nobody is rung in hours that they've withdrawn" with scenarios {
  with_tool(() => {
    process = start_command("run line --open 09:00-17:00")
    say(process, [callback_in("09:00-13:00"), kim_is_free])
    say(process, [callback_in("19:00-20:00")])
    wait(20m)
    expect kinds_in(process.stdout()) == "queued set_aside dial hang_up queued ask_hours release"
  })
}

test "the report judges who can be rung by the last worker's opening hours" with scenarios {
  with_tool(() => {
    _ = run_command("run line", input: callback_in("19:00-20:00"))
    expect run_command("report line").stdout.ends_with("19:00-20:00\n")
    _ = run_command("run line --open 09:00-17:00")
    expect run_command("report line").stdout.ends_with("19:00-20:00 (no time suits everyone)\n")
    _ = run_command("run line --open 09:00-21:00")
    expect run_command("report line").stdout.ends_with("19:00-20:00\n")
  })
}

// The simulated clock starts on a Monday.
test "on its other days the line stays closed, and makes no closing report" with scenarios {
  with_tool(() => {
    process = start_command(`run line --open "Sat-Mon 00:00-24:00"`)
    var days = List<Text>()
    for day in 0..8 {
      heard = process.stdout().size
      if day == 1 { say(process, [ann_wants_a_callback, kim_is_free]) }
      wait(2s)
      days.push(kinds_in(process.stdout()[heard..]))
      if day == 5 { say(process, [`{"event":"cancel","caller":"ann"}`]) }
      scenarios.move_clock(24h)
    }

    expect days == ["", "report queued", "", "", "", "set_aside dial", "report", "report"]
  })
}

// The `queued` orders, in short.
fn queued_in(output: Str) -> List<Text> {
  orders_in(output).filter_map(order => {
    :queued(queued) = order else return none
    earliest = queued.earliest.map(found => "{found}") else "-"
    some("{queued.caller} #{queued.ticket} behind {queued.ahead}: {earliest}")
  })
}

const ann_wants_thursday =
  `{"event":"callback","caller":"ann","phone":"0101","hours":["00:00-24:00"],`
    + `"not_before":"2099-03-05 14:00"`

test "a caller who rings before their time is served, and their helper is rung" with scenarios {
  with_tool(() => {
    helpers = `,"helpers":[{"role":"relative","phone":"0202","hours":["00:00-24:00"]}]}`
    ann_calls = `{"event":"call","caller":"ann","call":"c1"}`
    result =
      run_command("run line", input: "{ann_wants_thursday}{helpers}\n{kim_is_free}\n{ann_calls}\n")
    expect result.exit_code == 0
    expect kinds_in(result.stdout) == "queued queued set_aside dial report hang_up release"
    expect queued_in(result.stdout) == ["ann #1 behind 0: 2099-03-05 14:00", "ann #1 behind 0: -"]
    expect orders_in(result.stdout)[3] is :dial(dial)
      and (dial.call, dial.phone, dial.role) == ("out-1-1", "0202", :relative)
      and (dial.caller, dial.adviser) == ("ann", "kim")
  })
}

// The simulated clock starts at 23:00 on 28 February here.
test "the time is local, and lasts through a closing and a restart" with scenarios {
  scenarios.run(main, autostart: false, settings: ["TZ=HST10"], () => {
    asked = ann_wants_thursday.replace("2099-03-05 14:00", "2027-03-01 08:00") + "}"
    _ = run_command("run line", input: asked)
    process = start_command("run line")
    say(process, [kim_is_free])
    scenarios.move_clock(8h + 58m)
    wait(1m)
    expect kinds_in(process.stdout()) == "report"
    wait(1m)
    expect kinds_in(process.stdout()) == "report set_aside dial"
  })
}

fn postponement(caller: Str, not_before: Str) -> Text {
  "\{\"event\":\"postpone\",\"caller\":\"{caller}\",\"not_before\":\"{not_before}\"}\n"
}

fn last_owed(output: Str) -> List<Owed> {
  given = orders_in(output)
  some(:report(last)) =
    given.last_where(order => order is :report(_)) else panic("there's a report")
  last.owed
}

test "the earliest minute suits the line, the caller and their relative" with scenarios {
  with_tool(() => {
    command = `run line --open "Mon-Fri 09:00-17:00"`
    asked = `{"event":"callback","caller":"ann","phone":"0101",`
      + `"hours":["Tue 14:00-16:00","Thu-Sat 08:00-10:00"],"not_before":"2099-03-05 09:00",`
      + `"helpers":[{"role":"relative","phone":"0202","hours":["Fri-Tue 09:30-15:00"]}]}`
    first = run_command(command, input: asked)
    expect first.exit_code == 0 and kinds_in(first.stdout) == "queued report"
    expect queued_in(first.stdout) == ["ann #1 behind 0: 2099-03-06 09:30"]
    expect last_owed(first.stdout).map(owed => owed.earliest) == [minute("2099-03-06 09:30")]

    input = postponement("ann", "2099-03-06 09:59") + postponement("bob", "2099-03-06 09:59")
    second = run_command(command, input: input)
    expect second.exit_code == 0 and kinds_in(second.stdout) == "queued refused report"
    expect queued_in(second.stdout) == ["ann #1 behind 0: 2099-03-10 14:00"]

    printed = run_command("report line")
    expect printed.exit_code == 0
      and printed.stdout.lines().last_items(2) == [
        "ticket  caller  phone  helpers  misses  earliest          hours",
        "     1  ann     0101         1       0  2099-03-10 14:00  Tue 14:00-16:00, Thu-Sat 08:00-10:00",
      ]
  })
}

// Who was kept for whom in each `dial`, and as which call.
fn dials_in(output: Str) -> List<Text> {
  orders_in(output).filter_map(order => {
    :dial(dial) = order else return none
    some("{dial.adviser} for {dial.caller}: {dial.call}")
  })
}

test "a later caller goes past, until the first postpones to a time that has gone" with scenarios {
  with_tool(() => {
    bob = callback_in("00:00-24:00", "bob", "0303")
    first = run_command("run line", input: "{ann_wants_thursday}}\n{bob}{kim_is_free}\n")
    expect first.exit_code == 0 and dials_in(first.stdout) == ["kim for bob: out-2-1"]
    expect kinds_in(first.stdout) == "queued queued set_aside dial report hang_up release"
    expect queued_in(first.stdout)
      == ["ann #1 behind 0: 2099-03-05 14:00", "bob #2 behind 1: 2027-03-01 09:00"]

    input = postponement("ann", "2020-01-06 09:00") + kim_is_free + "\n"
    second = run_command("run line", input: input)
    expect second.exit_code == 0 and dials_in(second.stdout) == ["kim for ann: out-1-1"]
    expect kinds_in(second.stdout) == "hang_up release queued set_aside dial report hang_up release"
    expect queued_in(second.stdout) == ["ann #1 behind 0: 2027-03-01 09:00"]
  })
}

test "a ring may cross from one date to the next, and hours with no room are asked for again"
    with scenarios {
  with_tool(() => {
    input = callback_in(`2099-03-05 23:59-24:00","2099-03-06 00:00-00:05`)
      + callback_in("2099-03-05 23:59-24:00", "bob", "0303")
      + callback_in("2020-01-06 10:00-12:00", "cy", "0404")
      + callback_in("2099-02-29 10:00-12:00", "di", "0505")
      + callback_in("tue 10:00-12:00", "ed", "0606")
      + postponement("ann", "2099-03-06 00:04")
    result = run_command("run line", input: input)
    expect result.exit_code == 0

    // Lines that can't be read are refused before the others are taken in.
    expect kinds_in(result.stdout)
      == "refused refused queued refused refused queued ask_hours report"
    reasons = orders_in(result.stdout).filter_map(order => {
      if order is :refused(refused) { some(refused.reason) } else { none }
    })

    expect reasons[..2].all(reason => reason.contains("must be hours"))
    expect reasons[2..].all(reason => reason.contains("never open"))
    expect queued_in(result.stdout) == ["ann #1 behind 0: 2099-03-05 23:59", "ann #1 behind 0: -"]
    expect owed_in(result.stdout) == "ann [2099-03-05 23:59-24:00, 2099-03-06 00:00-00:05] false"
    expect result.stdout.count("earliest") == 1
  })
}

test "postponing ends an attempt with no miss, but not while the caller is on the line"
    with scenarios {
  with_tool(() => {
    process = start_command("run line")
    captioner = `,"helpers":[{"role":"captioner","phone":"18001","hours":["00:00-24:00"]}]}`
    say(process, [ann_wants_a_callback.replace("}", captioner), kim_is_free])
    expect dials_in(process.stdout()) == ["kim for ann: out-1-1", "kim for ann: out-1-2"]
    has_answered = each(false, true)
    if has_answered { say(process, [`{"event":"answered","call":"out-1-1"}`]) }

    heard = process.stdout().size
    say(process, [postponement("ann", "2099-03-05 14:00")])
    if has_answered {
      expect kinds_in(process.stdout()[heard..]) == "queued"
      say(process, [`{"event":"ended","call":"out-1-1"}`])
    }

    wait(20m)
    expect process.stdout()[heard..].lines()
      == [
        `{"order":"queued","caller":"ann","ticket":1,"ahead":0,"earliest":"2099-03-05 14:00"}`,
        `{"order":"hang_up","call":"out-1-1"}`,
        `{"order":"hang_up","call":"out-1-2"}`,
        `{"order":"release","caller":"ann"}`,
      ].filter(line => not (has_answered and line.contains("out-1-1")))
  })
}

fn callback_on(caller: Str, phone: Str, other_phone: Str) -> Text {
  callback_in("00:00-24:00", caller, phone).replace("}", ",\"other_phone\":\"{other_phone}\"}")
}

// Who is owed a callback in the last report, and on which numbers.
fn numbers_in(output: Str) -> List<Text> {
  last_owed(output).map(owed => "{owed.caller} {owed.phone} {owed.other_phone else "-"}")
}

test "the other phone is reported, and only a callback replaces it" with scenarios {
  with_tool(() => {
    input = callback_on("ann", "0101", "0770") + callback_in("00:00-24:00", "bob", "0303")
    first = run_command("run line", input: "{input}{kim_is_free}\n")
    expect first.exit_code == 0 and dials_in(first.stdout) == ["kim for ann: out-1-1"]
    expect orders_in(first.stdout)[3] is :dial(dial) and dial.phone == "0101"
    expect numbers_in(first.stdout) == ["ann 0101 0770", "bob 0303 -"]
    expect first.stdout.count("other_phone") == 1

    printed = run_command("report line")
    expect printed.exit_code == 0
      and printed.stdout.lines().last_items(3) == [
        "ticket  caller  phone       helpers  misses  earliest          hours",
        "     1  ann     0101, 0770        0       0  2027-03-01 09:00  00:00-24:00",
        "     2  bob     0303              0       0  2027-03-01 09:00  00:00-24:00",
      ]

    third = run_command(
      "run line",
      input: postponement("ann", "2099-03-05 14:00")
        + `{"event":"call","caller":"ann","call":"c1"}`
        + "\n"
        + callback_on("bob", "0303", "0880"),
    )
    expect third.exit_code == 0
    expect queued_in(third.stdout) == [
      "ann #1 behind 0: 2099-03-05 14:00",
      "ann #1 behind 0: -",
      "bob #2 behind 1: 2027-03-01 09:00",
    ]
    expect numbers_in(third.stdout) == ["ann 0101 0770", "bob 0303 0880"]

    fourth = run_command(
      "run line",
      input: callback_in("00:00-24:00")
        + callback_on("cy", "0404", "0404")
        + callback_on("di", "0505", " "),
    )
    expect fourth.exit_code == 0 and kinds_in(fourth.stdout) == "refused queued queued report"
    expect orders_in(fourth.stdout)[0] is :refused(refused)
      and refused.reason.contains("can't be blank")
    expect queued_in(fourth.stdout)[1] == "cy #3 behind 2: 2027-03-01 09:00"
    expect numbers_in(fourth.stdout) == ["ann 0101 -", "bob 0303 0880", "cy 0404 -"]
  })
}

// The dials and misses, in short. Each ring is timed from `began`.
fn tries_in(output: Str, began: Moment) -> List<Text> {
  orders_in(output).filter_map(order => match order {
    :dial(dial) =>
      some("{dial.call} {dial.role.name} {dial.phone} {(dial.ring_until - began).seconds()}")
    :missed(missed) =>
      some("missed {missed.role.name}{if missed.retry_after is none { " for today" } else { "" }}")
    else => none
  })
}

// Says the lines, and gives a retry time to begin.
fn tries_after(process: HostProcess, lines: [Str]) -> Text {
  (heard, began) = (process.stdout().size, Clock.now())
  say(process, lines)
  at_once = tries_in(process.stdout()[heard..], began)
  later = process.stdout().size
  wait(1s)
  (at_once + tries_in(process.stdout()[later..], began + 1s)).join(", ")
}

fn ended(call: Str) -> Text { "\{\"event\":\"ended\",\"call\":\"{call}\"}" }

test "two numbers are rung by turns, from the same tries" with scenarios {
  with_tool(() => {
    process = start_command("run line --retry-after 1s")
    expect tries_after(process, [callback_on("ann", "0101", "0770"), kim_is_free])
      == "out-1-1 caller 0101 120"
    expect tries_after(process, [ended("out-1-1")]) == "missed caller, out-1-2 caller 0770 180"
    expect tries_after(process, [ended("out-1-2")]) == "missed caller, out-1-3 caller 0101 240"
    expect tries_after(process, [ended("out-1-3")]) == "missed caller for today"
    wait(1h)
    expect dials_in(process.stdout()).size == 3
  })
}

test "a helper's miss doesn't change which number is next" with scenarios {
  with_tool(() => {
    process = start_command("run line --retry-after 1s")
    captioner = `,"helpers":[{"role":"captioner","phone":"18001","hours":["00:00-24:00"]}]}`
    say(process, [callback_on("ann", "0101", "0770").replace("}", captioner), kim_is_free])
    expect tries_after(process, [ended("out-1-2")])
      == "missed captioner, out-1-3 caller 0101 120, out-1-4 captioner 18001 180"
    expect tries_after(process, [ended("out-1-3")])
      == "missed caller, out-1-5 caller 0770 180, out-1-6 captioner 18001 180"
    say(process, [`{"event":"answered","call":"out-1-5"}`, `{"event":"answered","call":"out-1-6"}`])
    expect orders_in(process.stdout()).last() is some(:connect(connection))
      and connection.calls == ["out-1-5", "out-1-6"]
      and connection.kind is :callback
  })
}

test "nor does a restart, but new details do" with scenarios {
  with_tool(() => {
    first = start_command("run line --retry-after 1s")
    say(first, [callback_on("ann", "0101", "0770"), kim_is_free])
    expect tries_after(first, [ended("out-1-1")]) == "missed caller, out-1-2 caller 0770 180"
    first.signal(each(:term, :kill))
    wait(1s)
    second = start_command("run line --retry-after 1s")
    expect tries_after(second, [kim_is_free]) == "out-1-3 caller 0770 180"

    heard = second.stdout().size
    expect tries_after(second, [ann_wants_a_callback]) == "out-1-4 caller 0101 120"
    output = second.stdout()[heard..]
    expect kinds_in(output) == "hang_up queued dial"
    expect output.lines()[0] == `{"order":"hang_up","call":"out-1-3"}`
    expect queued_in(output) == ["ann #1 behind 0: 2027-03-01 09:00"]
  })
}

fn answered(call: Str) -> Text { "\{\"event\":\"answered\",\"call\":\"{call}\"}" }

// A machine picks up Ann's callback, and Kim gives up on it.
fn tries_after_machine(process: HostProcess, call: Str) -> Text {
  say(process, [answered(call)])
  tries_after(process, [ended(call), `{"event":"cut_off","caller":"ann"}`, kim_is_free])
}

test "an answering machine uses up the caller's tries, and others are helped between them"
    with scenarios {
  with_tool(() => {
    process = start_command("run line --retry-after 1s")
    say(process, [callback_on("ann", "0101", "0770"), bob_calls, kim_is_free])
    expect tries_after_machine(process, "out-1-1") == "out-1-2 caller 0101 120"
    expect tries_after_machine(process, "out-1-2") == "missed caller"
    expect orders_in(process.stdout()).last() is some(:connect(connection))
      and (connection.caller, connection.adviser) == ("bob", "kim")
    expect tries_after(process, [`{"event":"helped","caller":"bob"}`, kim_is_free])
      == "out-1-3 caller 0770 180"
    expect tries_after_machine(process, "out-1-3") == "missed caller, out-1-4 caller 0101 240"
    expect tries_after_machine(process, "out-1-4") == "missed caller for today"
    wait(1h)
    process.close_input()
    expect process.wait_for_exit(1s) == 0 and dials_in(process.stdout()).size == 4
    expect last_owed(process.stdout()).map(owed => (owed.ticket, owed.misses_today)) == [(1, 3)]
  })
}

fn cancellation(caller: Str) -> Text { "\{\"event\":\"cancel\",\"caller\":\"{caller}\"}\n" }

test "a switch that repeats what went unanswered has nobody dialed who postponed or canceled"
    with scenarios {
  with_tool(() => {
    said = callback_in("00:00-24:00")
      + postponement("ann", "2099-03-05 14:00")
      + callback_in("00:00-24:00", "bob", "0202")
      + cancellation("bob")
    first = run_command("run line", input: said + cancellation("cy"))
    expect first.exit_code == 0
    expect kinds_in(first.stdout) == "queued queued queued canceled refused report"
    expect first.stdout.lines()[3] == `{"order":"canceled","caller":"bob"}`
    anns: List<Text> = ["ann #1 behind 0: 2027-03-01 09:00", "ann #1 behind 0: 2099-03-05 14:00"]
    expect queued_in(first.stdout) == anns + ["bob #2 behind 1: 2027-03-01 09:00"]
    expect numbers_in(first.stdout) == ["ann 0101 -"]

    second = run_command("run line", input: "{said}{kim_is_free}\n")
    expect second.exit_code == 0
    expect kinds_in(second.stdout) == "queued queued queued canceled report"
    expect queued_in(second.stdout) == anns + ["bob #3 behind 1: 2027-03-01 09:00"]
    expect last_owed(second.stdout).map(owed => (owed.caller, owed.earliest))
      == [("ann", minute("2099-03-05 14:00"))]
  })
}

type Wish = callback | postpone | bring_forward | cancel
type Mishap = lost_orders | signal | kill | full_disk

// What Ann or Bob says, and what befalls the worker just before it, if anything does.
data Remark { is_bobs: Bool, wish: Wish, mishap: Mishap? }
type Remarks = List<Remark> where it.size <= 8

fn Remark.caller(self) -> Str {
  if @is_bobs { "bob" } else { "ann" }
}

fn Remark.line(self) -> Text {
  match @wish {
    :callback => callback_in("00:00-24:00", @caller(), @caller())
    :postpone => postponement(@caller(), "2099-03-05 14:00")
    :bring_forward => postponement(@caller(), "2020-01-06 09:00")
    :cancel => cancellation(@caller())
  }
}

// Whether the caller's last word was for a callback now.
fn wants_a_call(caller: Str, remarks: [Remark]) -> Bool {
  own = remarks.filter(remark => remark.caller() == caller).map(remark => remark.wish)
  own.last_where(wish => wish is :callback | :cancel) == Wish.callback
    and own.last() != Wish.postpone
}

fn restart(edit board: Board, last: HostProcess) -> HostProcess {
  last.close_input()
  _ = last.wait_for_exit(1s)
  set_disk_fault(:ok, optional: true)
  next = start_command("run line")
  exchange(edit board, next, [])
  repeats = board.take_repeats()
  exchange(edit board, next, repeats)
  next
}

test "whenever a worker ends, just those whose last word was for a call are dialed" (
  remarks: Remarks,
  is_restarted_late: Bool,
) with scenarios {
  with_tool(() => {
    var board = Board {}, process = start_command("run line")
    wait(1s)
    for remark in remarks {
      match remark.mishap {
        some(:lost_orders) => process.close_output()
        some(:signal) => process.signal(:term)
        some(:kill) => process.signal(:kill)
        some(:full_disk) => set_disk_fault(:full, optional: true)
        none => {}
      }

      exchange(edit board, process, [remark.line()])
      if remark.mishap is not none and not is_restarted_late {
        process = restart(edit board, process)
      }
    }

    process = restart(edit board, process)
    expect board.unanswered.is_empty()
    exchange(edit board, process, [kim_is_free, lee_is_free])
    expect board.kept == Set.of(
      ["ann", "bob"].filter(caller => wants_a_call(caller, remarks)).map(caller => "{caller}")
    )
  })
}

// As `mv line old && cp -a old line` does.
fn replace_folder() {
  io.rename("line", "old")
  io.make_private_folders("line")
  if read_file_bytes("old/line") is some(saved) { write_file("line/line", saved) }
}

fn owed_callers() -> List<Text> {
  last_owed(run_command("run line").stdout).map(owed => owed.caller)
}

test "a worker whose folder has been replaced stops, and the next one's promises are kept"
    with scenarios {
  with_tool(() => {
    first = start_command("run line")
    say(first, [ann_wants_a_callback])
    replace_folder()
    second = run_command("run line", input: callback_in("00:00-24:00", "bob", "0202"))
    expect queued_in(second.stdout) == ["bob #2 behind 1: 2027-03-01 09:00"]

    left = read_file_bytes("old/line")
    match each("event", "signal", "end") {
      "event" => say(first, [callback_in("00:00-24:00", "cy", "0303")])
      "signal" => first.signal(:term)
      else => first.close_input()
    }

    expect first.wait_for_exit(1s) == 1 and first.stderr().contains("replaced")
    expect kinds_in(first.stdout()) == "queued" and read_file_bytes("old/line") == left
    expect owed_callers() == ["ann", "bob"]
  })
}

test "whenever the folder is replaced, all that either worker has confirmed is kept"
    with scenarios {
  with_tool(() => {
    _ = run_command("run line", input: callback_in("00:00-24:00", "di", "0404"))
    operation = each(1..=100)
    (first, second) = sim.pause_at_file_operation(
      operation,
      1m,
      () => run_command("run line", input: callback_in("00:00-24:00") + cancellation("di")),
      _ => {
        replace_folder()
        run_command("run line", input: callback_in("00:00-24:00", "bob", "0202"))
      },
    )

    if operation == 100 { expect second is none }  // So no operation was left out.
    owed = owed_callers()
    expect owed.has("bob") == (second is not none)
    for order in orders_in(first.stdout) {
      if order is :queued(queued) { expect owed.has(queued.caller) }
      if order is :canceled(canceled) { expect not owed.has(canceled.caller) }
    }

    // If it was replaced as the lock was being taken, the first worker is turned away.
    if first.exit_code != 0 {
      is_turned_away = first.stdout == "" and first.stderr.contains("another worker")
      expect first.exit_code == 1 and (is_turned_away or first.stderr.contains("replaced"))
    }
  })
}

// Ann's callback on two numbers, with a relative on one of them.
fn ann_with_relative_on(phone: Str) -> Text {
  helpers = `,"helpers":[{"role":"relative","phone":"` + phone + `","hours":["00:00-24:00"]}]}`
  callback_on("ann", "0101", "0770").replace("}", helpers)
}

test "calling in or new details give the tries back, though a relative's miss used the last"
    with scenarios {
  with_tool(() => {
    process = start_command("run line --retry-after 1s")
    say(process, [ann_with_relative_on("0101"), kim_is_free])
    expect tries_after(process, [ended("out-1-1")])
      == "missed caller, out-1-2 caller 0770 180, out-1-3 relative 0101 180"
    misses = tries_after(process, [ended("out-1-2"), ended("out-1-3")])
    wait(1s)

    heard = process.stdout().size
    (line, expected) = each<(Text, Text)>(
      (`{"event":"call","caller":"ann","call":"c1"}`, "out-1-4 relative 0101 180"),
      (
        ann_with_relative_on("0101").replace(`"helpers"`, `"answer_seconds":60,"helpers"`),
        "out-1-4 caller 0101 210",
      ),
    )

    expect tries_after(process, [line]) == expected
    expect kinds_in(process.stdout()[heard..]) == "queued set_aside dial"
    expect queued_in(process.stdout()[heard..])[0].starts_with("ann #1 ")
    expect misses == "missed caller for today, missed relative for today"
  })
}

test "so does dropping a relative who missed" with scenarios {
  with_tool(() => {
    process = start_command("run line --retry-after 1s")
    say(process, [ann_with_relative_on("0770"), kim_is_free])
    _ = tries_after(process, [ended("out-1-2")])
    _ = tries_after(process, [ended("out-1-4")])
    expect tries_after(process, [ended("out-1-5")]) == "missed caller for today"
    alone = callback_on("ann", "0101", "0770").replace("}", `,"helpers":[]}`)
    expect tries_after(process, [alone]) == "out-1-7 caller 0770 180"
  })
}

// Ann has missed twice, and her relative's miss has used the last try, as a worker saved it when
// that was marked on the relative.
const marked_line = """
  bGluZZOJEG2DvzSTXruHgpcXDEZLMDA6MDAtMjQ6MDCC5hoJowMaQEIPYIf8AXQLa2WZfa7LR9jx36EIdxKn
  MWZK86mnvmvrKvrr+8By6OAA4OCiBqko5j31wl3WKtcg+kQwNzcwwJKUAsCSDMH6mx6umik+oWgGhMsFmWaQ
  f4K3YUswMDowMC0yNDowMEQwMTAxRDA3NzAYLUQwMTAxwJ9tAcCSDMAr84TLBZlmkH+Ct2FLMDA6MDAtMjQ6
  MDBEMDEwMeAYLYOrHJKU8tYeul8IPqFoBkNhbm4BA+ABh18QzD8iSMaNDeD64+v7g8whReTa8AAAAIPMIUXk
  2vAAAAADAIPMIUXk2vAAAAAAA4IbDEGeYGAZjlGBGwxiQ2tpbYPFcGaNS93BaHceul8IPqFoBoFXRECBV0RA
  """

test "a line that was saved with such a mark goes by its misses" with scenarios {
  with_tool(() => {
    saved = codec.from_base64(marked_line.replace("\n", "")) else panic("that's base64")
    write_file("line/line", saved)
    process = start_command("run line")
    wait(1m)
    expect tries_after(process, [kim_is_free]) == ""
    expect tries_after(process, [`{"event":"call","caller":"ann","call":"c1"}`])
      == "out-1-4 relative 0101 180"
  })
}

// Each call that was dialed, and its number.
fn numbers_dialed(output: Str) -> List<Text> {
  orders_in(output).filter_map(order => {
    if order is :dial(dial) { some("{dial.call} {dial.phone}") } else { none }
  })
}

test "two callers on one phone aren't dialed at once, and a third goes past" with scenarios {
  with_tool(() => {
    input = callback_in("00:00-24:00")
      + callback_on("bob", "0101", "0770")
      + callback_in("00:00-24:00", "cy", "0303")
    result = run_command("run line", input: "{input}{kim_is_free}\n{lee_is_free}\n")
    expect result.exit_code == 0
    expect numbers_dialed(result.stdout) == ["out-1-1 0101", "out-3-1 0303"]
    expect not result.stdout.contains(`"set_aside","caller":"bob"`)
    expect last_owed(result.stdout).map(owed => (owed.caller, owed.misses_today))
      == [("ann", 0), ("bob", 0), ("cy", 0)]
  })
}

fn callback_with(caller: Str, phone: Str, role: Str, helper_phone: Str) -> Text {
  helper = "\{\"role\":\"{role}\",\"phone\":\"{helper_phone}\",\"hours\":[\"00:00-24:00\"]}"
  callback_in("00:00-24:00", caller, phone).replace("}", ",\"helpers\":[{helper}]}")
}

test "a captioner's number may be dialed twice at once, but a relative's may not" with scenarios {
  with_tool(() => {
    input = callback_with("ann", "0101", "captioner", "18001")
      + callback_with("bob", "0202", "captioner", "18001")
      + callback_with("cy", "0303", "relative", "0101")
    advisers = "{kim_is_free}\n{lee_is_free}\n" + `{"event":"free","adviser":"mo"}` + "\n"
    result = run_command("run line", input: input + advisers)
    expect result.exit_code == 0
    expect numbers_dialed(result.stdout)
      == ["out-1-1 0101", "out-1-2 18001", "out-2-1 0202", "out-2-2 18001"]
    expect not result.stdout.contains(`"set_aside","caller":"cy"`)
  })
}

test "the second caller on a phone is dialed once the first has been helped" with scenarios {
  with_tool(() => {
    process = start_command("run line --retry-after 1s")
    say(process, [
      ann_wants_a_callback,
      callback_in("00:00-24:00", "bob"),
      kim_is_free,
      lee_is_free,
    ])
    say(process, [answered("out-1-1")])
    wait(20m)
    expect kinds_in(process.stdout()) == "queued queued set_aside dial connect"
    expect tries_after(process, [`{"event":"helped","caller":"ann"}`]) == "out-2-1 caller 0101 120"
    expect dials_in(process.stdout()) == ["kim for ann: out-1-1", "lee for bob: out-2-1"]
  })
}
