// One worker ends, by a signal, a crash or a fault, and another takes over.
import server/scenarios { HostProcess, power_loss, set_disk_fault, start_command, wait }
import ../board { Board }
import ../helpers { minute }
import ../main { run_worker, say, with_tool }
import ./wire {
  answered, away, call, callback, cancel, cut_off, ended, free, helped, helper, kinds_in, orders_in,
  owed_in, postpone, queued_in, report_in,
}

// A morning with each way that an event can end a call, or put one through.
const morning: List<Text> = [
  call("bob", "c1"),
  free("kim"),
  call("ann", "c2", [helper("relative", "son")]),
  callback("ann", "0101"),
  ended("c2"),
  free("lee"),
  answered("out-2-2"),
  ended("out-2-1"),
  call("ann", "c2", [helper("relative", "son")]),
  call("ann", "c2", [helper("relative", "aunt")]),
  away("lee"),
  free("lee"),
  answered("out-2-5"),
  cut_off("ann"),
  ended("c2"),
  free("lee"),
  answered("out-2-6"),
  cancel("ann"),
]

type Outage = next_event | signal | rings_run_out

type Wish = callback | postpone | bring_forward | cancel
type Mishap = lost_orders | signal | kill | full_disk

// What Ann or Bob says, and what befalls the worker just before it, if anything does.
data Remark { is_bobs: Bool, wish: Wish, mishap: Mishap? }
type Remarks = List<Remark> where it.size <= 8

fn Remark.caller(self) -> Str {
  if @is_bobs { "bob" } else { "ann" }
}

fn Remark.line(self) -> Text {
  match @wish {
    :callback => callback(@caller(), @caller())
    :postpone => postpone(@caller(), "2099-03-05 14:00")
    :bring_forward => postpone(@caller(), "2020-01-06 09:00")
    :cancel => cancel(@caller())
  }
}

// Whether the caller's last word was for a callback now.
fn wants_a_call(caller: Str, remarks: [Remark]) -> Bool {
  own = remarks.filter(remark => remark.caller() == caller).map(remark => remark.wish)
  own.last_where(wish => wish is :callback | :cancel) == Wish.callback
    and own.last() != Wish.postpone
}

// Says the lines, and obeys the orders that they bring.
fn exchange(edit board: Board, process: HostProcess, lines: [Text]) {
  heard = process.stdout().size
  for line in lines { board.note(line) }
  say(process, lines)
  board.obey(orders_in(process.stdout()[heard..]))
}

// Lets the last worker end, starts another, and repeats what went unanswered.
fn replace_worker(edit board: Board, last: HostProcess) -> HostProcess {
  last.close_input()
  _ = last.wait_for_exit(1s)
  set_disk_fault(:ok, optional: true)
  next = start_command("run line")
  exchange(edit board, next, [])
  repeats = board.take_repeats()
  exchange(edit board, next, repeats)
  next
}

test "after a kill or a power cut, the ring is stopped and the place is still first"
    with scenarios {
  with_tool(() => {
    first = start_command("run line")
    say(first, [callback("ann", "0101"), call("bob", "c1"), free("kim")])
    if each(true, false) { first.signal(:kill) } else { power_loss() }
    wait(1s)
    second = start_command("run line")
    say(second, [call("bob", "c1"), free("kim")])
    expect kinds_in(second.stdout()) == "hang_up release queued set_aside dial"
    expect orders_in(second.stdout())[4] is :dial(dial) and dial.call == "out-1-2"
  })
}

test "after a restart nobody is rung until an adviser says that they're free" with scenarios {
  with_tool(() => {
    first = start_command("run line")
    say(first, [callback("ann", "0101"), free("kim")])
    first.signal(each(:kill, :term))
    wait(1s)
    second = start_command("run line")
    wait(1m)
    expect not kinds_in(second.stdout()).contains("dial")
    say(second, [free("kim")])
    expect kinds_in(second.stdout()).ends_with("set_aside dial")
  })
}

test "a restart asks how a conversation went, rather than guessing" with scenarios {
  with_tool(() => {
    first = start_command("run line")
    say(first, [call("bob", "c1"), free("kim")])
    first.signal(:kill)
    wait(1s)
    result = run_worker([cut_off("bob"), call("bob", "c1")])
    expect kinds_in(result.stdout) == "ask_outcome queued report"
    expect result.stdout.contains(`"ticket":1`)
  })
}

test "three workers in turn keep the places, and a postponement waits for the lost `cut_off`"
    with scenarios {
  with_tool(() => {
    first = run_worker([
      call("ann", "c1"),
      ended("c1"),
      call("bob", "c2"),
      call("ann", "c3"),
      callback("ann", "0101"),
      free("kim"),
    ])
    expect first.exit_code == 0
    expect kinds_in(first.stdout) == "queued queued queued queued connect report"
    expect queued_in(first.stdout) == [
      "ann #1 behind 0: -",
      "bob #2 behind 0: -",
      "ann #1 behind 0: -",
      "ann #1 behind 0: 2027-03-01 09:00",
    ]
    expect orders_in(first.stdout)[4] is :connect(anns)
      and (anns.caller, anns.adviser, anns.kind) == ("ann", "kim", :live)
      and anns.calls == ["c3"]
    expect report_in(first.stdout).holding == 1 and owed_in(first.stdout).is_empty()

    later = postpone("ann", "2099-03-05 14:00")
    second = run_worker([later, call("bob", "c2"), cut_off("ann"), later, free("lee")])
    expect second.exit_code == 0
    expect kinds_in(second.stdout) == "ask_outcome refused queued queued connect report"
    expect second.stdout.lines()[0] == `{"order":"ask_outcome","caller":"ann","adviser":"kim"}`
    expect queued_in(second.stdout) == ["bob #2 behind 0: -", "ann #1 behind 0: 2099-03-05 14:00"]
    expect orders_in(second.stdout)[4] is :connect(bobs)
      and (bobs.caller, bobs.adviser) == ("bob", "lee")
    expect owed_in(second.stdout).map(owed => owed.caller) == ["ann"]

    third = run_worker([helped("bob"), call("bob", "c4"), free("kim"), free("lee")])
    expect third.exit_code == 0 and kinds_in(third.stdout) == "ask_outcome queued connect report"
    expect third.stdout.lines()[0] == `{"order":"ask_outcome","caller":"bob","adviser":"lee"}`
    expect queued_in(third.stdout) == ["bob #3 behind 1: -"]
    expect orders_in(third.stdout)[2] is :connect(again)
      and (again.caller, again.adviser, again.previous_adviser) == ("bob", "lee", "lee")
    tally = report_in(third.stdout).tally
    expect (tally.live.count, tally.returning, tally.same_adviser) == (3, 1, 1)
  })
}

test "a caller whose connection never got out isn't hung up on after the restart" with scenarios {
  with_tool(() => {
    first = start_command("run line")
    say(first, [call("bob", "c1")])
    first.close_output()
    say(first, [free("kim")])
    expect first.wait_for_exit(1s) == 1

    second = start_command("run line")
    never_began = cut_off("bob")
    say(
      second,
      if each(true, false) {
        [call("bob", "c1"), never_began]
      } else {
        [never_began, call("bob", "c1")]
      },
    )
    say(second, [free("kim")])
    expect kinds_in(second.stdout()) == "ask_outcome queued connect"
  })
}

test "a phone is still hung up if the switch went down before it heard the order" with scenarios {
  with_tool(() => {
    first = start_command("run line")
    say(first, [callback("ann", "0101"), free("kim")])
    first.close_output()
    first.close_input()
    expect first.wait_for_exit(1s) == 1
    expect kinds_in(run_worker([]).stdout) == "hang_up release report"
  })
}

test "whichever orders are lost, the next worker puts the switch right" with scenarios {
  set_time_limit(120s)
  with_tool(() => {
    var board = Board {}
    lost = each(0..morning.size)
    first = start_command("run line")
    for line in morning[..lost] { exchange(edit board, first, [line]) }

    first.close_output()
    outage = each(Outage.all)
    match outage {
      :next_event => exchange(edit board, first, [morning[lost]])
      :signal => first.signal(:term)
      :rings_run_out => wait(3m)
    }

    first.close_input()
    expect first.wait_for_exit(1s) == if outage is :signal { 143 } else { 1 }

    // Another worker may come and go before anybody listens.
    if each(false, true) {
      unheard = start_command("run line")
      unheard.close_output()
      unheard.close_input()
      expect unheard.wait_for_exit(1s) == 1
    }

    next = start_command("run line")
    exchange(edit board, next, [])
    repeats = board.take_repeats()
    exchange(edit board, next, repeats)
    holding = copy board.holding
    exchange(
      edit board,
      next,
      if each(false, true) { board.news().reversed() } else { board.news() },
    )
    expect board.dialed.is_empty() and board.kept.is_empty()

    // Whoever was holding still is, and is put through once they need nobody else.
    expect board.holding == holding
    for id, caller in holding {
      exchange(edit board, next, [call(caller, id, helpers: []), free("max")])
      expect board.talking.has(caller)
    }
  })
}

test "a switch that repeats what went unanswered has nobody dialed who postponed or canceled"
    with scenarios {
  with_tool(() => {
    said: List<Text> = [
      callback("ann", "0101"),
      postpone("ann", "2099-03-05 14:00"),
      callback("bob", "0202"),
      cancel("bob"),
    ]
    first = run_worker(said + [cancel("cy")])
    expect first.exit_code == 0
    expect kinds_in(first.stdout) == "queued queued queued canceled refused report"
    expect first.stdout.lines()[3] == `{"order":"canceled","caller":"bob"}`
    anns: List<Text> = ["ann #1 behind 0: 2027-03-01 09:00", "ann #1 behind 0: 2099-03-05 14:00"]
    expect queued_in(first.stdout) == anns + ["bob #2 behind 1: 2027-03-01 09:00"]
    expect owed_in(first.stdout).map(owed => (owed.caller, owed.phone, owed.other_phone))
      == [("ann", "0101", none)]

    second = run_worker(said + [free("kim")])
    expect second.exit_code == 0
    expect kinds_in(second.stdout) == "queued queued queued canceled report"
    expect queued_in(second.stdout) == anns + ["bob #3 behind 1: 2027-03-01 09:00"]
    expect owed_in(second.stdout).map(owed => (owed.caller, owed.earliest))
      == [("ann", minute("2099-03-05 14:00"))]
  })
}

test "whenever a worker ends, just those whose last word was for a call are dialed" (
  remarks: Remarks,
  is_restarted_late: Bool,
) with scenarios {
  with_tool(() => {
    var board = Board {}, process = start_command("run line")
    wait(1s)
    for remark in remarks {
      match remark.mishap {
        some(:lost_orders) => process.close_output()
        some(:signal) => process.signal(:term)
        some(:kill) => process.signal(:kill)
        some(:full_disk) => set_disk_fault(:full, optional: true)
        none => {}
      }

      exchange(edit board, process, [remark.line()])
      if remark.mishap is not none and not is_restarted_late {
        process = replace_worker(edit board, process)
      }
    }

    process = replace_worker(edit board, process)
    expect board.unanswered.is_empty()
    exchange(edit board, process, [free("kim"), free("lee")])
    expect board.kept == Set.of(
      ["ann", "bob"].filter(caller => wants_a_call(caller, remarks)).map(caller => "{caller}")
    )
  })
}
