// Opening hours, agreed hours, `earliest` and `not_before`.
import server/scenarios { run_command, start_command, wait }
import ../helpers { minute, windows }
import ../main { run_worker, say, with_tool, with_tool_in }
import ./wire {
  answered, call, callback, cancel, dials_in, ended, free, helper, kinds_in, orders_in, owed_in,
  postpone, queued_in, report_in,
}

test "the closing report comes by the clock, and can be read again" with scenarios {
  with_tool(() => {
    process = start_command("run line")
    say(process, [callback("ann", "0101")])
    scenarios.move_clock(24h)
    wait(2s)
    expect orders_in(process.stdout())[1] is :report(closing) and closing.is_final
    expect run_command("report line").stdout.contains("at closing")
  })
}

// The simulated clock starts just after 09:00 UTC on 1 March, which is 23:00 the day before here.
test "agreed hours, opening hours and the report's date go by the local clock" with scenarios {
  with_tool_in("HST10", () => {
    process = start_command("run line --open 08:00-23:30")
    say(process, [
      callback("ann", "0101", "08:00-12:00"),
      callback("bob", "0202", "22:00-24:00"),
      free("kim"),
    ])
    expect orders_in(process.stdout()).last() is some(:dial(dial)) and dial.phone == "0202"
    scenarios.move_clock(30m)
    wait(2s)
    reports = run_command("report line").stdout
    expect reports.contains("2027-02-28, at closing") and reports.contains("2027-02-28, so far")
  })
}

// The simulated clock starts on a Monday.
test "on a day that `--open` leaves out, the line stays closed and makes no closing report"
    with scenarios {
  with_tool(() => {
    process = start_command(`run line --open "Sat-Mon 00:00-24:00"`)
    var days = List<Text>()
    for day in 0..8 {
      heard = process.stdout().size
      if day == 1 { say(process, [callback("ann", "0101"), free("kim")]) }
      wait(2s)
      days.push(kinds_in(process.stdout()[heard..]))
      if day == 5 { say(process, [cancel("ann")]) }
      scenarios.move_clock(24h)
    }

    expect days == ["", "report queued", "", "", "", "set_aside dial", "report", "report"]
  })
}

test "the report judges who can be rung by the last worker's opening hours" with scenarios {
  with_tool(() => {
    _ = run_worker([callback("ann", "0101", "19:00-20:00")])
    expect run_command("report line").stdout.ends_with("19:00-20:00\n")
    _ = run_worker([], "--open 09:00-17:00")
    expect run_command("report line").stdout.ends_with("19:00-20:00 (no time suits everyone)\n")
    _ = run_worker([], "--open 09:00-21:00")
    expect run_command("report line").stdout.ends_with("19:00-20:00\n")
  })
}

test "new hours are taken even if they can't be met, and others are asked for" with scenarios {
  with_tool(() => {
    open = "--open 09:00-17:00"
    evenings = callback("ann", "0101", "19:00-20:00")
    first = run_worker([callback("ann", "0101", "10:00-13:00"), evenings], open)
    first_in_line = `{"order":"queued","caller":"ann","ticket":1,"ahead":0`
    expect first.stdout.lines()[..3] == [
      first_in_line + `,"earliest":"2027-03-01 10:00"}`,
      first_in_line + "}",
      `{"order":"ask_hours","caller":"ann"}`,
    ]
    expect first.exit_code == 0 and kinds_in(first.stdout) == "queued queued ask_hours report"
    expect owed_in(first.stdout).map(owed => (owed.caller, owed.hours, owed.has_common_hours))
      == [("ann", windows("19:00-20:00"), false)]

    afternoons = callback("ann", "0101", "14:00-16:00")
    second = run_worker([callback("bob", "0202", "19:00-20:00"), afternoons], open)
    expect second.exit_code == 0 and kinds_in(second.stdout) == "refused queued report"
    expect second.stdout.lines()[1] == first_in_line + `,"earliest":"2027-03-01 14:00"}`
    expect owed_in(second.stdout).map(owed => (owed.caller, owed.hours, owed.has_common_hours))
      == [("ann", windows("14:00-16:00"), true)]
  })
}

test "nobody is rung in hours that they've withdrawn" with scenarios {
  with_tool(() => {
    process = start_command("run line --open 09:00-17:00")
    say(process, [callback("ann", "0101", "09:00-13:00"), free("kim")])
    say(process, [callback("ann", "0101", "19:00-20:00")])
    wait(20m)
    expect kinds_in(process.stdout()) == "queued set_aside dial hang_up queued ask_hours release"
  })
}

test "a caller whose captioner isn't there today is offered a callback, and the next goes past"
    with scenarios {
  with_tool(() => {
    captioner = helper("captioner", "18001", "2099-03-05 10:00-12:00")
    result = run_worker([call("ann", "c1", [captioner]), call("bob", "c2"), free("kim")])
    expect result.exit_code == 0
    expect kinds_in(result.stdout) == "queued queued offer_callback connect report"
    expect result.stdout.lines()[2]
      == `{"order":"offer_callback","caller":"ann","reason":"helper_unavailable"}`
    expect orders_in(result.stdout)[3] is :connect(connection)
      and (connection.caller, connection.adviser) == ("bob", "kim")
    expect report_in(result.stdout).holding == 1
  })
}

test "the earliest minute suits the line, the caller and their relative" with scenarios {
  with_tool(() => {
    open = `--open "Mon-Fri 09:00-17:00"`
    asked = callback(
      "ann",
      "0101",
      "Tue 14:00-16:00, Thu-Sat 08:00-10:00",
      helpers: [helper("relative", "0202", "Fri-Tue 09:30-15:00")],
      not_before: "2099-03-05 09:00",
    )
    first = run_worker([asked], open)
    expect first.exit_code == 0 and kinds_in(first.stdout) == "queued report"
    expect queued_in(first.stdout) == ["ann #1 behind 0: 2099-03-06 09:30"]
    expect owed_in(first.stdout).map(owed => owed.earliest) == [minute("2099-03-06 09:30")]

    later = "2099-03-06 09:59"
    second = run_worker([postpone("ann", later), postpone("bob", later)], open)
    expect second.exit_code == 0 and kinds_in(second.stdout) == "queued refused report"
    expect queued_in(second.stdout) == ["ann #1 behind 0: 2099-03-10 14:00"]

    printed = run_command("report line")
    expect printed.exit_code == 0
      and printed.stdout.lines().last_items(2) == [
        "ticket  caller  phone  helpers  misses  earliest          hours",
        "     1  ann     0101         1       0  2099-03-10 14:00  Tue 14:00-16:00, Thu-Sat 08:00-10:00",
      ]
  })
}

test "a ring may cross from one date to the next, and hours with no room are asked for again"
    with scenarios {
  with_tool(() => {
    result = run_worker([
      callback("ann", "0101", "2099-03-05 23:59-24:00, 2099-03-06 00:00-00:05"),
      callback("bob", "0303", "2099-03-05 23:59-24:00"),
      callback("cy", "0404", "2020-01-06 10:00-12:00"),
      callback("di", "0505", "2099-02-29 10:00-12:00"),
      callback("ed", "0606", "tue 10:00-12:00"),
      postpone("ann", "2099-03-06 00:04"),
    ])
    expect result.exit_code == 0

    // Lines that can't be read are refused before the others are taken in.
    expect kinds_in(result.stdout)
      == "refused refused queued refused refused queued ask_hours report"
    reasons = orders_in(result.stdout).filter_map(order => {
      if order is :refused(refused) { some(refused.reason) } else { none }
    })

    expect reasons[..2].all(reason => reason.contains("must be hours"))
    expect reasons[2..].all(reason => reason.contains("never open"))
    expect queued_in(result.stdout) == ["ann #1 behind 0: 2099-03-05 23:59", "ann #1 behind 0: -"]
    expect owed_in(result.stdout).map(owed => (owed.caller, owed.hours, owed.has_common_hours))
      == [("ann", windows("2099-03-05 23:59-24:00, 2099-03-06 00:00-00:05"), false)]
    expect result.stdout.count("earliest") == 1
  })
}

test "a caller who rings before their time is served, and their helper is rung" with scenarios {
  with_tool(() => {
    relative = helper("relative", "0202")
    asked = callback("ann", "0101", helpers: [relative], not_before: "2099-03-05 14:00")
    result = run_worker([asked, free("kim"), call("ann", "c1")])
    expect result.exit_code == 0
    expect kinds_in(result.stdout) == "queued queued set_aside dial report hang_up release"
    expect queued_in(result.stdout) == ["ann #1 behind 0: 2099-03-05 14:00", "ann #1 behind 0: -"]
    expect orders_in(result.stdout)[3] is :dial(dial)
      and (dial.call, dial.phone, dial.role) == ("out-1-1", "0202", :relative)
      and (dial.caller, dial.adviser) == ("ann", "kim")
  })
}

// The simulated clock starts at 23:00 on 28 February here.
test "`not_before` is a local time, and lasts through a closing and a restart" with scenarios {
  with_tool_in("HST10", () => {
    _ = run_worker([callback("ann", "0101", not_before: "2027-03-01 08:00")])
    process = start_command("run line")
    say(process, [free("kim")])
    scenarios.move_clock(8h + 58m)
    wait(1m)
    expect kinds_in(process.stdout()) == "report"
    wait(1m)
    expect kinds_in(process.stdout()) == "report set_aside dial"
  })
}

test "a later caller goes past, until the first postpones to a time that has gone" with scenarios {
  with_tool(() => {
    ann = callback("ann", "0101", not_before: "2099-03-05 14:00")
    first = run_worker([ann, callback("bob", "0303"), free("kim")])
    expect first.exit_code == 0
    expect dials_in(first.stdout).map(dial => (dial.call, dial.caller, dial.adviser))
      == [("out-2-1", "bob", "kim")]
    expect kinds_in(first.stdout) == "queued queued set_aside dial report hang_up release"
    expect queued_in(first.stdout)
      == ["ann #1 behind 0: 2099-03-05 14:00", "bob #2 behind 1: 2027-03-01 09:00"]

    second = run_worker([postpone("ann", "2020-01-06 09:00"), free("kim")])
    expect second.exit_code == 0
    expect dials_in(second.stdout).map(dial => (dial.call, dial.caller, dial.adviser))
      == [("out-1-1", "ann", "kim")]
    expect kinds_in(second.stdout) == "hang_up release queued set_aside dial report hang_up release"
    expect queued_in(second.stdout) == ["ann #1 behind 0: 2027-03-01 09:00"]
  })
}

test "postponing ends an attempt with no miss, but not while the caller is on the line"
    with scenarios {
  with_tool(() => {
    process = start_command("run line")
    captioner = helper("captioner", "18001")
    say(process, [callback("ann", "0101", helpers: [captioner]), free("kim")])
    expect dials_in(process.stdout()).map(dial => (dial.call, dial.caller, dial.adviser))
      == [("out-1-1", "ann", "kim"), ("out-1-2", "ann", "kim")]
    has_answered = each(false, true)
    if has_answered { say(process, [answered("out-1-1")]) }

    heard = process.stdout().size
    say(process, [postpone("ann", "2099-03-05 14:00")])
    if has_answered {
      expect kinds_in(process.stdout()[heard..]) == "queued"
      say(process, [ended("out-1-1")])
    }

    wait(20m)
    expect process.stdout()[heard..].lines()
      == [
        `{"order":"queued","caller":"ann","ticket":1,"ahead":0,"earliest":"2099-03-05 14:00"}`,
        `{"order":"hang_up","call":"out-1-1"}`,
        `{"order":"hang_up","call":"out-1-2"}`,
        `{"order":"release","caller":"ann"}`,
      ].filter(line => not (has_answered and line.contains("out-1-1")))
  })
}
