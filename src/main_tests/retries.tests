// Misses, the day's tries, a caller's two numbers and answering machines.
import server/scenarios { HostProcess, run_command, start_command, wait }
import ../main { run_worker, say, tries_after, with_tool }
import ./wire {
  answered, call, callback, cut_off, dials_in, ended, free, helped, helper, kinds_in, orders_in,
  owed_in, postpone, queued_in,
}

// A machine picks up Ann's callback, and Kim gives up on it.
fn tries_after_machine(process: HostProcess, id: Str) -> Text {
  say(process, [answered(id)])
  tries_after(process, [ended(id), cut_off("ann"), free("kim")])
}

test "a phone gets as many tries in a day as the option says" with scenarios {
  with_tool(() => {
    tries = each(1, 2)
    process = start_command("run line --tries {tries} --retry-after 1s")
    say(process, [callback("ann", "0101"), free("kim")])
    wait(10m)
    expect orders_in(process.stdout()).count(order => order is :dial(_)) == tries
  })
}

test "the other phone is reported, and only a callback replaces it" with scenarios {
  with_tool(() => {
    ann = callback("ann", "0101", other_phone: "0770")
    first = run_worker([ann, callback("bob", "0303"), free("kim")])
    expect first.exit_code == 0
    expect dials_in(first.stdout).map(dial => (dial.call, dial.caller, dial.adviser))
      == [("out-1-1", "ann", "kim")]
    expect orders_in(first.stdout)[3] is :dial(dial) and dial.phone == "0101"
    expect owed_in(first.stdout).map(owed => (owed.caller, owed.phone, owed.other_phone))
      == [("ann", "0101", "0770"), ("bob", "0303", none)]
    expect first.stdout.count("other_phone") == 1

    printed = run_command("report line")
    expect printed.exit_code == 0
      and printed.stdout.lines().last_items(3) == [
        "ticket  caller  phone       helpers  misses  earliest          hours",
        "     1  ann     0101, 0770        0       0  2027-03-01 09:00  00:00-24:00",
        "     2  bob     0303              0       0  2027-03-01 09:00  00:00-24:00",
      ]

    third = run_worker([
      postpone("ann", "2099-03-05 14:00"),
      call("ann", "c1"),
      callback("bob", "0303", other_phone: "0880"),
    ])
    expect third.exit_code == 0
    expect queued_in(third.stdout) == [
      "ann #1 behind 0: 2099-03-05 14:00",
      "ann #1 behind 0: -",
      "bob #2 behind 1: 2027-03-01 09:00",
    ]
    expect owed_in(third.stdout).map(owed => (owed.caller, owed.phone, owed.other_phone))
      == [("ann", "0101", "0770"), ("bob", "0303", "0880")]

    fourth = run_worker([
      callback("ann", "0101"),
      callback("cy", "0404", other_phone: "0404"),
      callback("di", "0505", other_phone: " "),
    ])
    expect fourth.exit_code == 0 and kinds_in(fourth.stdout) == "refused queued queued report"
    expect orders_in(fourth.stdout)[0] is :refused(refused)
      and refused.reason.contains("can't be blank")
    expect queued_in(fourth.stdout)[1] == "cy #3 behind 2: 2027-03-01 09:00"
    expect owed_in(fourth.stdout).map(owed => (owed.caller, owed.phone, owed.other_phone))
      == [("ann", "0101", none), ("bob", "0303", "0880"), ("cy", "0404", none)]
  })
}

test "two numbers are rung by turns, from the same tries" with scenarios {
  with_tool(() => {
    process = start_command("run line --retry-after 1s")
    expect tries_after(process, [callback("ann", "0101", other_phone: "0770"), free("kim")])
      == "out-1-1 caller 0101 120"
    expect tries_after(process, [ended("out-1-1")]) == "missed caller, out-1-2 caller 0770 180"
    expect tries_after(process, [ended("out-1-2")]) == "missed caller, out-1-3 caller 0101 240"
    expect tries_after(process, [ended("out-1-3")]) == "missed caller for today"
    wait(1h)
    expect dials_in(process.stdout()).size == 3
  })
}

test "a helper's miss doesn't change which number is next" with scenarios {
  with_tool(() => {
    process = start_command("run line --retry-after 1s")
    captioner = helper("captioner", "18001")
    say(process, [callback("ann", "0101", other_phone: "0770", helpers: [captioner]), free("kim")])
    expect tries_after(process, [ended("out-1-2")])
      == "missed captioner, out-1-3 caller 0101 120, out-1-4 captioner 18001 180"
    expect tries_after(process, [ended("out-1-3")])
      == "missed caller, out-1-5 caller 0770 180, out-1-6 captioner 18001 180"
    say(process, [answered("out-1-5"), answered("out-1-6")])
    expect orders_in(process.stdout()).last() is some(:connect(connection))
      and connection.calls == ["out-1-5", "out-1-6"]
      and connection.kind is :callback
  })
}

test "a restart doesn't change which number is next, but new details do" with scenarios {
  with_tool(() => {
    first = start_command("run line --retry-after 1s")
    say(first, [callback("ann", "0101", other_phone: "0770"), free("kim")])
    expect tries_after(first, [ended("out-1-1")]) == "missed caller, out-1-2 caller 0770 180"
    first.signal(each(:term, :kill))
    wait(1s)
    second = start_command("run line --retry-after 1s")
    expect tries_after(second, [free("kim")]) == "out-1-3 caller 0770 180"

    heard = second.stdout().size
    expect tries_after(second, [callback("ann", "0101")]) == "out-1-4 caller 0101 120"
    output = second.stdout()[heard..]
    expect kinds_in(output) == "hang_up queued dial"
    expect output.lines()[0] == `{"order":"hang_up","call":"out-1-3"}`
    expect queued_in(output) == ["ann #1 behind 0: 2027-03-01 09:00"]
  })
}

test "an answering machine uses up the caller's tries, and others are helped between them"
    with scenarios {
  with_tool(() => {
    process = start_command("run line --retry-after 1s")
    say(process, [callback("ann", "0101", other_phone: "0770"), call("bob", "c1"), free("kim")])
    expect tries_after_machine(process, "out-1-1") == "out-1-2 caller 0101 120"
    expect tries_after_machine(process, "out-1-2") == "missed caller"
    expect orders_in(process.stdout()).last() is some(:connect(connection))
      and (connection.caller, connection.adviser) == ("bob", "kim")
    expect tries_after(process, [helped("bob"), free("kim")]) == "out-1-3 caller 0770 180"
    expect tries_after_machine(process, "out-1-3") == "missed caller, out-1-4 caller 0101 240"
    expect tries_after_machine(process, "out-1-4") == "missed caller for today"
    wait(1h)
    process.close_input()
    expect process.wait_for_exit(1s) == 0 and dials_in(process.stdout()).size == 4
    expect owed_in(process.stdout()).map(owed => (owed.ticket, owed.misses_today)) == [(1, 3)]
  })
}

test "calling in or new details give the tries back, though a relative's miss used the last"
    with scenarios {
  with_tool(() => {
    process = start_command("run line --retry-after 1s")
    helpers: List<Text> = [helper("relative", "0101")]
    say(process, [callback("ann", "0101", other_phone: "0770", helpers: helpers), free("kim")])
    expect tries_after(process, [ended("out-1-1")])
      == "missed caller, out-1-2 caller 0770 180, out-1-3 relative 0101 180"
    misses = tries_after(process, [ended("out-1-2"), ended("out-1-3")])
    wait(1s)

    heard = process.stdout().size
    (line, expected) = each<(Text, Text)>(
      (call("ann", "c1"), "out-1-4 relative 0101 180"),
      (
        callback("ann", "0101", other_phone: "0770", answer_seconds: 60, helpers: helpers),
        "out-1-4 caller 0101 210",
      ),
    )

    expect tries_after(process, [line]) == expected
    expect kinds_in(process.stdout()[heard..]) == "queued set_aside dial"
    expect queued_in(process.stdout()[heard..])[0].starts_with("ann #1 ")
    expect misses == "missed caller for today, missed relative for today"
  })
}

test "dropping a relative who missed gives the tries back" with scenarios {
  with_tool(() => {
    process = start_command("run line --retry-after 1s")
    relative = helper("relative", "0770")
    say(process, [callback("ann", "0101", other_phone: "0770", helpers: [relative]), free("kim")])
    _ = tries_after(process, [ended("out-1-2")])
    _ = tries_after(process, [ended("out-1-4")])
    expect tries_after(process, [ended("out-1-5")]) == "missed caller for today"
    alone = callback("ann", "0101", other_phone: "0770", helpers: [])
    expect tries_after(process, [alone]) == "out-1-7 caller 0770 180"
  })
}
