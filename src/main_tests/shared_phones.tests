// One number that several parties, or several requests, have to be rung on.
import server/scenarios { start_command, wait }
import ../main { run_worker, say, tries_after, with_tool }
import ./wire { answered, callback, dials_in, free, helped, helper, kinds_in, orders_in, owed_in }

test "a phone that's shared is dialed once, for as long as the slower of them needs"
    with scenarios {
  with_tool(() => {
    began = Clock.now()
    husband = helper("relative", "0101", answer_seconds: 90)
    asked = callback("ann", "0101", answer_seconds: 45, helpers: [husband])
    result = run_worker([asked, free("kim")])
    expect result.exit_code == 0
    expect kinds_in(result.stdout) == "queued set_aside dial report hang_up release"
    given = orders_in(result.stdout)
    expect given[2] is :dial(dial)
      and (dial.call, dial.phone, dial.role) == ("out-1-1", "0101", :caller)
      and (dial.ring_until - began).seconds() == 210
    expect given[3] is :report(last) and last.tally.dials == 1
  })
}

test "two callers on one phone aren't dialed at once, and a third goes past" with scenarios {
  with_tool(() => {
    result = run_worker([
      callback("ann", "0101"),
      callback("bob", "0101", other_phone: "0770"),
      callback("cy", "0303"),
      free("kim"),
      free("lee"),
    ])
    expect result.exit_code == 0
    expect dials_in(result.stdout).map(dial => (dial.call, dial.phone))
      == [("out-1-1", "0101"), ("out-3-1", "0303")]
    expect not result.stdout.contains(`"set_aside","caller":"bob"`)
    expect owed_in(result.stdout).map(owed => (owed.caller, owed.misses_today))
      == [("ann", 0), ("bob", 0), ("cy", 0)]
  })
}

test "a captioner's number may be dialed twice at once, but a relative's may not" with scenarios {
  with_tool(() => {
    result = run_worker([
      callback("ann", "0101", helpers: [helper("captioner", "18001")]),
      callback("bob", "0202", helpers: [helper("captioner", "18001")]),
      callback("cy", "0303", helpers: [helper("relative", "0101")]),
      free("kim"),
      free("lee"),
      free("mo"),
    ])
    expect result.exit_code == 0
    expect dials_in(result.stdout).map(dial => (dial.call, dial.phone))
      == [("out-1-1", "0101"), ("out-1-2", "18001"), ("out-2-1", "0202"), ("out-2-2", "18001")]
    expect not result.stdout.contains(`"set_aside","caller":"cy"`)
  })
}

test "the second caller on a phone is dialed once the first has been helped" with scenarios {
  with_tool(() => {
    process = start_command("run line --retry-after 1s")
    say(process, [callback("ann", "0101"), callback("bob", "0101"), free("kim"), free("lee")])
    say(process, [answered("out-1-1")])
    wait(20m)
    expect kinds_in(process.stdout()) == "queued queued set_aside dial connect"
    expect tries_after(process, [helped("ann")]) == "out-2-1 caller 0101 120"
    expect dials_in(process.stdout()).map(dial => (dial.call, dial.caller, dial.adviser))
      == [("out-1-1", "ann", "kim"), ("out-2-1", "bob", "lee")]
  })
}
