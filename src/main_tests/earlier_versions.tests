// Lines that earlier versions of the program saved still open.
import codec
import server/scenarios { run_command, start_command, wait, write_file }
import ../main { run_worker, say, tries_after, with_tool }
import ./wire { answered, away, call, cut_off, ended, free, helped, kinds_in }

// Puts a saved line, given in base64, in the folder "line".
fn restore_line(encoded: Str) {
  write_file("line/line", codec.from_base64(encoded.replace("\n", "")) else panic("that's base64"))
}

// Ann's callback for 09:00-12:00, as it was saved before the file had a checksum.
const earlier_line = """
  gr80u4eClxcMRkswMDowMC0yNDowMILmGgmjAxsARsMjh/wBdAtrZZl9rstH2PHfoQV3Eqcxa+sq+uv7wHLo
  4KEF5j31wl3WKtcg+sCSlADAkgzA+WODywWZZoK3YUswOTowMC0xMjowMEQwMTAxGC2DqxySlPLWHnVK2R2Y
  ZAZDYW5uAQDgAYdfEMw/IkjGjQ3g+uPr+4PMIUXk2vAAAACDzCFF5NrwAAAAAACDzCFF5NrwAAAAAACCGwxB
  nmBgGVtRgRsMYA==
  """

test "a line that an earlier version saved is taken over" with scenarios {
  with_tool(() => {
    restore_line(earlier_line)
    expect run_worker([]).exit_code == 0
    expect run_command("report line").stdout
      .contains("ann     0101         0       0  2027-03-01 09:00  09:00-12:00")
  })
}

// Bob is talking on out-1-1, and the number that Ann shares is ringing twice, as a worker left them
// before calls were shared.
const unshared_line = """
  bGluZQc+//GDvzSTXruHgpcXDEZLMDA6MDAtMjQ6MDCC5hoJowMbAEbDI2CH/AF0C2tlmX2uy0fY8d+iBncS
  pzHzqWvrKvrr+8HznkNraW3g4KEF5j31wl3WKtcg+sCSlADBOS6DqxxYN9iAHgrEa7mYZAZHb3V0LTEtMQHA
  +WODywWZZoK3YUswMDowMC0yNDowMEQwMjAyGC2DqxySlPLWHuKCXLmYZAZDYm9iAQHCG0ZDbGVlAeDgogXm
  PfXCXdYq1yD6wJKUAMFnAoOrHFg3+pse4oJcuZhkBkdvdXQtMi0xHuKQg8CYZAbA+WODywWZZoK3YUswMDow
  MC0yNDowMEQwMTAxGC3An20AwWcCg6scWDf6mx7igly5mGQGR291dC0yLTIe4pCDwJhkBsD5Y4PLBZlmgrdh
  SzAwOjAwLTI0OjAwRDAxMDEYLYOrHJKU8tYe4oJcuZhkBkNhbm4CAuACh18QzD8iSMaNDeD64+v7g8whReTa
  8AAAAIPMIUXk2vAAAQAAAIPMIUXk2vAAAQAAA4IbDEGeYGJEMDIwMoFXROoBKEEPABlbUYEbDGRDa2ltg8Vw
  Zo1L3cHznh4KxGu5mGQGgVdEQIFXREBDbGVlg8VwZo1L3cFodx7igly5mGQGgVdEQIFXREA=
  """

test "the calls that an earlier version left are taken over" with scenarios {
  with_tool(() => {
    restore_line(unshared_line)
    process = start_command("run line")
    say(process, [cut_off("bob"), free("kim"), free("lee")])
    expect kinds_in(process.stdout())
      == "ask_outcome hang_up hang_up release report hang_up set_aside dial set_aside dial"
  })
}

// Ann has missed twice, and her relative's miss has used the last try, as a worker saved it when
// that was marked on the relative.
const marked_line = """
  bGluZZOJEG2DvzSTXruHgpcXDEZLMDA6MDAtMjQ6MDCC5hoJowMaQEIPYIf8AXQLa2WZfa7LR9jx36EIdxKn
  MWZK86mnvmvrKvrr+8By6OAA4OCiBqko5j31wl3WKtcg+kQwNzcwwJKUAsCSDMH6mx6umik+oWgGhMsFmWaQ
  f4K3YUswMDowMC0yNDowMEQwMTAxRDA3NzAYLUQwMTAxwJ9tAcCSDMAr84TLBZlmkH+Ct2FLMDA6MDAtMjQ6
  MDBEMDEwMeAYLYOrHJKU8tYeul8IPqFoBkNhbm4BA+ABh18QzD8iSMaNDeD64+v7g8whReTa8AAAAIPMIUXk
  2vAAAAADAIPMIUXk2vAAAAAAA4IbDEGeYGAZjlGBGwxiQ2tpbYPFcGaNS93BaHceul8IPqFoBoFXRECBV0RA
  """

test "a line that an earlier version marked as out of tries goes by its misses" with scenarios {
  with_tool(() => {
    restore_line(marked_line)
    process = start_command("run line")
    wait(1m)
    expect tries_after(process, [free("kim")]) == ""
    expect tries_after(process, [call("ann", "c1")]) == "out-1-4 relative 0101 180"
  })
}

// Ann's second drop has just been a miss on 0101, and Bob is talking to Kim on his own call, as a
// worker left them when those were loose fields of a party and of a request.
const loose_line = """
  bGluZX89hSiDvzSTXruHgpcXDEZLMDA6MDAtMjQ6MDCC5hoJowMbAEbDI2CH/AF0C2tlmX2uy0fY8d+iCXcS
  pzFmSvOpQ7mnvmvrKvrr+8By6OAA4ODgoQipKOY92GK7ivXCXdYq1yD6RDAxMDHAkpQAAQHAkgzB+psebmnR
  YaFoBoTLBZlmkH+Ct2FLMDA6MDAtMjQ6MDBEMDEwMUQwNzcwGC2DqxySlPLWHrpfCD6haAZDYW5uAQLB855D
  a2lt4AFCYzHg4KEIqSjmPdhiu4r1wl3WKtcg+uDAkpQAAADAkgzA+WPgg6sckpTy1h66Xwg+oWgGQ2JvYgIA
  4AKHXxDMPyJIxo0N4Prj6/uDzCFF5NrwAAEAg8whReTa8AACAAEAg8whReTa8AACAAACghsMQZ5gYkQwMTAx
  gVdE6gLULwEAoIYBABmOUYEbDGJDa2ltg8VwZo1L3cHznh5uIw4+oWgGgVdEQIFXREA=
  """

test "an earlier version's conversation, miss, pause and drop all still count" with scenarios {
  with_tool(() => {
    restore_line(loose_line)
    process = start_command("run line")

    // It's the call that he was on, so the conversation hasn't broken off, and `helped` is taken.
    say(process, [call("bob", "c1"), helped("bob")])
    expect kinds_in(process.stdout()) == "ask_outcome queued"
    expect tries_after(process, [free("kim")]) == ""
    say(process, [away("kim")])
    wait(10m)
    expect tries_after(process, [free("kim")]) == "out-1-3 caller 0770 180"
    say(process, [answered("out-1-3")])
    expect tries_after(process, [ended("out-1-3"), cut_off("ann")]) == "missed caller"
  })
}
