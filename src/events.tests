fn complaint(line: Str) -> Text {
  _ = parse(line) catch e { return "{e}" }
  "none"
}

test "a callback names its hours and its helpers" {
  helper = `{"role":"captioner","phone":"18001","hours":["08:00-20:00"],"answer_seconds":10}`
  fields = `"event":"callback","caller":"ann","phone":"0101","hours":["09:00-12:00"]`
  expect parse("\{{fields},\"helpers\":[{helper}]}") == :callback(Callback {
    caller: "ann",
    phone: "0101",
    hours: [Window { from: 540, to: 720 }],
    answer_seconds: 45,
    helpers: [
      Helper {
        role: :captioner,
        phone: "18001",
        hours: [Window { from: 480, to: 1200 }],
        answer_seconds: 10,
      },
    ],
  })
}

test "hours have no default" {
  expect complaint(`{"event":"callback","caller":"ann","phone":"1"}`).contains("hours")
  expect complaint(`{"event":"callback","caller":"ann","phone":"1","hours":[]}`)
    .contains("can't be empty")
  expect complaint(`{"event":"callback","caller":"ann","phone":"1","hours":["5pm"]}`)
    .contains("such as 09:00-12:30")
}

test "a postponement needs a time that exists" {
  postpone = `{"event":"postpone","caller":"ann"`
  expect complaint(postpone + "}").contains("not_before")
  expect complaint(postpone + `,"not_before":"2099-02-29 14:00"}`).contains("a date and a time")
}

test "a misspelled field, a blank name and a call id of the worker's are refused" {
  expect complaint(`{"event":"call","caller":"ann","call":"c1","helper":[]}`).contains("helper")
  expect complaint(`{"event":"free","adviser":" "}`).contains("can't be blank")
  expect complaint(`{"event":"call","caller":"ann","call":"out-1-1"}`).contains("out-")
}

test "an event reads back from its JSON" (event: Event) {
  expect parse(json.encode(event)) == event
}

test "only a caller may give another phone, and it can't be blank" {
  fields = `{"event":"callback","caller":"ann","phone":"1","hours":["09:00-12:00"]`
  helper = `{"role":"relative","phone":"2","other_phone":"3","hours":["09:00-12:00"]}`
  expect complaint(fields + `,"other_phone":"2"}`) == "none"
  expect complaint(fields + each(`,"other_phone":""}`, `,"other_phone":" "}`))
    .contains("can't be blank")
  expect complaint(fields + `,"helpers":[` + helper + "]}").contains("isn't allowed here")
}
