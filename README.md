# Patient Callback Line

A worker for a hearing aid support line. It keeps live callers and callback requests in one line,
predicts when each adviser will finish, and rings the caller, their relative and their captioner so
that they all reach the phone just after an adviser is free. It prefers the adviser who helped
before, retries missed calls within agreed hours, and reports at closing.

## Running it

`stet build` writes `tmp/main`. The phone switch sends it events on standard input and reads orders
from standard output, one JSON object to a line. Here Ann asks for a callback before Bob calls, so
Kim is kept for her while Bob holds:

```sh
{
  echo '{"event":"callback","caller":"ann","phone":"0101","hours":["00:00-24:00"],"answer_seconds":90}'
  echo '{"event":"call","caller":"bob","call":"c1"}'
  echo '{"event":"free","adviser":"kim"}'
  sleep 2
  echo '{"event":"answered","call":"out-1-1"}'
} | tmp/main run "$(mktemp -d)"
```

- `run FOLDER` works until its input ends or it gets a signal, and keeps the line in FOLDER. Its
  options are `--open 09:00-17:00` (all day by default), `--tries 3` for each phone in a day, and
  `--retry-after 10m`. All hours are in the machine's time zone, or in `TZ`.
- `report FOLDER` prints the last closing report and how things stand now, even while a worker runs.

It exits with 1 if it can't read, save or write, and with 2 for a wrong option.

| `event` | Fields | Meaning |
|-|-|-|
| `call` | `caller`, `call`, optional `helpers` | Somebody is holding. `caller` is their lasting id, and `call` is the switch's id for this call. |
| `callback` | `caller`, `phone`, `hours`, optional `answer_seconds` and `helpers` | They've agreed to be called back. Send `ended` when they hang up. |
| `cancel` | `caller` | They no longer need help. |
| `answered` | `call` | A dialed phone was picked up. |
| `ended` | `call` | A call was hung up, was busy or failed. |
| `helped` | `caller` | The conversation is over, and the adviser is writing notes. |
| `cut_off` | `caller` | The conversation never began, or broke off. They go back to their place. |
| `free`, `away` | `adviser` | An adviser is ready for a caller, or takes no more for now. |

A helper looks like `{"role":"captioner","phone":"18001","hours":["08:00-20:00"],"answer_seconds":10}`.
The other role is `relative`. `answer_seconds` is 45 if it's left out, and at most 3600.

| `order` | Meaning |
|-|-|
| `queued` | The call or callback is saved, with this `ticket` and so many `ahead`. |
| `set_aside`, `release` | `adviser` is now the one kept for `caller`, or nobody is any more. |
| `dial` | Ring `phone` as `call`. Never ring after `ring_until`. |
| `hang_up` | End `call`, if it hasn't ended. |
| `missed` | A party didn't come to the phone. There's no `retry_after` if that was the day's last try. |
| `offer_callback` | `caller` is holding in vain, because of `closed` or `helper_unavailable`. |
| `connect` | Join `calls` with `adviser`. Later send `helped` or `cut_off`, and then `free`. |
| `ask_outcome` | After a restart: `helped` or `cut_off` is still needed for `caller`. |
| `refused` | An event was ignored, for this `reason`. |
| `report` | Connections, waits and the callbacks that are `owed`. It comes at closing (`is_final`), and when the worker stops. |

Whenever a worker starts, the switch should send `call` for everyone who is holding, any `callback`
that got no `queued`, and then `free` for each adviser who is ready.

## What's proved

- The line is in order of arrival, and no caller id is in it twice. Hanging up, choosing a callback
  or calling again leaves a caller at their place. (At closing, those who hung up without a callback
  are dropped.)
- A callback stays owed, at its place, until an event says that the caller was helped or canceled.
- The order of turns: nobody's turn comes before an earlier place that can be reached, unless their
  phones have already been rung. Preferring an adviser never takes a free one from anybody.
- The one function that dials is only called at a time of day in that party's recorded hours, and its
  order names their phone.
- No phone is ringing unless an adviser is set aside for that request. Each time advisers are given
  out, every such request ends up with one who is on duty, and no two have the same one.
- The one function that puts a call through is only called when all of its parties are on the line,
  and its order has a call for each.
- Orders are only written after a save of the line has succeeded.

## What's only tested

Working out who can be reached, and handing each turn its adviser, so that a callback really is
served no later than a caller behind it. That the whole ring fits in the agreed hours, and the
conversion to local time. Recording hours and helpers, and keeping track of each phone, from the switch's events. Dial timing,
predictions, the preference, retries, closing, the report's figures, and reading the line back
after a crash.

src/days.tests runs whole days on a made-up switch, with an independent referee checking the rules
at each step. On its busy days, at least three in four who pick up are put through at once, and nine
in ten within 15 seconds. A prediction can be wrong, and then the caller holds until an adviser is
free. The scripts in test/ use real pipes and signals, and a line of 10,000 callbacks.
