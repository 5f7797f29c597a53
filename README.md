# Patient Callback Line

A worker for a hearing aid support line. It keeps live callers and callback requests in one line,
predicts when each adviser will finish, and rings the caller, their relative and their captioner so
that they all reach the phone just after an adviser is free. It prefers the adviser who helped
before, retries missed calls within agreed hours, and reports at closing.

## Running it

`stet build` writes `tmp/main`. The phone switch sends it events on standard input and reads orders
from standard output, one JSON object to a line. Here Ann asks for a callback before Bob calls, so
Kim is kept for her while Bob holds:

```sh
{
  echo '{"event":"callback","caller":"ann","phone":"0101","hours":["00:00-24:00"],"answer_seconds":90}'
  echo '{"event":"call","caller":"bob","call":"c1"}'
  echo '{"event":"free","adviser":"kim"}'
  sleep 2
  echo '{"event":"answered","call":"out-1-1"}'
} | tmp/main run "$(mktemp -d)"
```

- `run FOLDER` works until its input ends or it gets a signal, and keeps the line in FOLDER. Its
  options are `--open 09:00-17:00` (all day by default), `--tries 3` for each phone in a day, and
  `--retry-after 10m`. `--open` may have weekdays, as in `"Mon-Fri 09:00-17:00"`, but no date. On
  other days the line stays closed, and makes no closing report. All days and times are in the
  machine's time zone, or in `TZ`.
- `report FOLDER` prints the last closing report and how things stand now, even while a worker runs.
  It judges who can be rung by the last worker's opening hours.

It exits with 1 if it can't read, save or write, and with 2 for a wrong option. After a signal, it
ends by that signal. A worker whose folder has been moved, removed or replaced saves nothing more and
gives no more orders. When it would next save, even after a signal, it says why and exits with 1.

| `event` | Fields | Meaning |
|-|-|-|
| `call` | `caller`, `call`, optional `helpers` | Somebody is holding. `caller` is their lasting id, and `call` is the switch's id for this call. |
| `callback` | `caller`, `phone`, `hours`, optional `other_phone`, `answer_seconds`, `helpers` and `not_before` | They've agreed to be called back. Send `ended` when they hang up. |
| `postpone` | `caller`, `not_before` | Sets that time alone. It's refused unless they're owed a callback and aren't with an adviser. |
| `cancel` | `caller` | They no longer need help. |
| `answered` | `call` | A dialed phone was picked up. |
| `ended` | `call` | A call was hung up, was busy or failed. |
| `helped` | `caller` | The conversation is over, and the adviser is writing notes. |
| `cut_off` | `caller` | The conversation never began, or broke off. They go on holding at their place, so send `ended` first if they've gone. |
| `free`, `away` | `adviser` | An adviser is ready for a caller, or takes no more for now. |

An entry in `hours` is for every day, as `09:00-12:00` is, or begins with a weekday, a range of them
or a date: `Tue 14:00-16:00`, `Sat-Mon 09:00-12:00`, `2099-03-05 10:00-12:00`. Entries add up, and a
ring may run across two that touch, even over midnight.

`not_before` looks like `2099-03-05 14:00`. Until then, nobody is dialed for the request and no
adviser is kept for it, except while the caller is on the line. An attempt under way is called off,
which isn't a miss, and the caller keeps their place. Each `callback` or `postpone` replaces the
time, and a `callback` without one clears it.

`other_phone` is a second number for the caller, with the same `hours` and `answer_seconds`. The
first try rings `phone`, and after each of the caller's misses the next rings the number that wasn't
just missed. Both draw on the same tries, so three are `phone`, `other_phone` and `phone`. Opening,
calling in and changing details all start again from `phone`. Each `callback` replaces
`other_phone`, and removes it if it's left out or is the same as `phone`. A blank one is refused.
Helpers have one number each, and a helper's miss at either of the caller's uses the same tries.

Being out of tries goes only by the misses that still count. So tries come back when the caller's own
misses start again, or a helper who missed is dropped. The pause after each miss that still counts
goes on.

A helper looks like `{"role":"captioner","phone":"18001","hours":["08:00-20:00"],"answer_seconds":10}`.
The other role is `relative`. `answer_seconds` is 45 if it's left out, and at most 3600.

Parties of one request who are to be rung on the same number, compared exactly, share one call. It
rings for as long as the slowest of them needs, in hours that they all agreed to, and answering puts
them all on the line. Its `dial` and `missed` have the role `caller` if the caller shares it, and
otherwise the first helper's. When the caller has rung us, we can't tell from which phone, so every
helper's number is dialed, in that helper's hours. If the caller is on that phone, it's busy, which
is a miss.

Different requests take turns on a number. A request can't be reached while one that it would have to
dial is ringing or answered for another, until that call has ended or been hung up, or its caller is
`helped`. The same goes for a number that's yet to be dialed in another's attempt. The request keeps
its place, its tries and its next number, and others go past. If neither has begun, the earlier place
goes first. Calls that came in, or are for a captioner alone, are exempt.

| `order` | Meaning |
|-|-|
| `queued` | The call, callback or postponement is saved, with this `ticket` and so many `ahead`. After the last two it has `earliest`, unless no time suits everyone. |
| `ask_hours` | It follows `queued` if `caller` was already owed a callback, and after their `callback` or `postpone` no time suits everyone. They keep their place and stay owed, so ask them for other hours. Anybody else's callback is refused. |
| `canceled` | The `cancel` for `caller` is saved. It comes after any `hang_up` and `release` for it. |
| `set_aside`, `release` | `adviser` is now the one kept for `caller`, or nobody is any more. |
| `dial` | Ring `phone` as `call`. Never ring after `ring_until`. |
| `hang_up` | End `call`, if it hasn't ended. |
| `missed` | A party didn't come to the phone. There's no `retry_after` if that miss, or one that comes with it, used the last of the same tries. |
| `offer_callback` | `caller` is holding in vain, because of `closed` or `helper_unavailable`. |
| `connect` | Join `calls` with `adviser`. A shared call is listed once. Later send `helped` or `cut_off`, and then `free`. |
| `ask_outcome` | After a restart: `helped` or `cut_off` is still needed for `caller`. If the `connect` never came, send `cut_off`. |
| `refused` | An event was ignored, for this `reason`. |
| `report` | Connections, waits and the callbacks that are `owed`, each with `earliest` and `has_common_hours` worked out afresh, and `other_phone` if there is one. It comes at closing (`is_final`), and when the worker stops. |

`earliest` is the first minute, from the present one on and not before `not_before`, at whose start
the line is open and every party's hours have room for the slowest one's first ring. It takes no
account of misses, the queue, other requests' calls or clock changes.

After `cut_off`, helpers on other calls are hung up on, and rung again for the next turn. The next
`connect` counts its `held_seconds` from the `cut_off`.

A drop is a `cut_off` after `ended` for the call that we dialed to the caller. It may be a bad line or
an answering machine, and they look alike. After their first drop, the caller is dialed again at once
on the same number. Each later one is an ordinary miss of theirs. Drops start again whenever their
misses do, and outlast a restart. A helper's own call never counts, and nor does a conversation from
before a restart, or a call that only ends after the `cut_off`. So nothing limits how often a helper's
machine is rung for a caller who goes on holding, and the switch has to end a call to the caller's
machine before it sends `cut_off`.

Whenever a worker starts, the switch should begin by repeating, in their first order, every
`callback`, `postpone` and `cancel` that got no `queued`, `canceled` or `refused`. Then it should send
`call` for everyone who is holding, and then `free` for each adviser who is ready. The new worker
begins by repeating the last one's final `hang_up` and `release` orders, in case they were lost.
A repeated `postpone` is refused while its caller is on record as talking, so the switch has to send
it again after their `cut_off`.

## What's proved

These hold for every step of the worker, whatever the events, except that the last step before it
stops gives no turns. src/rules.stet has the exact words.

They go by the worker's own record of who is on a call, who is free, who has missed and who is
between tries. Keeping that record true is mostly only tested. Every `dial` and `connect` is proved to
be allowed, but it's only tested that somebody whose turn has come is then dialed and put through.

**Places**
- The line is in order of arrival, a newcomer joins at the back, and no caller id is in it twice.
- Somebody who is owed a callback keeps it, and their place, until an accepted `helped` or `cancel`.
  So postponing costs neither.
- Anybody else keeps their place until then too, unless they have no call on record at closing.
- A restart itself drops nobody. But it forgets who is holding, so if the line closed meanwhile,
  those who held without a callback lose their places.
- `cut_off` doesn't hang up or forget the call that the caller is on, unless the conversation is on
  record as being from before a restart.
- A refused event changes nothing. First callbacks aside, an event that could be read is refused
  exactly when it can't be true, such as `helped` for somebody who wasn't put through. So new hours
  from somebody who is owed a callback are never refused.
- An accepted `callback` or `postpone` brings a `queued`. The last order that an accepted `cancel`
  brings is `canceled`.

**Turns**
- When somebody's turn comes, everyone ahead of them who can be reached has had theirs, whether
  holding or called back. A turn means being put through, or having a free adviser wait while the
  phones ring. The one exception is a call that was already being dialed, which may pass one that
  isn't yet.
- Somebody can be reached if their `not_before` isn't holding them back, they aren't waiting for a
  number, and every party is on a call or may be rung now. To be rung, a party mustn't be between
  tries or out of them, and their hours must last as long as the slowest party's ring.
- Somebody waits for a number only if one that they have to dial is ringing or answered, is yet to be
  dialed in another's attempt, or is wanted by an earlier place that can be reached. That's judged
  before the step's turns are given, and lasts for the whole step.
- Somebody who has a free adviser waiting, and can still be reached, never loses that turn to
  anybody behind them, even if the adviser goes away.
- While the line is open, nobody who can be reached waits while a free adviser is kept for nobody.

**Dialing and connecting**
- The people, phones and hours on a request are those in the last accepted event that gave them, and
  its `not_before` is that of the last accepted `callback` or `postpone`.
- While the clock shows an earlier time than that, and the caller isn't on record as being on the
  line, there's no `dial` order for the request, and each step leaves it with no adviser set aside
  and no phone on record as ringing.
- Every `dial` order names one of those phones, and all of the ring, up to `ring_until`, is in the
  days and hours of everybody who is rung on that call. After each step, no phone is on record as
  ringing outside them.
- No number is dialed for a request while it's on record as ringing or answered for that request.
  It may still be dialed while the caller is calling us from it.
- No number is dialed for a request while it's on record as ringing or answered for another, or is
  yet to be dialed in another's attempt, unless one of the two calls is for a captioner alone.
- Every `dial` order names the adviser who is set aside for that request. No phone is on record as
  ringing without one, each is on duty, and no two requests that are being dialed have the same one.
- An adviser is on duty only from an accepted `free` until an `away` or a restart.
- Every `connect` order names an adviser who was free, and once each, the calls of its parties, all
  of whom are on record as being on the line. Its `kind` is `callback` exactly when the caller's
  call was dialed.
- Dropping or replacing a helper doesn't itself hang up the caller's call. What the rest of the step
  does is only tested: a ring stops if a new helper's hours rule it out, and an answered call goes on.

**Tries and two numbers**
- A caller with two numbers is never dialed on the one that they just missed, though a helper who
  has that number may be. A caller with no miss on record is dialed on `phone`.
- A caller's miss on either number adds one to the same count. A caller's first drop adds none, each
  later one adds one, and a conversation from before a restart adds neither a drop nor a miss.
- Whenever turns are given, somebody is out of tries exactly when the misses on record for everybody
  at their number have reached the day's tries. The caller's two numbers count as one.
- Nobody is dialed while they're between tries or out of them.
- Except at opening, or with a `call` or `callback` of their own, no step takes a miss or a drop off
  a caller's record, and only one that counts a miss of theirs changes which number is next. A restart
  changes none of these.

**Saying when**
- Given everyone's hours and a minute to start from, the search for `earliest` finds the first
  minute that suits them all, and finds none only if there's none up to the year 9999.
  src/earliest.stet has the exact words.

**The worker**
- It writes orders only after a save has succeeded.
- Every `dial` and `connect` that it writes agrees with the line that it has just saved. Hours are
  judged by its last look at the clock, in the machine's time zone.
- Every save has this worker's opening hours.

## What's only tested

- That the exception above only applies when there aren't advisers enough for both, and that nobody
  is rung ahead of time unless there are enough for those ahead of them.
- That the search for `earliest` is given the right people and starting minute, and that its answer
  decides `queued`, `ask_hours`, the report and which first callbacks are refused.
- Turning the clock and the zone into a local date and time, and reading events from JSON, with
  their weekdays and dates.
- That postponing counts no miss, and leaves helpers' earlier ones and their pause alone.
- That a helper's miss is put on record, and that a caller joins a helper's call only on the number
  that's next.
- That a caller's misses and drops start again at opening, on calling in and with new details, but
  not with the same details, and that a dropped helper's misses go.
- That just the right `cut_off` is taken for a drop, and which `missed` orders have a `retry_after`.
- Which of two attempts keeps a number that both come to need, and when somebody who waits for one is
  offered a callback.
- That a pickup is learned for the number that was rung.
- That there's no closing report on a day when the line doesn't open.
- Keeping track of each phone from `answered` and `ended`, of the pause after a miss, and of
  which advisers on duty are free.
- How long a shared phone rings, whose role it's given, and that its misses are counted once.
- That a caller who was cut off goes on holding through later steps, and that their helpers are rung
  again.
- That the other orders, such as `set_aside` and `hang_up`, tell the switch of each change.
- That an attempt isn't called off while everybody picks up, even as somebody's hours run out.
- Dial timing, predictions, the preference and the report's figures.
- That `report` judges who can be rung by the opening hours that were saved.
- Writing the line to disk, reading it back after a crash, and making up for orders that were lost.
- That a switch which repeats what went unanswered loses no callback, postponement or cancellation.
- That a worker whose folder has been replaced stops, and that nothing which was confirmed is lost.

An independent referee, src/referee.tests, keeps its own books and checks the rules against the
orders. It watches whole days on a made-up switch, some with restarts and refused events
(src/days.tests), and events in any order, with a clock that jumps, bad lines and shared phones
(src/jumble.tests). On the busy days, at least three in four who pick up are put through at once, and
nine in ten within 15 seconds. A prediction can be wrong, and then the caller holds until an adviser
is free. The scripts in test/ use real pipes and signals, a line of 10,000 callbacks, and dates as far
off as the year 9999.

## What's checked as it runs

A saved line is refused as damaged if its checksum is wrong. So is one that's out of order, has a
caller twice, has a phone ringing with no adviser set aside, or has a conversation with an unknown
adviser.
