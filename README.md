# Patient Callback Line

This program runs the queue of a hearing aid support line. Many of its callers need a long time to
reach the phone, and some need a relative or a captioner on the call. So it lets them hang up without
losing their place. It predicts when each adviser will finish, and rings everybody who is needed so
that they reach the phone just after an adviser is free. It prefers the adviser who helped before,
tries missed calls again within agreed hours, and reports at closing.

The program doesn't make calls itself. A phone switch tells it what has happened, and it tells the
switch what to do.

## Try it

Run `stet build`, which writes the program to `tmp/main`. Then paste this into a shell, where it
plays the switch. Ann asks for a callback, Bob calls and holds, and Cy asks for a callback on a
distant date. The adviser Kim comes free, and two seconds later Ann picks up.

```sh
folder=$(mktemp -d)
{
  echo '{"event":"callback","caller":"ann","phone":"0101","hours":["00:00-24:00"],"answer_seconds":90}'
  echo '{"event":"call","caller":"bob","call":"c1"}'
  echo '{"event":"callback","caller":"cy","phone":"0303","hours":["2099-03-05 14:00-16:00"]}'
  echo '{"event":"free","adviser":"kim"}'
  sleep 2
  echo '{"event":"answered","call":"out-1-1"}'
} | tmp/main run "$folder"
```

Ann was first, so Kim is kept for her while Bob holds. This comes back, with your own date and time.
The last line is cut short here.

```json
{"order":"queued","caller":"ann","ticket":1,"ahead":0,"earliest":"2027-01-09 06:52"}
{"order":"queued","caller":"bob","ticket":2,"ahead":1}
{"order":"queued","caller":"cy","ticket":3,"ahead":2,"earliest":"2099-03-05 14:00"}
{"order":"set_aside","caller":"ann","adviser":"kim"}
{"order":"dial","call":"out-1-1","phone":"0101","role":"caller","caller":"ann","adviser":"kim","ring_until":"2027-01-09T06:56:16.777073Z"}
{"order":"connect","caller":"ann","adviser":"kim","calls":["out-1-1"],"kind":"callback","waited_seconds":2,"held_seconds":0}
{"order":"report","date":"2027-01-09","is_final":false,"tally":{…},"holding":1,"hung_up":0,"owed":[{"caller":"cy",…}]}
```

The line is saved in the folder, and you can ask how it stands:

```sh
tmp/main report "$folder"
```

```text
Report for 2027-01-09, so far
                       calls  mean wait  longest
Connected live             0          -        -
Connected by callback      1      0m02s    0m02s
  after picking up         1      0m00s    0m00s
Same adviser as before: 0 of 0
Phones dialed: 1, of which missed: 0
Still holding: 0
Hung up without a callback: 1
Callbacks still owed: 1
ticket  caller  phone  helpers  misses  earliest          hours
     3  cy      0303         0       0  2099-03-05 14:00  2099-03-05 14:00-16:00
```

Bob counts as having hung up, because the program has stopped and can't know that he's still there.

## The words used here

- The **worker** is this program while it runs. The switch sends it **events**, and it gives the
  switch **orders**.
- A **step** is one round of the worker's, in which it takes in the events that have come, looks at
  the clock and gives orders. It takes one whenever events come, and otherwise every second.
- A **request** is one caller's place in line, whether they're holding or waiting to be called back.
  A callback is **owed** from when it's accepted until the caller is helped or cancels.
- A **helper** is a relative or a captioner whom the caller needs on the call. A request's
  **parties** are its caller and their helpers.
- An **attempt** is the ringing of a request's phones, with an adviser **set aside** for it. It may
  begin while that adviser is still busy. It ends when the caller is **put through** to the adviser,
  or when it's **called off**.
- A request has its **turn** when it's put through, or a free adviser is waiting while its phones ring.
- A **miss** is a call of ours that somebody didn't come to, or didn't stay on. Each uses up one of
  that phone's **tries** for the day.
- A **drop** is a call of ours to the caller that has ended by the time that the switch says the
  conversation was cut off.

## Commands

`tmp/main run FOLDER` starts a worker, which keeps the line in FOLDER. It reads events from standard
input and writes orders to standard output, until its input ends or it gets a signal.

| Option | Default | Meaning |
|-|-|-|
| `--open` | all day | These are the line's opening hours, such as `09:00-17:00` or `"Mon-Fri 09:00-17:00"`. They can't have a date. On other days the line stays closed, and makes no closing report. |
| `--tries` | `3` | Each phone may be missed this often in a day. |
| `--retry-after` | `10m` | Somebody who misses a call isn't rung again for this long. |

`tmp/main report FOLDER` prints the last closing report and how things stand now, even while a worker
runs. It judges who can be rung by the last worker's opening hours.

All days and times are in the machine's time zone, or in `TZ`. The program exits with 1 if it can't
read, save or write, and with 2 for a wrong option. After a signal, it ends by that signal. A worker
whose folder has been moved, removed or replaced saves nothing more and gives no more orders. When it
would next save, even after a signal, it says why and exits with 1.

## Connecting a switch

Each event and each order is one JSON object on a line of its own.

### What the switch has to do

While a worker runs:
- Give each caller one lasting id, and each incoming call an id that doesn't begin with `out-`.
- Send `ended` whenever a call ends, including the one on which a caller agreed to a callback.
- Act on every order, and never let a phone ring after its `ring_until`.
- After each `connect`, send `helped` or `cut_off`, and then `free` when the adviser is ready again.
- If the caller has gone, send `ended` before `cut_off`, or they're taken to be still holding. If an
  answering machine picked up, end that call first, or it isn't counted as a drop.
- After `ask_hours`, ask the caller for other hours.

When a new worker starts:
1. Act on all the orders that the last worker wrote. In case they were lost, the new one repeats the
   `hang_up` and `release` orders of that worker's last step, but no others.
2. Repeat, in their first order, every `callback`, `postpone` and `cancel` that got no `queued`,
   `canceled` or `refused`. Each is taken like any other event. So a `cancel` that had been saved is
   refused the second time, and a `callback` that's repeated before it gets a new ticket.
3. Send `call` for everyone who is holding, and then `free` for each adviser who is ready.
4. Answer each `ask_outcome` with `helped` or `cut_off` once that conversation is over. If its
   `connect` never came, send `cut_off`.
5. A `postpone` is refused while its caller is on record as being with an adviser, so send it again
   after their `cut_off`.
6. That `cut_off` hangs up the calls that we dialed for the old conversation, but not one that the
   caller made. Either end that call, or send `call` with the same id, before or after the `cut_off`,
   so that they go on holding.

### Events

| `event` | Fields | Meaning |
|-|-|-|
| `call` | `caller`, `call`, optional `helpers` | Somebody has called, and is holding. `caller` is their id, and `call` is the call's. |
| `callback` | `caller`, `phone`, `hours`, optional `other_phone`, `answer_seconds`, `helpers` and `not_before` | They've agreed to be called back. |
| `postpone` | `caller`, `not_before` | They don't want the callback before that time. It's refused unless they're owed one and aren't with an adviser. |
| `cancel` | `caller` | They no longer need help. |
| `answered` | `call` | A phone that we dialed was picked up. If the worker has no such call, it orders `hang_up`. |
| `ended` | `call` | A call was hung up, was busy or failed. |
| `helped` | `caller` | The conversation is over, and the adviser is writing notes. |
| `cut_off` | `caller` | The conversation never began, or broke off. The caller goes back to their place. |
| `free` | `adviser` | An adviser is ready for a caller. |
| `away` | `adviser` | An adviser takes no more callers for now. |

- `hours` lists when somebody may be rung. An entry is for every day, as `09:00-12:00` is, or begins
  with a weekday, a range of them or a date: `Tue 14:00-16:00`, `Sat-Mon 09:00-12:00`,
  `2099-03-05 10:00-12:00`. Entries add up, and a ring may run across two that touch, even over
  midnight.
- `answer_seconds` is how long they need to reach the phone. It's 45 if it's left out, and at most 3600.
- `helpers` lists people such as
  `{"role":"captioner","phone":"18001","hours":["08:00-20:00"],"answer_seconds":10}`. The other role
  is `relative`, and a helper has only one number.
- `other_phone` is a second number for the caller, with the same `hours` and `answer_seconds`. It
  counts as left out if it's the same as `phone`, and it's refused if it's blank.
- `not_before` is a time such as `2099-03-05 14:00`. Only a `callback` or a `postpone` changes it.

A newer `callback` replaces the phones, the hours and `not_before`, so leaving out `other_phone` or
`not_before` removes it. In a `call` or a `callback`, `helpers` replaces the helpers, but leaving it
out keeps them. An event with an unknown field is refused.

### Orders

| `order` | Meaning |
|-|-|
| `queued` | The call, callback or postponement is saved, with this `ticket` and so many `ahead`. After the last two it has `earliest`, unless no time suits everyone. |
| `ask_hours` | It follows `queued` if no time suits everyone after a `callback` or `postpone` from somebody who was already owed a callback. They keep their place and stay owed. Anybody else's callback would be refused. |
| `canceled` | The `cancel` for `caller` is saved. It comes after any `hang_up` and `release` for it. |
| `set_aside` | `adviser` is now the one who is kept for `caller`. |
| `release` | Nobody is kept for `caller` any more. |
| `dial` | Ring `phone`, as the call with the id `call`, until `ring_until`. |
| `hang_up` | End `call`, if it hasn't ended. |
| `missed` | A party missed a call. There's no `retry_after` if that miss, or one that comes with it, used the last of the same tries. |
| `offer_callback` | `caller` is holding in vain, because of `closed` or `helper_unavailable`. |
| `connect` | Join `calls` with `adviser`. A call that several parties share is listed once. |
| `ask_outcome` | The last worker never heard how `caller`'s conversation ended. |
| `refused` | An event was ignored, for this `reason`. |
| `report` | It has the connections, the waits and the callbacks that are `owed`, each with `earliest` and `has_common_hours` worked out afresh, and `other_phone` if there is one. It comes at closing (`is_final`), and when the worker stops. |

`earliest` is the first minute, from the present one on and not before `not_before`, at whose start
the line is open and every party's hours have room for the slowest one's first ring. It takes no
account of misses, the queue, other requests' calls or clock changes.

## How the line behaves

These are the main rules, and NOTES.md has the finer ones.

**Turns go in order of arrival,** whether somebody holds or is called back. If a request can't be
reached for now, others go past it, and it keeps its place.

**A postponed request waits.** Until its `not_before`, nobody is dialed for it and no adviser is kept
for it, except while the caller is on the line. An attempt that's under way is called off, which
isn't a miss.

**A missed call is tried again** after a pause, until the day's tries are used up. A caller with two
numbers is rung on `phone` first, and after each miss on the number that wasn't just missed. Both draw
on the same tries, so three are `phone`, `other_phone` and `phone`. A caller's misses and drops start
again, and `phone` is next, when the line opens, when they call in and when they change their details.

**A caller who is cut off goes on holding** at their place, if their call hasn't ended. Helpers on
other calls are hung up on, and are rung again for the next turn.

**A drop may be a bad line or an answering machine,** and those look alike. So after a first drop the
caller is dialed again at once on the same number, and each later one is an ordinary miss.

**Parties of one request who are at the same number share one call.** It rings for as long as the
slowest of them needs, in hours that they all agreed to, and answering puts them all on the line.

**Different requests take turns on a number.** One waits while a number that it has to dial is in use
for another. Calls that came in, or are for a captioner alone, don't count.

## Limits

- `cut_off` and `helped` name no adviser, so a late one is taken for the caller's next conversation.
  If the switch reuses a call's id after a restart, a late `helped` can drop somebody who is holding.
- Somebody whom we rang gets no `offer_callback` when the last adviser leaves.
- A ring that's called off has no pause after it, so the phone may be rung again at once.
- No `ask_hours` comes when a caller's date goes by, or when a `call` names a helper who has no hours
  in common with them.
- `owed` leaves out anybody who is on record as talking, even after a crash.
- After opening, `report` shows yesterday's misses until an event or an order comes.
- A helper's own call is never a drop, so nothing limits how often a helper's answering machine is
  rung for a caller who goes on holding. The same is true of the caller's machine if the switch sends
  `cut_off` before `ended`.

## What's proved

The compiler has proved that these rules hold for every step of the worker, whatever the events,
except that the last step before it stops gives no turns. The exact words are the claims on
`Desk.step` in src/desk.stet, on the functions that it calls, and in src/worker.stet. src/rules.stet
defines their terms for the whole line, including who may be made to wait for a number.

The rules go by the worker's own record of who is on a call, who is free, who has missed and who is
between tries. Keeping that record true is mostly only tested. Every `dial` and `connect` is proved to
be allowed, but it's only tested that somebody whose turn has come is then dialed and put through.

**Places**
- The line is in order of arrival, a newcomer joins at the back, and no caller id is in it twice.
- Somebody who is owed a callback keeps it, and their place, until an accepted `helped` or `cancel`.
  So postponing costs neither.
- Somebody who isn't owed a callback keeps their place until an accepted `helped` or `cancel`, unless
  they have no call on record at closing.
- A restart itself drops nobody. But it forgets who is holding, so if the line closed meanwhile,
  those who held without a callback lose their places.
- `cut_off` doesn't hang up or forget the call that the caller is on, unless the conversation is on
  record as being from before a restart.
- A refused event changes nothing. First callbacks aside, an event that could be read is refused
  exactly when it can't be true, such as `helped` for somebody who wasn't put through. So new hours
  from somebody who is owed a callback are never refused.
- An accepted `callback` or `postpone` brings a `queued`. The last order that an accepted `cancel`
  brings is `canceled`.

**Turns**
- When somebody's turn comes, everyone ahead of them who can be reached has had theirs, whether
  holding or called back. The one exception is a call that was already being dialed, which may pass
  one that isn't yet.
- Somebody can be reached if their `not_before` doesn't rule it out, they aren't waiting for a
  number, and every party is on a call or may be rung now. To be rung, a party mustn't be between
  tries or out of them, and their hours must last as long as the slowest party's ring.
- Somebody waits for a number only if one that they have to dial is ringing or answered, is yet to be
  dialed in another's attempt, or is wanted by an earlier place that can be reached. That's judged
  before the step's turns are given, and lasts for the whole step.
- Somebody who has a free adviser waiting, and can still be reached, never loses that turn to
  anybody behind them, even if the adviser goes away.
- While the line is open, nobody who can be reached waits while a free adviser is kept for nobody.

**Dialing and connecting**
- The people, phones and hours on a request are those in the last accepted event that gave them, and
  its `not_before` is that of the last accepted `callback` or `postpone`.
- While the clock shows an earlier time than `not_before`, and the caller isn't on record as being on
  the line, there's no `dial` order for the request, and each step leaves it with no adviser set aside
  and no phone on record as ringing.
- Every `dial` order names one of the request's phones, and all of the ring, up to `ring_until`, is in
  the days and hours of everybody who is rung on that call. After each step, no phone is on record as
  ringing outside them.
- No number is dialed for a request while it's on record as ringing or answered for that request.
  It may still be dialed while the caller is calling us from it.
- No number is dialed for a request while it's on record as ringing or answered for another, or is
  yet to be dialed in another's attempt, unless one of the two calls is for a captioner alone.
- Every `dial` order names the adviser who is set aside for that request. No phone is on record as
  ringing without one, each is on duty, and no two requests that are being dialed have the same one.
- An adviser is on duty only from an accepted `free` until an `away` or a restart.
- Every `connect` order names an adviser who was free, and once each, the calls of its parties, all
  of whom are on record as being on the line. Its `kind` is `callback` exactly when the caller's
  call was dialed.
- Dropping or replacing a helper doesn't itself hang up the caller's call. What the rest of the step
  does is only tested: a ring stops if a new helper's hours rule it out, and an answered call goes on.

**Tries and two numbers**
- A caller with two numbers is never dialed on the one that they just missed, though a helper who
  has that number may be. A caller with no miss on record is dialed on `phone`.
- A caller's miss on either number adds one to the same count. A caller's first drop adds none, each
  later one adds one, and a conversation from before a restart adds neither a drop nor a miss.
- Whenever turns are given, somebody is out of tries exactly when the misses on record for everybody
  at their number have reached the day's tries. The caller's two numbers count as one.
- Nobody is dialed while they're between tries or out of them.
- Except at opening, or with a `call` or `callback` of their own, no step takes a miss or a drop off
  a caller's record, and only one that counts a miss of theirs changes which number is next. A restart
  changes none of these.

**Saying when**
- Given everyone's hours and a minute to start from, the search for `earliest` finds the first
  minute that suits them all, and finds none only if there's none up to the year 9999.
  src/earliest.stet has the exact words.

**The worker**
- The worker writes orders only after a save has succeeded.
- Every `dial` and `connect` that it writes agrees with the line that it has just saved. Hours are
  judged by its last look at the clock, in the machine's time zone.
- Every save has this worker's opening hours.

## What's only tested

These are checked by tests, and aren't proved.

**Turns and timing**
- A call that's being dialed only passes an earlier place when there aren't advisers enough for both,
  and nobody is rung ahead of time unless there are enough for those ahead of them.
- An attempt isn't called off while everybody picks up, even as somebody's hours run out.
- Advisers' finishes are predicted, phones are dialed at the right moment, the adviser who helped
  before is preferred, and a pickup is learned for the number that was rung.
- The record of each phone follows `answered` and `ended`, and the records of the pause after a miss
  and of which advisers on duty are free are kept true.
- A caller who was cut off goes on holding through later steps, and their helpers are rung again.
- The orders other than `dial` and `connect`, such as `set_aside` and `hang_up`, tell the switch of
  each change.

**Misses and shared numbers**
- A helper's miss is put on record, and goes when that helper is dropped.
- Postponing counts no miss, and leaves helpers' earlier ones and their pause alone.
- A caller's misses and drops start again at opening, on calling in and with new details, but not with
  the same details.
- Just the right `cut_off` is taken for a drop, and just the right `missed` orders have a `retry_after`.
- A shared phone rings for long enough and is given the right role, and its misses are counted once. A
  caller joins a helper's call only on the number that's next.
- If two attempts come to need one number, the right one keeps it, and a caller who holds for a number
  is offered a callback at the right time.

**Times and reports**
- The clock and the zone give the right local date and time, and events are read correctly from JSON,
  with their weekdays and dates.
- The search for `earliest` is given the right people and starting minute, and its answer decides
  `queued`, `ask_hours`, the report and which first callbacks are refused.
- The report's figures are right, and it judges who can be rung by the opening hours that were saved.
  There's no closing report on a day when the line doesn't open.

**Saving and restarting**
- The line is written to disk and read back after a crash, and orders that were lost are made up for.
- Lines that earlier versions saved still open.
- A switch that repeats what went unanswered loses no callback, postponement or cancellation.
- A worker whose folder has been replaced stops, and nothing that was confirmed is lost.

An independent referee, src/referee.tests, keeps its own books and checks the rules against the
orders. It watches whole days on a made-up switch, some with restarts and refused events
(src/days.tests), and events in any order, with a clock that jumps, bad lines and shared phones
(src/jumble.tests). On the busy days, at least three in four who pick up are put through at once, and
nine in ten within 15 seconds. A prediction can be wrong, and then the caller holds until an adviser
is free. The scripts in test/ use real pipes and signals, a line of 10,000 callbacks, and dates as far
off as the year 9999.

## What's checked as it runs

A saved line is refused as damaged if its checksum is wrong. So is one that's out of order, has a
caller twice, has a phone ringing with no adviser set aside, or has a conversation with an unknown
adviser.

## Working on it

`stet test --scripts` runs the tests, and `stet prove` checks the proofs. The code is in src/:
- worker.stet is the loop that reads events, saves the line and writes orders.
- desk.stet takes in the events, and dispatch.stet gives the turns.
- request.stet and request/ have one caller's request, and party.stet has one person on it.
- tries.stet has the misses, drops and tries.
- desk_tests/ plays short scenes at the desk, and main_tests/ runs the whole program.
