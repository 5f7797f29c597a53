# Reviews

## 2027-01-09, at f8ad11c

I drove the built program through pipes, on the real clock, with `TZ` set to bring closing, opening
and the end of somebody's hours near. I tried two numbers with helpers on either, dialing ahead,
restarts while ringing and talking, 200 random runs of 250 steps with kills, odd JSON and text, wrong
zones and options, a saved line that was cut short or linked, lines saved by three older builds, a
second worker, the program's own output as input, and 10,000 callbacks with 200 advisers. I didn't
try a change of the clocks.

### Bugs

**1. Calling in or giving new details doesn't give the tries back, if a relative shares one of two
numbers.** The caller can't be helped until the next opening, even while she holds with an adviser
free. Run with `--retry-after 1s`, and let each event wait for the orders before it:

```
{"event":"callback","caller":"ann","phone":"0101","other_phone":"0770","hours":["00:00-24:00"],"helpers":[{"role":"relative","phone":"0101","hours":["00:00-24:00"]}]}
{"event":"free","adviser":"kim"}
```

Let every ring run out, which takes five minutes: out-1-1 to 0101, and then out-1-2 to 0770 with
out-1-3 to 0101. Or send `ended` for out-1-1, and later for out-1-2 and out-1-3 in one write. Ann has
now missed twice, and her relative once. Then send either or both of these:

```
{"event":"call","caller":"ann","call":"c1"}
{"event":"callback","caller":"ann","phone":"0101","other_phone":"0770","hours":["00:00-23:00"]}
```

- Right: 0101 is dialed. By NOTES.md, a caller's own misses start again when they call in or change
  their details, and a phone's tries go by the misses of everybody who has it. That leaves one of
  three used.
- Seen: `call` gets `offer_callback` with `helper_unavailable`. `callback` gets `queued` with the
  present minute as `earliest`. Nobody is dialed, though Kim is free and `report` shows 1 miss.
- She is dialed at once if she has no `other_phone`, or if out-1-3 ends just before out-1-2.

Dropping the relative fails likewise. With the relative on 0770, send `ended` for out-1-2 and out-1-4,
which are theirs, and for out-1-5, which is Ann's. Then repeat her `callback` with `"helpers":[]`.
NOTES.md says that a dropped helper's misses go, and `report` shows 1 miss, but she isn't dialed.

**2. After opening, `report` shows yesterday's misses until an event or an order comes.** This one is
minor. Run with `--open 00:01-24:00` just before midnight. Ann asks for a callback, Kim is free, and
out-1-1 gets `ended`. Send nothing more, and run `report` after 00:01.

- Right: 0 under `misses` in the new day's report. It gives "how things stand now, even while a worker
  runs", and misses start again at opening.
- Seen: 1, until any event is sent, such as `away` for Kim. Also, a worker that was killed after such
  a quiet opening, and started again after closing, made no closing report for that day.

### For the owner to decide

I saw each of these. They follow README.md and NOTES.md, but could hurt somebody.

1. **An answering machine can hold up the whole line.** It picks up Ann's callback, the adviser hears
   it, and the switch sends `ended`, `cut_off` and `free`. That isn't a miss, so the same number is
   dialed again at once, with no pause or limit, and `other_phone` is never tried. I stopped at six
   dials with `--tries 3`, while Bob held behind her. Should such a call count as a miss?
2. **A late `cut_off` is taken for the wrong conversation.** Bob's call with Kim drops, he calls
   again, and he's put through to Lee. Kim's `cut_off` and `free` then arrive, and Bob is put through
   to Kim while he's talking to Lee. Should `cut_off` and `helped` name the adviser?
3. **Two callers with one phone are dialed at once.** Ann and Bob both give 0101, and two advisers are
   free. While Ann talks, each of Bob's tries is busy, and they can use up his day. Should a number
   that's in use for one request wait for the other?
4. **Holding can use up a relative's tries.** Ann calls from 0101, and names a relative there. It's
   busy three times while she holds. She then takes the callback that's offered, gets the present
   minute as `earliest`, and isn't rung. Should `queued` say so when the day's tries are gone?
5. **A slow answerer can pass an earlier callback.** Bob is dialed ahead for Lee, who goes away. He
   then gets Kim before Ann, who was ahead and could be reached. Is that exception to SPEC.md wanted?
6. **A restart over closing costs a holder their place,** even if it lasts seconds and `call` is the
   first event. On a line that's always open, Ann went from ticket 1 to 3 at midnight.
7. **A callback can be promised that can never be made.** At 09:58:30, Ann gives today's date with
   09:00-10:00, and 40 seconds to answer. She gets `earliest` 09:58, but her ring no longer fits.
   There's no `ask_hours`, then or when her date goes by. Only the report shows it.
8. **After a crash, the report leaves out a callback whose outcome isn't known.** It had been put
   through, and the `connect` may have been lost. Until `ask_outcome` is answered, it isn't in `owed`.
9. **Opening cuts short the pause after a day's last miss.** On a line that's always open, a last miss
   at 23:59:55 was followed by a ring on the same number at midnight, with `--retry-after 10m`.

## 2027-01-09, at 689a07d

I looked where the review above didn't, in the built program and on the real clock. The code is the
same, so its findings still stand. I tried events that cross a restart, a folder replaced while in
use, reused call ids, a closing with no worker, and advisers who leave during a ring.

Nothing went wrong with the clocks going forward and back (by `TZ` rules, during a ring and at
midnight), 1,000 events split across ticks, a worker frozen through a whole ring, a socket for input
and output, 200 kills amid saves, a deleted folder, a history of 300,000 callers, or a
`--retry-after` of centuries. Dial timing, the preference and the report's figures agreed with what I
worked out by hand for two short runs. I didn't try setting the machine's own clock.

### Bugs

**1. A restart can lose a postponement or a cancellation, though the switch does all that README.md
asks.** Here the orders never reach the switch. So it sends the next worker the `callback` that got no
`queued`, and then `free`:

```sh
d=$(mktemp -d)
ann='{"event":"callback","caller":"ann","phone":"0101","hours":["00:00-24:00"]}'
later='{"event":"postpone","caller":"ann","not_before":"2099-03-05 14:00"}'
printf '%s\n%s\n' "$ann" "$later" > "$d/events"
tmp/main run "$d" < "$d/events" > /dev/full
printf '%s\n%s\n' "$ann" '{"event":"free","adviser":"kim"}' | tmp/main run "$d"
```

- Right: nobody is dialed, by rule 10 in NOTES.md. Ann's last word was 2099, and `report` shows that
  time between the two runs.
- Seen: 0101 is dialed at once. It's the same with `cancel` in place of `postpone`.
- An ordinary stop does it too. Ann and Bob are owed callbacks, and her `postpone` and his `cancel`
  are written just after SIGTERM. The write succeeds, and the next worker dials both, in 40 runs of
  40. README.md has the switch repeat neither event, and no order confirms a waiting caller's `cancel`.

**2. If the folder is replaced while a worker runs, a second worker is let in, and promised callbacks
are lost without warning.** Start `run line`, and send Ann's `callback`. Replace the folder, as in
moving or restoring it: `mv line old && cp -a old line`. Start another `run line`, and send it Bob's
`callback`, which gets `queued` with ticket 2. End that worker, and then stop the first with SIGTERM.

- Right: Bob is still owed, by rule 6, or else the second worker is turned away before it promises
  him anything.
- Seen: `report` owes only Ann, and neither worker complains. If the first is sent Cy's `callback`
  meanwhile, he gets ticket 2 as well.

**3. After a restart, somebody who calls again can be dropped from the line while they hold.** It takes
a switch that uses a call's id again once that call has ended, which is otherwise accepted. Ann calls
on c1 and is put through to Kim. Stop the worker, start another, and send these after `ask_outcome`:

```
{"event":"ended","call":"c1"}
{"event":"call","caller":"ann","call":"c1"}
{"event":"helped","caller":"ann"}
{"event":"free","adviser":"kim"}
```

- Right: `helped` is refused, and Ann is put through to Kim. This worker was told that the first call
  ended, and by NOTES.md a new call from somebody who was put through keeps their place. That's what
  happens with no restart, or with c2 as the new id.
- Seen: she gets `queued` with ticket 1, and then nothing. She holds while Kim is free, and the report
  has nobody holding.

**4. A closing report that's made late says that no time suited somebody, when one did.** This one is
minor. Run with `--open 09:00-17:00`. At 16:59 on 2027-01-08, Ann gives `2027-01-09 09:00-12:00`, and
the worker stops. Start the next at 13:00 on the 9th, and run `report`. I set both times by `TZ`.

- Right: "Report for 2027-01-08, at closing" has `2027-01-09 09:00` for Ann. By NOTES.md, it's printed
  "with the `earliest` that it had at closing".
- Seen: `-` and "no time suits everyone", so her hours get the blame for the worker's absence.

### For the owner to decide

I saw each of these. None breaks README.md or NOTES.md, but each could hurt somebody.

1. **Giving up on a wait that we caused uses up a try.** Ann is dialed for Kim, who goes away. The ring
   goes on for Lee, who has just begun a call whose end can't be predicted. Ann picks up, holds for
   100 seconds and hangs up. That's her miss, and on her last try she isn't rung when Lee is free.
   Should it count when no adviser was there?
2. **Somebody whom we rang can be left holding with nobody on duty.** Ann has picked up and her
   captioner is ringing, when the only adviser goes away. The captioner is hung up on and there's a
   `release`, but Ann gets no `offer_callback`. Should she be told?
3. **One old pickup outweighs what a caller says now.** 0101 was once answered in a second. Ann later
   says that she needs 180 seconds, and her captioner 10. The captioner is dialed first, and Ann nine
   seconds later, so the captioner would hold for three minutes. Should a new `answer_seconds` count
   for more?
4. **Rings that are called off have no pause or limit.** The only adviser went `free` and `away` six
   times, and Ann was rung and hung up on six times in five seconds, with `--tries 3`. Should a slow
   answerer get a rest after that?
5. **One ring can keep an adviser idle for two hours.** With `answer_seconds` 3600, Ann's first `dial`
   is for 7,230 seconds, and Kim is set aside while Bob holds. Is that limit wanted?
6. **A `call` can make a promised callback impossible, with no `ask_hours`.** Ann is owed one in
   09:00-12:00, and calls in naming a relative who is only there one afternoon. She gets the usual
   `helper_unavailable`, and hangs up to wait. No time suits them both, and only the report says so.
