# Reviews

## 2027-01-09, at f8ad11c

I drove the built program through pipes, on the real clock, with `TZ` set to bring closing, opening
and the end of somebody's hours near. I tried two numbers with helpers on either, dialing ahead,
restarts while ringing and talking, 200 random runs of 250 steps with kills, odd JSON and text, wrong
zones and options, a saved line that was cut short or linked, lines saved by three older builds, a
second worker, the program's own output as input, and 10,000 callbacks with 200 advisers. I didn't
try a change of the clocks.

### Bugs

**1. Calling in or giving new details doesn't give the tries back, if a relative shares one of two
numbers.** The caller can't be helped until the next opening, even while she holds with an adviser
free. Run with `--retry-after 1s`, and let each event wait for the orders before it:

```
{"event":"callback","caller":"ann","phone":"0101","other_phone":"0770","hours":["00:00-24:00"],"helpers":[{"role":"relative","phone":"0101","hours":["00:00-24:00"]}]}
{"event":"free","adviser":"kim"}
```

Let every ring run out, which takes five minutes: out-1-1 to 0101, and then out-1-2 to 0770 with
out-1-3 to 0101. Or send `ended` for out-1-1, and later for out-1-2 and out-1-3 in one write. Ann has
now missed twice, and her relative once. Then send either or both of these:

```
{"event":"call","caller":"ann","call":"c1"}
{"event":"callback","caller":"ann","phone":"0101","other_phone":"0770","hours":["00:00-23:00"]}
```

- Right: 0101 is dialed. By NOTES.md, a caller's own misses start again when they call in or change
  their details, and a phone's tries go by the misses of everybody who has it. That leaves one of
  three used.
- Seen: `call` gets `offer_callback` with `helper_unavailable`. `callback` gets `queued` with the
  present minute as `earliest`. Nobody is dialed, though Kim is free and `report` shows 1 miss.
- She is dialed at once if she has no `other_phone`, or if out-1-3 ends just before out-1-2.

Dropping the relative fails likewise. With the relative on 0770, send `ended` for out-1-2 and out-1-4,
which are theirs, and for out-1-5, which is Ann's. Then repeat her `callback` with `"helpers":[]`.
NOTES.md says that a dropped helper's misses go, and `report` shows 1 miss, but she isn't dialed.

**2. After opening, `report` shows yesterday's misses until an event or an order comes.** This one is
minor. Run with `--open 00:01-24:00` just before midnight. Ann asks for a callback, Kim is free, and
out-1-1 gets `ended`. Send nothing more, and run `report` after 00:01.

- Right: 0 under `misses` in the new day's report. It gives "how things stand now, even while a worker
  runs", and misses start again at opening.
- Seen: 1, until any event is sent, such as `away` for Kim. Also, a worker that was killed after such
  a quiet opening, and started again after closing, made no closing report for that day.

### For the owner to decide

I saw each of these. They follow README.md and NOTES.md, but could hurt somebody.

1. **An answering machine can hold up the whole line.** It picks up Ann's callback, the adviser hears
   it, and the switch sends `ended`, `cut_off` and `free`. That isn't a miss, so the same number is
   dialed again at once, with no pause or limit, and `other_phone` is never tried. I stopped at six
   dials with `--tries 3`, while Bob held behind her. Should such a call count as a miss?
2. **A late `cut_off` is taken for the wrong conversation.** Bob's call with Kim drops, he calls
   again, and he's put through to Lee. Kim's `cut_off` and `free` then arrive, and Bob is put through
   to Kim while he's talking to Lee. Should `cut_off` and `helped` name the adviser?
3. **Two callers with one phone are dialed at once.** Ann and Bob both give 0101, and two advisers are
   free. While Ann talks, each of Bob's tries is busy, and they can use up his day. Should a number
   that's in use for one request wait for the other?
4. **Holding can use up a relative's tries.** Ann calls from 0101, and names a relative there. It's
   busy three times while she holds. She then takes the callback that's offered, gets the present
   minute as `earliest`, and isn't rung. Should `queued` say so when the day's tries are gone?
5. **A slow answerer can pass an earlier callback.** Bob is dialed ahead for Lee, who goes away. He
   then gets Kim before Ann, who was ahead and could be reached. Is that exception to SPEC.md wanted?
6. **A restart over closing costs a holder their place,** even if it lasts seconds and `call` is the
   first event. On a line that's always open, Ann went from ticket 1 to 3 at midnight.
7. **A callback can be promised that can never be made.** At 09:58:30, Ann gives today's date with
   09:00-10:00, and 40 seconds to answer. She gets `earliest` 09:58, but her ring no longer fits.
   There's no `ask_hours`, then or when her date goes by. Only the report shows it.
8. **After a crash, the report leaves out a callback whose outcome isn't known.** It had been put
   through, and the `connect` may have been lost. Until `ask_outcome` is answered, it isn't in `owed`.
9. **Opening cuts short the pause after a day's last miss.** On a line that's always open, a last miss
   at 23:59:55 was followed by a ring on the same number at midnight, with `--retry-after 10m`.
