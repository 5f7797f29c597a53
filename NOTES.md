# Notes

## Rules that must always hold
1. Choosing a callback never costs me my place in line.
2. Nobody rings me, my relative or my captioner outside the hours that each of us agreed to, or on a day that we didn't.
3. Nobody rings any of us unless an adviser is set aside for my call, and for nobody else's.
4. If I call again I still have one request, with my earlier place.
5. I'm not put through until everyone I need is on the line.
6. A callback that I was promised is owed until I've been helped or I cancel, even past closing or a crash.
7. No number is dialed for my request while it's already ringing or answered for my request.
8. Being cut off never costs me my place, or the call that I'm still on.
9. Once I've given new hours, I'm rung only in those.
10. Nobody is rung for me before the time that I asked for, unless I'm on the line.
11. Postponing never costs me my place or my callback.
12. If I miss a call on one of my two numbers, my next try that day is on the other, unless I've called in or changed my details.
13. A miss on either of my numbers uses up one of the same tries.
14. My answering machine can't keep others waiting for ever.
15. A confirmed callback, postponement or cancellation survives a restart or a second worker.
16. My phone isn't dialed for somebody else during my callback. A call for a captioner alone is exempt.

## Other rules
- Nobody waits for their old adviser. The preference only chooses among advisers who are free.
- A callback that's left over is tried on the next day that its hours allow and an adviser is there. If its dates have all gone by, it stays owed. Hours belong to a request: a relative who helps two callers is rung for each in the hours given with that caller's.
- When a callback's turn comes, a free adviser waits while the phones ring, even if others are holding.
- While a request is postponed, or somebody needed is outside their hours or between tries, others go past, and the place is kept. A call that's already being dialed is seen through even if an earlier place then becomes reachable, or if advisers run short while an earlier caller holds.
- An attempt that comes to need a number that's another's, as with new details, is called off, which isn't a miss. If two come to need it together, the earlier place has it.
- A caller who holds while a relative's number is another's gets `offer_callback` with `helper_unavailable`. They don't while it's only wanted by an earlier place that hasn't begun.
- Hanging up without a callback keeps the place until closing, even if that's midnight on a line that's always open, in case the caller calls again. They're never dialed. A restart counts as a hang-up until the switch sends `call` again, so if no worker is running at closing, somebody who held throughout without a callback goes to the back.
- Callers are told apart by the switch's `caller` id, compared exactly, and not by phone number.
- A newer callback replaces the phones and hours, and a turn that has come is kept if the new phone may be rung. `helpers` replaces the helpers, and leaving it out keeps them. A helper who is replaced is hung up on, unless somebody who is still needed shares their call. That's so even if the call has just been put through, and a new one is rung the next time that it is.
- Somebody who comes to be needed at a number that's already ringing or answered, such as a new helper, joins that call if they may be rung now. A ring is stopped, and dialed again when it can be, if the rest of it isn't in their hours, or if it's too short for them and the caller isn't on it. That isn't a miss.
- If the caller calls in, the call that we dialed to them is hung up, and so is a ring if they give new details. A helper who shared it is dialed again.
- A new helper stops the caller's phone from ringing if they share it and their hours don't cover the rest of the ring, or if they can't be rung now, since that ends the attempt. A call that the caller has answered is never hung up for a helper.
- A refused event changes nothing, so a refused first callback leaves in force the helpers' hours that were given in `call`.
- A ring has to be over before the hours are, so one of 120 seconds has no room at 09:58 in hours that end at 10:00.
- `not_before` runs from 00:00 to 23:59, with no seconds. There's no `earliest` after the year 9999, since it couldn't be written.
- `not_before` goes by what the clock shows. If the clocks go back to before it, the request is held back again, and an attempt under way is called off.
- `call` and `cut_off` leave `not_before` as it is. A caller who hangs up before that time doesn't join a helper's call to their own number: that call is hung up too.
- No call that ends while its request is held back is a miss, unless it's a later drop. Events that arrive together are all taken in before an attempt is called off, so a caller whose `answered` comes with their `postpone` is on the line.
- The last closing report is printed with each `earliest` as it was when the report was made, or `-` if it's from a version that had none. If no worker was running at closing, the next one makes the report as it starts, so each `earliest` is as of that restart.
- A phone rings for twice its `answer_seconds` plus 30 seconds, and a minute more for each miss that day. One that has proved slower rings for twice its usual time, if the hours have room. No ring begins that wouldn't fit in the agreed hours, as the clocks will show them if they change meanwhile.
- Once one party is rung, another whose hours are about to run out is rung 10 seconds before the last moment that their ring would fit, even if they then have to hold.
- A busy phone is a miss, and so is hanging up after answering but before being put through, unless the attempt has been called off. A caller who hangs up after being cut off isn't missed. Misses are counted for each party of a request, and start again at opening. A caller's own start again when they call in or change their details.
- A call that the caller shares with a helper is the caller's, so it can be a drop. A drop counts at its `cut_off`, so one that spans an opening is the new day's first.
- A shared call's miss is counted against the party whose role it's reported with, and goes if that helper is dropped. A phone's tries and its longer rings go by the misses of everybody who has it, and a caller has both of their numbers. Those two have one set of tries, which a helper's miss on either draws on too.
- Tries are judged by the present worker's `--tries`. Opening ends the pause of anybody who is out of tries, and anybody else's goes on.
- A helper at one of the caller's two numbers shares the caller's call only when that's the number that the caller is rung on. Otherwise they get a call of their own.
- A call that's under way at opening stays on its number. If it's then missed, that's the new day's first miss, and the next try is on the number that wasn't missed. Every opening starts a new day of tries, even a second one on the same date.
- Swapping `phone` and `other_phone` is a change of details. Giving the same two again isn't.
- When a party misses, the helpers are hung up on. A caller who is on the line may go on holding, with any helper who shares their call.
- An adviser's finish is predicted from their own last 50 calls. Until three of those have lasted longer than the present one, nobody is rung ahead for that adviser.
- If an adviser who was set aside goes away, the latest of the turns that have come gives way. If there aren't advisers enough for the calls that are being dialed, one is stopped, and that isn't a miss.
- A new call or a callback from somebody who has been put through means that the conversation broke off, so they keep their place. Arrange a follow-up after `helped`.
- A conversation from before a restart is the exception to rule 8: `cut_off` hangs up every call that we dialed for it. It doesn't hang up one that the caller made. They go on holding if the switch sends `call` with the same id, before or after, and otherwise the switch has to end that call.
- After closing, no new turns are given except to those ahead of a call that's being dialed. Callbacks are still taken. A line that's always open closes and reports at midnight.
- A wait is counted from first joining the line, nights included. A caller who is cut off and put through again counts as two connections. A connection after closing is in the next day's report.
- Stopping or restarting the worker hangs up the calls that it dialed and that aren't with an adviser. Only the last step's `hang_up` and `release` orders are repeated after a restart, so the switch has to act on all that was written before those.
- An event that the switch repeats after a restart is taken like any other. So a `cancel` that had been saved is refused the second time, and a `callback` that's repeated before it gets a new ticket.
- Who helped each caller, and how long each phone takes to answer, are kept for good in the worker's folder, which only its owner can read.
