# Notes

README.md explains the words that are used here.

## Rules that must always hold
1. I only ever have one request. Choosing a callback, calling again, postponing or being cut off never costs me my place in line.
2. Being cut off never costs me the call that I'm still on, unless the conversation began before a restart.
3. Nobody rings me, my relative or my captioner outside the days and hours that each of us last agreed to.
4. Nobody is rung for me before the time that I asked for, unless I'm on the line.
5. Nobody rings any of us unless an adviser is set aside for my call, and for nobody else's.
6. I'm not put through until everyone I need is on the line.
7. A callback that I was promised is owed until I've been helped or I cancel, even if I postpone it or the line closes.
8. A confirmed callback, postponement or cancellation survives a crash, a restart or a second worker.
9. No number is dialed for my request while it's already ringing or answered for my request.
10. My phone isn't dialed for somebody else during my callback. A call for a captioner alone is exempt.
11. A miss on either of my two numbers uses up one of the same tries. My next try that day is on the other, unless I've called in or changed my details.
12. My answering machine can't keep others waiting for ever.

## Other rules

### Places and turns
- Callers are told apart by their `caller` id, and not by phone number. Ids and numbers are compared exactly.
- Hanging up without a callback keeps the place until closing, in case the caller calls again. They're never dialed. A restart counts as a hang-up until the switch sends `call` again, so if no worker is running at closing, somebody who held throughout without a callback goes to the back.
- When a callback's turn comes, a free adviser waits while the phones ring, even if others are holding.
- An attempt is seen through even if an earlier place then becomes reachable, or if advisers run short while an earlier caller holds.
- If an adviser who was set aside goes away, the latest of the turns that have come gives way. If there aren't advisers enough for the attempts, one is called off, and that isn't a miss.
- Nobody waits for their old adviser. The preference only chooses among advisers who are free.
- A new call or a callback from somebody who has been put through means that the conversation broke off, so they keep their place. A follow-up has to be arranged after `helped`.

### New details and helpers
- A turn that has come is kept through a newer callback, if the new phone may be rung. Swapping `phone` and `other_phone` is a change of details, and giving the same ones again isn't.
- If the caller calls in, the call that we dialed to them is hung up, and so is a ring if they give new details. A helper who shared it is dialed again.
- A helper who is replaced is hung up on, unless somebody who is still needed shares their call. That's so even if the call has just been put through, and a new one is rung the next time that it is.
- A first callback that's refused leaves in force the helpers' hours that were given in `call`.
- Hours belong to a request, so a relative who helps two callers is rung for each in the hours given with that caller's.

### Ringing
- A phone rings for twice its `answer_seconds` plus 30 seconds, and a minute more for each miss that day. One that has proved slower rings for twice its usual time, if the hours have room.
- A ring has to be over before the agreed hours are, as the clocks will show them if they change meanwhile. So one of 120 seconds has no room at 09:58 in hours that end at 10:00.
- Once one party is rung, another whose hours are about to run out is rung 10 seconds before the last moment that their ring would fit, even if they then have to hold.
- An adviser's finish is predicted from their own last 50 calls. Until three of those have lasted longer than the present one, nobody is rung ahead for that adviser.

### Postponing
- `not_before` runs from 00:00 to 23:59, with no seconds, and goes by what the clock shows. If the clocks go back to before it, the request is postponed again, and an attempt under way is called off.
- No call that ends while its request is postponed is a miss, unless it's a later drop. A caller who hangs up before their time doesn't join a helper's call to their own number: that call is hung up too.
- Events that arrive together are all taken in before an attempt is called off, so a caller whose `answered` comes with their `postpone` is on the line.

### Misses, drops and tries
- A busy phone is a miss, and so is hanging up after answering but before being put through, unless the attempt has been called off. A caller who hangs up after being cut off isn't missed.
- When a party misses, the helpers are hung up on. A caller who is on the line may go on holding, with any helper who shares their call.
- Misses are counted for each party of a request. A phone's tries and its longer rings go by the misses of everybody who has it, and a caller has both of their numbers. So a helper's miss on either draws on the caller's tries.
- Being out of tries goes only by the misses that still count, and by the present worker's `--tries`. So tries come back when the caller's own misses start again, or a helper who missed is dropped. The pause after each miss that still counts goes on.
- Every opening starts a new day of tries for every party, even a second one on the same date. It ends the pause of anybody who is out of tries, and anybody else's goes on.
- A call that's under way at opening stays on its number. If it's then missed, that's the new day's first miss, and the next try is on the number that wasn't missed.
- A drop is a `cut_off` that comes after `ended` for the call that we dialed to the caller, even if a helper shares it. It counts at its `cut_off`, so one that spans an opening is the new day's first. Drops outlast a restart, but a conversation from before a restart is never one.

### Parties at the same number
- A shared call's `dial` and `missed` have the role `caller` if the caller shares it, and otherwise the first helper's. Its miss is counted against that party.
- A helper at one of the caller's two numbers shares the caller's call only when that's the number that the caller is rung on. Otherwise they get a call of their own.
- When the caller has rung us, we can't tell from which phone, so every helper's number is dialed, in that helper's hours. If the caller is on that phone, it's busy, which is a miss.
- Somebody who comes to be needed at a number that's already ringing or answered, such as a new helper, joins that call if they may be rung now. A ring is stopped, and dialed again when it can be, if the rest of it isn't in their hours, or if it's too short for them and the caller isn't on it. That isn't a miss.
- A new helper who can't be rung now ends the attempt, which stops the caller's phone from ringing too. A call that the caller has answered is never hung up for a helper.

### Requests at the same number
- A number is a request's while it's ringing or answered, until that call has ended or been hung up, or its caller is `helped`. So is one that's yet to be dialed in its attempt. Another request that needs it keeps its place, its tries and its next number.
- An attempt that comes to need a number that's another's, as with new details, is called off, which isn't a miss. If two come to need it together, or neither has begun, the earlier place has it.
- A caller who holds while a relative's number is another's gets `offer_callback` with `helper_unavailable`. They don't while it's only wanted by an earlier place that hasn't begun.

### Closing, reports and restarts
- After closing, no new turns are given except to those ahead of an attempt that's under way. Callbacks are still taken. A line that's always open closes and reports at midnight.
- A callback that's left over is tried on the next day that its hours allow and an adviser is there. If its dates have all gone by, it stays owed.
- A wait is counted from first joining the line, nights included. A caller who is cut off and put through again counts as two connections, and the second one's `held_seconds` runs from the `cut_off`. A connection after closing is in the next day's report.
- The last closing report is printed with each `earliest` as it was when the report was made, or `-` if it's from a version that had none. If no worker was running at closing, the next one makes the report as it starts, so each `earliest` is as of that restart.
- There's no `earliest` after the year 9999, since it couldn't be written.
- Stopping or restarting the worker hangs up the calls that it dialed and that aren't with an adviser.
- Who helped each caller, and how long each phone takes to answer, are kept for good in the worker's folder, which only its owner can read.
