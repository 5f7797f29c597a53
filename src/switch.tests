// A made-up switch, with callers and advisers on it who do as real ones might.
import random
import ./events { Adviser, Call, CallId, Callback, Caller, Event, Helper }
import ./helpers { windows }
import ./hours { Now }
import ./orders { Order }

pub data Habits {
  advisers: Int,
  people: Int,
  seconds_between_calls: Int,
  callback_chance: F64 = 0.6,
  // How often somebody has narrow hours, misses a call, hangs up, is cut off or takes a break.
  mishap_chance: F64 = 0.0,
  // How often, in a quiet second, the switch says things that can't be true.
  nonsense_chance: F64 = 0.0,
  seconds_between_restarts: Int? = none,
}

type Plan = say(Event) | end_talk(caller: Text, number: Int) | finish_notes(adviser: Text)

pub type Switch {
  habits: Habits,
  rng: random.Rng,
  agenda: List<(Moment, Plan)> = [],
  talks: Map<Text, (Text, Int)> = Map(),  // each caller's adviser, and the conversation's number
  holding: Map<Text, Text> = Map(),       // the calls that came in and aren't put through yet
  free: Set<Text> = Set(),
  numbers: Int = 0,
}

pub fn Switch.new(habits: Habits, seed: Int, now: Now) -> Switch {
  var switch = Switch { habits, rng: random.new(seed) }
  for n in 0..habits.advisers {
    switch.agenda.push((now.moment, :finish_notes("adviser {n}")))
  }

  switch
}

fn Switch.is_unlucky(edit self) -> Bool { @rng.chance(@habits.mishap_chance) }

fn Switch.later(edit self, now: Now, low: Int, high: Int, take plan: Plan) {
  @agenda.push((now.moment + 1s * @rng.between(low, high), plan))
}

// Each phone has its own pace, from 20 seconds to two minutes.
fn pace(phone: Str) -> Int { 20 + phone.bytes.sum(byte => Int(byte)) * 37 % 100 }

// Returns what happens in this second.
pub fn Switch.tick(edit self, now: Now) -> List<Event> {
  var happened = List<Event>()
  due = @agenda.filter(((moment, _)) => moment <= now.moment)
  @agenda.retain(((moment, _)) => moment > now.moment)
  for (_, plan) in due {
    match plan {
      :say(event) => happened.push(event)
      :end_talk(caller, number) => if @talks.get(caller)?.1 == number {
        happened.push(
          if @is_unlucky() { :cut_off(Caller { caller }) } else { :helped(Caller { caller }) }
        )
        @end_talk(caller, now)
      }
      :finish_notes(adviser) => if not @talks.any((_, talk) => talk.0 == adviser) {
        happened.push(:free(Adviser { adviser }))
      }
    }
  }

  if happened.is_empty() and @rng.below(@habits.seconds_between_calls) == 0 {
    happened = @new_call(now)
  }

  if happened.is_empty()
      and @habits.nonsense_chance > 0.0
      and @rng.chance(@habits.nonsense_chance) {
    return @nonsense()
  }

  for event in happened { @note(event) }
  happened
}

fn Switch.note(edit self, event: Event) {
  if event is :call(call) { @holding[call.call] = call.caller }
  if event is :ended(which) { _ = @holding.swap_remove(which.call) }
  if event is :free(who) { @free.add(who.adviser) }
  if event is :away(who) { @free.swap_remove(who.adviser) }
}

// Events that the worker has to refuse, except the night hours of somebody who is owed a callback.
fn Switch.nonsense(edit self) -> List<Event> {
  caller = "caller {@rng.below(@habits.people)}"
  var happened: List<Event> = [
    :cancel(Caller { caller: "nobody" }),
    :callback(Callback { caller, phone: "night phone", hours: windows("02:00-03:00") }),
  ]

  if @talks.get(caller) is some((adviser, _)) {
    happened.push(:free(Adviser { adviser }))
  } else {
    happened.extend([:helped(Caller { caller }), :cut_off(Caller { caller })])
  }

  for call, _ in @holding { happened.push(:call(Call { caller: "nobody", call })) }
  happened
}

// A new worker is told who is holding at once, but an adviser may have gone for a while.
pub fn Switch.restart(edit self, now: Now) {
  for call, caller in copy @holding { @later(now, 0, 0, :say(:call(Call { caller, call }))) }
  for adviser in replace(edit @free, Set()) {
    pause = if @is_unlucky() { 600 } else { 0 }
    @later(now, pause, pause, :finish_notes(adviser))
  }
}

fn Switch.end_talk(edit self, caller: Str, now: Now) {
  (adviser, _) = @talks.swap_remove(caller) else return
  @later(now, 45, 90, :finish_notes(adviser))
}

fn Switch.new_call(edit self, now: Now) -> List<Event> {
  caller = "caller {@rng.below(@habits.people)}"
  @end_talk(caller, now)
  @numbers += 1
  call = "in-{@numbers}"
  var helpers = List<Helper>()
  for role in events.HelperRole.all {
    if @rng.chance(0.15) {
      phone = if @rng.chance(0.3) { copy caller } else { "{role.name} of {caller}" }
      agreed = if @is_unlucky() { "10:30-16:00" } else { "08:00-20:00" }
      helpers.push(Helper { role, phone, hours: windows(agreed), answer_seconds: pace(phone) })
    }
  }

  var happened: List<Event> = [:call(Call { caller, call, helpers })]
  if @rng.chance(@habits.callback_chance) {
    agreed = windows(if @is_unlucky() { "09:20-09:50, 11:00-12:00" } else { "08:00-20:00" })
    happened.push(:callback(Callback {
      caller,
      phone: caller,
      hours: agreed,
      answer_seconds: pace(caller),
    }))

    happened.push(:ended(CallId { call }))
  } else if @is_unlucky() {
    @later(now, 10, 600, :say(:ended(CallId { call })))
  }

  happened
}

pub fn Switch.obey(edit self, given: [Order], now: Now) {
  for order in given {
    if order is :dial(dial) {
      id = CallId { call: dial.call }
      if not @is_unlucky() {
        @later(now, pace(dial.phone) - 10, pace(dial.phone) + 10, :say(:answered(id)))
      }

      if @is_unlucky() { @later(now, 1, 200, :say(:ended(id))) }
    }

    if order is :set_aside(kept) and @is_unlucky() and @is_unlucky() {
      @later(now, 1, 30, :say(:away(Adviser { adviser: kept.adviser })))
      @later(now, 700, 900, :finish_notes(kept.adviser))
    }

    if order is :hang_up(hung_up) { _ = @holding.swap_remove(hung_up.call) }
    if order is :connect(connection) {
      @holding.retain((call, _) => not connection.calls.has(call))
      @free.swap_remove(connection.adviser)
      @numbers += 1
      @talks[connection.caller] = (connection.adviser, @numbers)
      @later(now, 120, 600, :end_talk(connection.caller, @numbers))
    }
  }
}
