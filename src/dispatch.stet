// Matches the line with the advisers. It starts afresh at every step, so whichever adviser really
// finishes first goes to the earliest place, whatever had been predicted.
part of desk

// Reviews every request, settles who has which number, and gives the turns. `reserved_before` has
// the ticket that each number was reserved for before this step's events, since an attempt that had
// a number keeps it from one that has just come to need it.
fn Desk.dispatch(
  edit self,
  reserved_before: Map<Text, Size>,
  policy: Policy,
  now: Now,
  edit orders: List<Order>,
) {
  proved require are_quiet(orders)
  claim are_borne_out(orders, @line, now)
  claim have_own_advisers(@line, @team)
  claim are_same_requests(old @line, @line) and @open_day == old @open_day
  claim follows_advisers(old @team, @team, []) and @tickets_given == old @tickets_given
  claim callers_forget_nothing(old @line, @line)
  claim turns_are_real(orders, @line, @team) and connect_only_the_free(orders, old @team)
  claim every request in @line { request.rings_in_hours(now) }
  claim every request in @line { request.waits_until_asked(now) }
  claim every request in @line { tries.are_counted(request.parties, policy.retries) }
  claim are_numbers_apart(@line) and dial_nobody_elses(orders, @line)
  claim any Desk.find_waiting_for_number(_) returned waiting_for_number {
    go_in_order(old @line, @line, waiting_for_number, now)
      and keep_turns(old @line, @line, waiting_for_number, now)
      and if @open_day is not none { wastes_nobody(@line, @team, waiting_for_number, now) }
  }

  // The only attempts that wait for a number are those that had to give way.
  claim before Desk.find_waiting_for_number(_, given, _) {
    last Desk.give_way returned stopped and given == stopped
  }

  @review_line(policy.retries, now, edit orders)
  spec reviewed = @line
  stopped = @give_way(reserved_before, edit orders)
  waiting_for_number = @find_waiting_for_number(stopped, now)
  spec settled = @line
  @give_turns(waiting_for_number, now, edit orders)

  proof numbers_stay_apart(orders, settled, @line, waiting_for_number, now)
  proof places_are_respected(old @line, reviewed, settled, @line, waiting_for_number, now)
  prove every at, request in @line { tries.are_counted(request.parties, policy.retries) } by {
    tries.stay_counted(request.parties, reviewed[at].parties, policy.retries)
  }
}

fn Desk.review_line(edit self, retries: Retries, now: Now, edit orders: List<Order>) {
  proved require are_quiet(orders)
  claim are_quiet(orders) and identical(self, Desk { ..old self, line: @line })
  claim are_same_requests(old @line, @line) and callers_forget_nothing(old @line, @line)
  claim only_end_attempts(old @line, @line, now) and are_ready_for_turns(@line, Set(), now)
  claim every request in @line { tries.are_counted(request.parties, retries) }

  for edit request in @line { request.review(retries, now, edit orders) }
}

// Gives the advisers to those who can be reached, except the positions in `waiting_for_number`.
fn Desk.give_turns(edit self, waiting_for_number: Set<Size>, now: Now, edit orders: List<Order>) {
  proved require are_quiet(orders) and are_ready_for_turns(@line, waiting_for_number, now)
  claim are_borne_out(orders, @line, now)
  claim have_own_advisers(@line, @team)
  claim are_same_requests(old @line, @line) and @open_day == old @open_day
  claim follows_advisers(old @team, @team, []) and @tickets_given == old @tickets_given
  claim leaves_tries_untouched(old @line, @line)
  claim turns_are_real(orders, @line, @team) and connect_only_the_free(orders, old @team)
  claim every request in @line {
    request.rings_in_hours(now) and request.waits_until_asked(now)
  }

  claim take_only_their_own(old @line, @line, waiting_for_number, now)
  claim dial_only_new_numbers(orders, old @line, @line)
  claim pass_over_fairly(old @line, @line, waiting_for_number, now)
  claim if @open_day is not none { wastes_nobody(@line, @team, waiting_for_number, now) }

  standings = @standings(waiting_for_number, now)
  var advisers = @team.on_duty(now)
  in_turn = turns.with_an_adviser(standings, advisers.size)
  @grant_preferences(edit advisers, in_turn)
  obstacles = @obstacles(standings, waiting_for_number, in_turn, advisers)
  @leave_the_rest_waiting(in_turn, obstacles, edit orders)
  @serve(in_turn, advisers, now, edit orders)

  proof turns_are_fair(old @line, @line, standings, in_turn, advisers, waiting_for_number, now)
  proof no_adviser_is_left_over(
    old @line,
    @line,
    standings,
    in_turn,
    advisers,
    waiting_for_number,
    now,
  )
}

// Trades the free advisers among the turns. A request stays with the adviser who is set aside for
// it, unless the one who helped before is free. That wish is the stronger because it's granted
// last.
fn Desk.grant_preferences(self, edit advisers: [OnDuty], in_turn: [Size]) {
  proved require are_on_duty(advisers, @team)
  claim are_on_duty(advisers, @team)

  turns.grant_wishes(edit advisers, in_turn.map(at => @line[at].adviser_set_aside()))
  turns.grant_wishes(
    edit advisers,
    in_turn.map(at => @history.last_adviser(@line[at].place.caller)),
  )
}

// Calls off each attempt that has no turn, which only happens when an adviser has gone away, and
// tells whoever would be holding in vain.
fn Desk.leave_the_rest_waiting(
  edit self,
  in_turn: [Size],
  obstacles: [Obstacle?],
  edit orders: List<Order>,
) {
  proved require are_quiet(orders)
  claim are_quiet(orders) and identical(self, Desk { ..old self, line: @line })
  claim are_same_requests(old @line, @line) and leaves_tries_untouched(old @line, @line)
  claim every at, request in @line {
    if in_turn.has(at) {
      stands_still(request, (old @line)[at])
    } else {
      is_left_out(request, (old @line)[at])
    }
  }

  for at in 0..@line.size {
    if @line[at].stage is :dialing(_, _) and not in_turn.has(at) {
      @line[at].call_off_attempt(edit orders)
    }

    @line[at].explain(obstacles[at], edit orders)
  }
}

// Why each caller would be holding in vain. That's not yet so of one who only waits for the number
// of an earlier place that doesn't begin in this step.
fn Desk.obstacles(
  self,
  standings: [Standing],
  waiting_for_number: Set<Size>,
  in_turn: [Size],
  advisers: [OnDuty],
) -> List<Obstacle?> {
  claim result.size == standings.size

  var taken = @taken_numbers()
  for turn, at in in_turn {
    if advisers[turn].outlook is :free(_) { taken.extend(@line[at].numbers_to_dial()) }
  }

  List.filled_by(standings.size, at => {
    if standings[at] is not :unreachable { return none }
    if @open_day is none { return :closed }
    is_only_behind = waiting_for_number.has(at)
      and not @line[at].numbers_to_dial().any(number => taken.has(number))
    if is_only_behind { none } else { :helper_unavailable }
  })
}

// Moves on each request that has a turn, with the adviser at the same position.
fn Desk.serve(edit self, in_turn: [Size], advisers: [OnDuty], now: Now, edit orders: List<Order>) {
  proved require in_turn.size <= advisers.size
  proved require every adviser in advisers { @team.is_on_duty(adviser.name) }
  proved require every at, request in @line {
    request.stage is not :dialing(_, _) or in_turn.has(at)
  }

  proved require every turn, at in in_turn { at < @line.size and not in_turn[..turn].has(at) }
  proved require every at in in_turn { @line[at].can_take_a_turn(now) }
  proved require every at in in_turn { not @line[at].is_too_soon(now) }
  proved require every at in in_turn {
    @line[at].stage is not :waiting or phones.are_shared(@line[at].parties, now)
  }

  proved require advisers.all_distinct(adviser => adviser.name)
  proved require are_quiet(orders)
  claim are_same_requests(old @line, @line) and @open_day == old @open_day
  claim follows_advisers(old @team, @team, []) and @tickets_given == old @tickets_given
  claim leaves_tries_untouched(old @line, @line)
  claim every at, request in @line { in_turn.has(at) or request == (old @line)[at] }
  claim every at, request in @line {
    if (old @line)[at].rings_in_hours(now) { request.rings_in_hours(now) }
  }

  claim every order in orders {
    if order.begins_a_call() {
      any at in in_turn { @line[at].bears_out(order, now) }
    }
  }

  claim every at, request in @line { request.has_same_numbers((old @line)[at]) }
  claim dial_only_new_numbers(orders, old @line, @line)
  claim every at in in_turn { not @line[at].is_too_soon(now) }
  claim every turn, at in in_turn { is_served(@line[at], advisers[turn]) }
  claim every name: Text {
    @team.is_free(name)
      == ((old @team).is_free(name) and not any at in in_turn { @line[at].is_talking_to(name) })
  }

  claim every adviser in advisers { @team.is_on_duty(adviser.name) }
  claim every at, request in @line {
    if request.stage is :dialing(name, _) {
      any turn in 0..in_turn.size { in_turn[turn] == at and advisers[turn].name == name }
    }
  }

  for turn, at in in_turn {
    invariant @line.size == old @line.size
    invariant leaves_tries_untouched(old @line, @line)
    invariant every i, request in @line { in_turn[..turn].has(i) or request == (old @line)[i] }
    invariant every i, request in @line {
      if (old @line)[i].rings_in_hours(now) { request.rings_in_hours(now) }
    }

    invariant every i, request in @line { request.has_same_numbers((old @line)[i]) }
    invariant dial_only_new_numbers(orders, old @line, @line)
    invariant every i in in_turn { not @line[i].is_too_soon(now) }
    invariant every t in 0..turn { is_served(@line[in_turn[t]], advisers[t]) }
    invariant every name: Text {
      @team.is_free(name)
        == ((old @team).is_free(name)
          and not any t in 0..turn { @line[in_turn[t]].is_talking_to(name) })
    }

    invariant every order in orders {
      if order.begins_a_call() {
        any t in 0..turn { @line[in_turn[t]].bears_out(order, now) }
      }
    }

    invariant every adviser in advisers { @team.is_on_duty(adviser.name) }
    invariant every i, request in @line {
      if request.stage is :dialing(name, _) {
        any t in 0..in_turn.size { in_turn[t] == i and (t >= turn or advisers[t].name == name) }
      }
    }

    @line[at].proceed(advisers[turn], @history, now, edit orders)
    if @line[at].stage is :talking(name, _) { @team.begin_call(name, now) }
  }
}

// After closing, a call that's being dialed is seen through, so those ahead of it are still served.
// Nobody else is, since a caller who went on holding would then pass those who chose a callback.
fn Desk.standings(self, waiting_for_number: Set<Size>, now: Now) -> List<Standing> {
  proved require every at, request in @line {
    if waiting_for_number.has(at) { request.stage is :waiting }
  }

  claim stand_as(@line, result, waiting_for_number, now)
  claim if @open_day is not none { all_take_part(@line, result, waiting_for_number, now) }

  // If advisers who were promised have gone, those who are left go to the earliest promises.
  var promises = @line.count(request => {
    request.stage is :dialing(adviser, true) and @team.is_free(adviser)
  })

  var standings = List<Standing>()
  for at, request in @line {
    invariant promises <= 0 or every i in 0..at {
      if @line[i].stage is :dialing(_, true) { standings[i] is :promised }
    }

    invariant every i in 0..at {
      standings[i] is not :unreachable
        or waiting_for_number.has(i)
        or not @line[i].can_take_a_turn(now)
    }

    found: Standing = if waiting_for_number.has(at) {
      :unreachable
    } else {
      standing(request, promises > 0, now)
    }

    if found is :promised { promises -= 1 }
    standings.push(found)
  }

  if @open_day is none {
    for at in reverse 0..standings.size {
      if standings[at] is :dialed | :promised { break }
      standings[at] = :unreachable
    }
  }

  standings
}

fn standing(request: Request, can_keep_promise: Bool, now: Now) -> Standing {
  match request.stage {
    :waiting => if request.can_be_gathered(now) { :waiting } else { :unreachable }
    :dialing(_, is_promised) => if is_promised and can_keep_promise { :promised } else { :dialed }
    :talking(_, _) => :unreachable
  }
}
