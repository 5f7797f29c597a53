// Matches the line with the advisers. It starts afresh at every step, so whichever adviser really
// finishes first goes to the earliest place, whatever had been predicted.
part of desk

fn Desk.dispatch(edit self, policy: Policy, now: Now, edit orders: List<Order>) {
  proved require are_quiet(orders)
  claim are_borne_out(orders, @line, now)
  claim have_own_advisers(@line, @team)

  for edit request in @line { request.review(policy.retries, now, edit orders) }

  standings = @standings(now)
  var openings = @team.openings(now)
  var in_turn = turns.in_turn(standings, openings.size)
  in_turn.truncate(openings.size)

  // A request stays with the adviser who is set aside for it, unless the one who helped before is
  // free. The second wish is the stronger because it's granted last.
  turns.grant_wishes(edit openings, in_turn.map(at => @line[at].adviser_set_aside()))
  turns.grant_wishes(
    edit openings,
    in_turn.map(at => @history.last_adviser(@line[at].place.caller)),
  )

  obstacle: Obstacle = if @open_day is none { :closed } else { :helper_unavailable }
  for at in 0..@line.size {
    invariant every i in 0..at { @line[i].stage is not :dialing(_, _) or in_turn.has(i) }

    // A call that's being dialed is only left out when an adviser has gone away.
    if @line[at].stage is :dialing(_, _) and not in_turn.has(at) { @line[at].call_off(edit orders) }
    @line[at].explain(if standings[at] is :unreachable { obstacle } else { none }, edit orders)
  }

  @serve(in_turn, openings, now, edit orders)
}

fn Desk.serve(edit self, in_turn: [Size], openings: [Opening], now: Now, edit orders: List<Order>) {
  proved require in_turn.size <= openings.size
  proved require every opening in openings { @team.is_on_duty(opening.adviser) }
  proved require every at, request in @line {
    request.stage is not :dialing(_, _) or in_turn.has(at)
  }

  proved require every turn, at in in_turn { at < @line.size and not in_turn[..turn].has(at) }
  proved require are_quiet(orders)
  claim are_borne_out(orders, @line, now)
  claim every opening in openings { @team.is_on_duty(opening.adviser) }
  claim every at, request in @line {
    if request.stage is :dialing(adviser, _) {
      any turn in 0..in_turn.size { in_turn[turn] == at and openings[turn].adviser == adviser }
    }
  }

  for turn, at in in_turn {
    invariant @line.size == old @line.size
    invariant every order in orders {
      if order.begins_a_call() {
        any t in 0..turn { @line[in_turn[t]].bears_out(order, now) }
      }
    }

    invariant every opening in openings { @team.is_on_duty(opening.adviser) }
    invariant every i, request in @line {
      if request.stage is :dialing(adviser, _) {
        any t in 0..in_turn.size {
          in_turn[t] == i and (t >= turn or openings[t].adviser == adviser)
        }
      }
    }

    @line[at].proceed(openings[turn], @history, now, edit orders)
    if @line[at].stage is :talking(adviser) { @team.begin_call(adviser, now) }
  }
}

// After closing, a call that's being dialed is seen through, so those ahead of it are still served.
// Nobody else is, since a caller who went on holding would then pass those who chose a callback.
fn Desk.standings(self, now: Now) -> List<Standing> {
  var standings = @line.map(request => standing(request, @team, now))
  if @open_day is none {
    for at in reverse 0..standings.size {
      if standings[at] is :dialed | :promised { break }
      standings[at] = :unreachable
    }
  }

  standings
}

fn standing(request: Request, advisers: Team, now: Now) -> Standing {
  match request.stage {
    :waiting => if request.can_be_gathered(now) { :waiting } else { :unreachable }
    :dialing(adviser, is_promised) => if is_promised and advisers.is_free(adviser) {
      :promised
    } else {
      :dialed
    }
    :talking(_) => :unreachable
  }
}
