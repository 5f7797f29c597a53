// Opening, closing and the day's report.
part of desk

// A line that's always open closes at midnight, and opens again at once.
fn Desk.follow_calendar(edit self, policy: Policy, now: Now, edit orders: List<Order>) {
  spec staying = (old self).staying(policy, now)
  claim are_same_requests(staying, @line)
  claim (old self).is_opening(policy, now) or gives_no_try_back(old @line, @line, [])
  claim gives_no_turn(old @line, @line)
  claim ends_no_attempt(old @line, @line)
  claim (@open_day is not none) == hours.is_agreed([policy.open], now.second)
  claim if are_quiet(old orders) { are_quiet(orders) }

  is_open = hours.cover([policy.open], now.second)
  if @open_day is some(day) and (day != now.date or not is_open) {
    @close(policy, now, edit orders)
  }

  if is_open and @open_day is none {
    @open_day = now.date
    for edit request in @line { request.begin_day() }
  }
}

fn Desk.close(edit self, policy: Policy, now: Now, edit orders: List<Order>) {
  closing = Report { ..@report_so_far(policy, now), is_final: true }
  orders.push(:report(closing))
  @last_report = closing
  @tally = Tally {}
  @line.retain(request => not request.has_left())
  @open_day = none
}

pub fn Desk.report_so_far(self, policy: Policy, now: Now) -> Report {
  unserved = @line.filter(request => request.stage is not :talking(_, _))
  Report {
    date: @open_day else now.date,
    is_final: false,
    tally: @tally,
    holding: unserved.count(request => request.parties[0].leg is :on_line(_)),
    hung_up: unserved.count(request => request.has_left()),
    owed: unserved.filter_map(request => owed_to(request, policy, now)),
  }
}

fn owed_to(request: Request, policy: Policy, now: Now) -> Owed? {
  contact = try request.parties[0].contact
  soonest = request.earliest(policy.open, now)
  Owed {
    caller: request.place.caller,
    ticket: request.place.ticket,
    since: request.place.since,
    phone: contact.phone,
    other_phone: contact.other_phone,
    hours: contact.hours,
    helpers: request.parties.size - 1,
    misses_today: request.parties.sum(person => person.tries.misses),
    has_common_hours: soonest is not none,
    earliest: soonest,
  }
}

fn count(edit tally: Tally, order: Order) {
  match order {
    :dial(_) => tally.dials += 1
    :missed(_) => tally.misses += 1
    :connect(connection) => {
      match connection.kind {
        :live => tally.live.add(connection.waited_seconds)
        :callback => {
          tally.callbacks.add(connection.waited_seconds)
          tally.after_pickup.add(connection.held_seconds)
        }
      }

      if connection.previous_adviser is not none { tally.returning += 1 }
      if connection.previous_adviser == connection.adviser { tally.same_adviser += 1 }
    }
    :queued(_)
      | :ask_hours(_)
      | :canceled(_)
      | :set_aside(_)
      | :release(_)
      | :hang_up(_)
      | :offer_callback(_)
      | :ask_outcome(_)
      | :refused(_)
      | :report(_) => {}
  }
}
