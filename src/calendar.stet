// Opening and closing.
part of desk

// A line that's always open closes at midnight, and opens again at once.
fn Desk.follow_calendar(edit self, policy: Policy, now: Now) {
  is_open = hours.cover([policy.open], now.second)
  if @open_day is some(day) and (day != now.date or not is_open) { @close() }
  if is_open and @open_day is none {
    @open_day = now.date
    for edit request in @line { request.begin_day() }
  }
}

fn Desk.close(edit self) {
  @line.retain(request => not request.has_left())
  @open_day = none
}
