// The advisers: what each is doing, and when each is likely to be free.
import bytes { Bytes }
import ./estimates { Recent }
import ./hours { Now }

type Activity =
  | away
  | free(since: Moment)
  | talking(since: Moment)
  | writing_notes(since: Moment, call_began: Moment)
  | interrupted  // The conversation broke off, so its length says nothing about the next one.

type Adviser {
  activity: Activity = :away,
  whole_calls: Recent = Recent.new(),  // from being put through until being free
  notes: Recent = Recent.new(),        // from the end of the conversation until being free
}

pub type Outlook = free(since: Moment) | due(at: Moment) | unknown

// An adviser who is on duty, and when they're likely to be free.
pub data OnDuty { name: Text, outlook: Outlook }

pub spec fn has_free_first(advisers: [OnDuty]) -> Bool {
  every j in 0..advisers.size {
    every i in 0..j {
      advisers[i].outlook is :free(_) or advisers[j].outlook is not :free(_)
    }
  }
}

pub type Team { advisers: Map<Text, Adviser> = Map() }

pub Adviser is Bytes
pub Team is Bytes

pub fn Team.new() -> Team { Team {} }

pub fn Team.set_free(edit self, name: Str, now: Now) {
  edit adviser = @advisers.get_or_insert(name, Adviser {})
  if adviser.activity is :free(_) { return }
  if adviser.activity is :writing_notes(since, call_began) {
    adviser.notes.add(now.since(since))
    adviser.whole_calls.add(now.since(call_began))
  }

  adviser.activity = :free(now.moment)
}

pub fn Team.has(self, name: Str) -> Bool { @advisers.has(name) }

pub fn Team.is_free(self, name: Str) -> Bool {
  @advisers.get(name) is some(adviser) and adviser.activity is :free(_)
}

pub spec fn Team.is_on_duty(self, name: Str) -> Bool {
  @advisers.get(name) is some(adviser) and adviser.activity is not :away
}

pub fn Team.set_away(edit self, name: Str) {
  if edit @advisers.get(name) is some(adviser) { adviser.activity = :away }
}

pub fn Team.set_all_away(edit self) {
  for _, edit adviser in @advisers { adviser.activity = :away }
}

pub fn Team.begin_call(edit self, name: Str, now: Now) {
  edit adviser = @advisers.get(name) else panic("an adviser on duty is one of the team")
  adviser.activity = :talking(now.moment)
}

// An adviser who went away during the call stays away.
pub fn Team.end_call(edit self, name: Str, was_finished: Bool, now: Now) {
  edit adviser = @advisers.get(name) else panic("a call's adviser is one of the team")
  if adviser.activity is :talking(began) {
    adviser.activity = if was_finished { :writing_notes(now.moment, began) } else { :interrupted }
  }
}

// The advisers on duty: first the free ones, by how long they've been free, and then the others,
// by when they're due.
pub fn Team.on_duty(self, now: Now) -> List<OnDuty> {
  claim result.all_distinct(adviser => adviser.name)
  claim every adviser in result { @is_on_duty(adviser.name) }
  claim every adviser in result { (adviser.outlook is :free(_)) == @is_free(adviser.name) }
  claim every name: Text {
    if @is_free(name) {
      any adviser in result { adviser.name == name }
    }
  }

  claim has_free_first(result)

  var found = List<OnDuty>()
  for name, adviser in @advisers {
    if adviser.outlook(now) is some(outlook) { found.push(OnDuty { name, outlook }) }
  }

  found.sorted_by(adviser => match adviser.outlook {
    :free(since) => (0, since)
    :due(at) => (1, at)
    :unknown => (2, now.moment)
  })
}

fn Adviser.outlook(self, now: Now) -> Outlook? {
  match @activity {
    :away => none
    :free(since) => :free(since)
    :talking(since) => predict(@whole_calls, since, now)
    :writing_notes(since, _) => predict(@notes, since, now)
    :interrupted => :unknown
  }
}

fn predict(recent: Recent, began: Moment, now: Now) -> Outlook {
  if recent.likely_length(now.since(began)) is some(length) {
    :due(began + length)
  } else {
    :unknown
  }
}
