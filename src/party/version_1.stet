// A party as it was saved when its misses and tries lay among its other fields. This is only kept
// so that those lines still open.
part of party

// The pause after a miss. The earliest versions didn't save the one after a day's last try.
type Rest = over | until(Moment) | unsaved

type PartyV1 {
  role: Role,
  contact: Contact?,
  leg: Leg = :idle,
  misses_today: Size = 0,
  last_missed: Text? = none,
  has_dropped: Bool = false,
  rest: Rest = :over,
  is_out_of_tries: Bool = false,
}

Rest is Bytes { unsaved as "until_tomorrow" }
pub PartyV1 is Bytes

fn from_version_1(take saved: PartyV1) -> Party {
  record = Tries.new(
    misses: saved.misses_today,
    last_missed: saved.last_missed,
    rests_until: if saved.rest is :until(end) { some(end) } else { none },
    has_dropped: saved.has_dropped,
    are_used_up: saved.is_out_of_tries,
  )

  Party { role: saved.role, contact: saved.contact, leg: saved.leg, tries: record }
}
