// A request as it was saved when its conversation's fields lay among the others. This is only kept
// so that those lines still open.
part of request

type StageV1 = waiting | dialing(adviser: Text, is_promised: Bool) | talking(adviser: Text)

type RequestV1 {
  place: Place,
  parties: Parties,
  stage: StageV1 = :waiting,
  dials: Size = 0,
  explained: Obstacle? = none,
  call_in_doubt: Text? = none,
  is_inherited: Bool = false,
  lost_number: Text? = none,
  not_before: LocalMinute? = none,
}
  claim every party in @parties {
    if party.leg is :ringing(_) { @stage is :dialing(_, _) }
  }

  claim every at, party in @parties { (party.role is :caller) == (at == 0) }

pub RequestV1 is Bytes

// The conversation's fields were only ever set while the request was talking.
fn from_version_1(take saved: RequestV1) -> Request {
  conversation = Conversation {
    is_inherited: saved.is_inherited,
    call_in_doubt: saved.call_in_doubt,
    lost_number: saved.lost_number,
  }

  stage: Stage = match saved.stage {
    :waiting => :waiting
    :dialing(adviser, is_promised) => :dialing(adviser, is_promised)
    :talking(adviser) => :talking(adviser, conversation)
  }

  Request {
    place: saved.place,
    parties: saved.parties,
    stage,
    dials: saved.dials,
    explained: saved.explained,
    not_before: saved.not_before,
  }
}
