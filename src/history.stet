// What earlier calls have taught: who helped each caller, and how long each phone takes to answer.
import bytes { Bytes }
import ./estimates { Recent }
import ./party { Party }

pub type History { advisers: Map<Text, Text> = Map(), pickups: Map<Text, Recent> = Map() }

pub History is Bytes

pub fn History.new() -> History { History {} }

pub fn History.note_help(edit self, caller: Str, adviser: Str) { @advisers[caller] = adviser }

pub fn History.last_adviser(self, caller: Str) -> Text? { @advisers.get(caller) }

pub fn History.note_pickup(edit self, phone: Str, after: Duration) {
  proved require after >= 0s

  @pickups.get_or_insert(phone, Recent.new()).add(after)
}

// How long their phone is likely to ring. Until it has been answered once, we take their word.
pub fn History.time_to_answer(self, party: Party) -> Duration {
  claim result >= 0s

  contact = party.contact else return 0s
  their_word = 1s * contact.answer_seconds
  number = party.number() else return their_word
  @pickups.get(number)?.typical() else their_word
}
