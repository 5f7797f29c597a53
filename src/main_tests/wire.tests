// The lines that pass between the switch and the worker. Events are spelled out here, and not made
// by the program's own encoder, so a change to their format fails the tests. None has a newline.
import json
import ../orders { Dial, Order }
import ../report { Owed, Report }

const all_day = "00:00-24:00"

// Several entries in `hours` have ", " between them.
pub fn callback(
  caller: Str,
  phone: Str,
  hours: Str = all_day,
  other_phone: Str? = none,
  answer_seconds: Int? = none,
  helpers: List<Text>? = none,
  not_before: Str? = none,
) -> Text {
  event("callback", [
    text_field("caller", caller),
    text_field("phone", phone),
    hours_field(hours),
    text_field("other_phone", other_phone),
    seconds_field(answer_seconds),
    helpers_field(helpers),
    text_field("not_before", not_before),
  ])
}

pub fn call(caller: Str, id: Str, helpers: List<Text>? = none) -> Text {
  event("call", [text_field("caller", caller), text_field("call", id), helpers_field(helpers)])
}

pub fn helper(role: Str, phone: Str, hours: Str = all_day, answer_seconds: Int? = none) -> Text {
  object([
    text_field("role", role),
    text_field("phone", phone),
    hours_field(hours),
    seconds_field(answer_seconds),
  ])
}

pub fn postpone(caller: Str, not_before: Str) -> Text {
  event("postpone", [text_field("caller", caller), text_field("not_before", not_before)])
}

pub fn cancel(caller: Str) -> Text { event("cancel", [text_field("caller", caller)]) }
pub fn answered(id: Str) -> Text { event("answered", [text_field("call", id)]) }
pub fn ended(id: Str) -> Text { event("ended", [text_field("call", id)]) }
pub fn helped(caller: Str) -> Text { event("helped", [text_field("caller", caller)]) }
pub fn cut_off(caller: Str) -> Text { event("cut_off", [text_field("caller", caller)]) }
pub fn free(adviser: Str) -> Text { event("free", [text_field("adviser", adviser)]) }
pub fn away(adviser: Str) -> Text { event("away", [text_field("adviser", adviser)]) }

fn event(name: Str, fields: [Text?]) -> Text { object([text_field("event", name)] + fields) }

// A field that's none is left out.
fn object(fields: [Text?]) -> Text { "\{{fields.filter_map(field => field).join(",")}}" }

fn text_field(name: Str, value: Str?) -> Text? { "\"{name}\":\"{try value}\"" }
fn hours_field(hours: Str) -> Text? { "\"hours\":[\"{hours.replace(", ", `","`)}\"]" }
fn seconds_field(seconds: Int?) -> Text? { "\"answer_seconds\":{try seconds}" }
fn helpers_field(helpers: List<Text>?) -> Text? { "\"helpers\":[{(try helpers).join(",")}]" }

pub fn orders_in(output: Str) -> List<Order> {
  output.lines().map(line => json.decode<Order>(line))
}

pub fn kinds_in(output: Str) -> Text {
  output.lines().map(line => copy json.parse(line).at("order").text()).join(" ")
}

// The `queued` orders, in short.
pub fn queued_in(output: Str) -> List<Text> {
  orders_in(output).filter_map(order => {
    :queued(queued) = order else return none
    earliest = queued.earliest.map(found => "{found}") else "-"
    some("{queued.caller} #{queued.ticket} behind {queued.ahead}: {earliest}")
  })
}

pub fn dials_in(output: Str) -> List<Dial> {
  orders_in(output).filter_map(order => if order is :dial(dial) { some(dial) } else { none })
}

// The last report.
pub fn report_in(output: Str) -> Report {
  given = orders_in(output)
  some(:report(last)) =
    given.last_where(order => order is :report(_)) else panic("there's a report")
  last
}

pub fn owed_in(output: Str) -> List<Owed> { report_in(output).owed }
