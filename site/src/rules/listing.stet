// The batch as text, with one server to a line.
import unicode
import ./server { Minutes, Name, Plan }
import ./tally { Tally }

pub type Fault =
  | missing_field
  | extra_field
  | no_name
  | long_name
  | bad_patch
  | bad_rollback
  | repeated(Name)

// Lines count from 1, and blank ones are counted.
pub type Listing = plans(List<Plan>) | bad_line(number: Int, fault: Fault) | empty

pub fn line_of(plan: Plan) -> Text { "{plan.name}, {plan.patch}, {plan.rollback}" }

pub fn as_list(tally: Tally) -> Text {
  tally.servers.map(server => line_of(server.plan)).join("\n")
}

pub fn Listing.new(typed: Str, tally: Tally) -> Listing {
  var plans = List<Plan>(), keys = Set<Text>()

  // `lines` would take a byte order mark off the first name, which an early save may have.
  for i, line in typed.split('\n').list() {
    if unicode.trim(line).is_empty() { continue }
    plan = plan_in(line, tally) catch fault { return :bad_line(i + 1, fault) }
    if not keys.add(unicode.name_key(plan.name)) { return :bad_line(i + 1, :repeated(plan.name)) }
    plans.push(plan)
  }

  if plans.is_empty() { :empty } else { :plans(plans) }
}

// A line is read from its end, since a name that's in the batch may hold a separator.
fn plan_in(line: Str, tally: Tally) -> Plan {
  (rest, rollback) = cut_last_field(line) else fail Fault.missing_field
  (name, patch) = cut_last_field(rest) else fail Fault.missing_field
  Plan {
    name: name_in(name, tally),
    patch: minutes_in(patch) else fail Fault.bad_patch,
    rollback: minutes_in(rollback) else fail Fault.bad_rollback,
  }
}

fn is_separator(byte: u8) -> Bool { byte is ',' | '\t' }

fn cut_last_field(line: Str) -> (Str, Str)? {
  at = try line.bytes.find_last_where(is_separator)
  (line[..at], line[at + 1..])
}

fn name_in(field: Str, tally: Tally) -> Name {
  // A name in an early save may have a no-break space at one end, which has to be left on.
  if tally.servers.first_where(server => server.plan.name == field) is some(server) {
    return server.plan.name
  }

  // Trimming takes off tabs too, but each of those stands for an empty field.
  name = unicode.trim(field)
  separators = field.bytes.count(is_separator)
  if separators > name.bytes.count(is_separator)
      or (separators > 0 and not tally.is_name_taken(name)) {
    fail Fault.extra_field
  }

  if name.is_empty() { fail Fault.no_name }
  Name.of(name) else fail Fault.long_name
}

fn minutes_in(field: Str) -> Minutes? { Minutes.of(try unicode.trim(field).to_int()) }
