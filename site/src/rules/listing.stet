// The batch as text, with one server to a line.
import unicode
import ./revision { has_no_repeats }
import ./server { Minutes, Name, Plan }
import ./tally { Tally }

pub type Fault =
  | missing_field
  | extra_field
  | no_name
  | long_name
  | bad_patch
  | bad_rollback
  | repeated(Name)

// Lines count from 1, and blank ones are counted.
pub type Listing = plans(List<Plan>) | bad_line(number: Int, fault: Fault) | empty

pub fn line_of(plan: Plan) -> Text { "{plan.name}, {plan.patch}, {plan.rollback}" }

pub fn as_list(tally: Tally) -> Text {
  tally.servers.map(server => line_of(server.plan)).join("\n")
}

pub fn Listing.new(typed: Str, tally: Tally) -> Listing {
  spec all = typed.split('\n').list()
  claim match result {
    :plans(plans) =>
      plans == plans_on(all, tally) and not plans.is_empty() and has_no_repeats(plans)
    :bad_line(number, _) => 1 <= number <= all.size and is_bad(all, number - 1, tally)
    :empty => every line in all { is_blank(line) }
  }

  // No bad line is passed over.
  claim every i in 0..all.size {
    not is_bad(all, i, tally) or (result is :bad_line(number, _) and number <= i + 1)
  }

  var plans = List<Plan>(), keys = Set<Text>()

  // `lines` would take a byte order mark off the first name, which an early save may have.
  lines = typed.split('\n').list()
  for i, line in lines {
    invariant plans == plans_on(lines[..i], tally) and has_no_repeats(plans)
    invariant every key: Text {
      keys.has(key) == any plan in plans { unicode.name_key(plan.name) == key }
    }

    invariant every earlier in 0..i { not is_bad(lines, earlier, tally) }
    invariant not plans.is_empty() or every earlier in lines[..i] { is_blank(earlier) }

    if is_blank(line) { continue }
    plan = plan_in(line, tally) catch fault { return :bad_line(i + 1, fault) }
    if not keys.add(unicode.name_key(plan.name)) { return :bad_line(i + 1, :repeated(plan.name)) }
    plans.push(plan)
  }

  if plans.is_empty() { :empty } else { :plans(plans) }
}

fn is_blank(line: Str) -> Bool { unicode.trim(line).is_empty() }

// A line is read from its end, since a name that's in the batch may hold a separator.
fn plan_in(line: Str, tally: Tally) -> Plan {
  (rest, rollback) = cut_last_field(line) else fail Fault.missing_field
  (name, patch) = cut_last_field(rest) else fail Fault.missing_field
  Plan {
    name: name_in(name, tally),
    patch: minutes_in(patch) else fail Fault.bad_patch,
    rollback: minutes_in(rollback) else fail Fault.bad_rollback,
  }
}

fn is_separator(byte: u8) -> Bool { byte is ',' | '\t' }

fn cut_last_field(line: Str) -> (Str, Str)? {
  at = try line.bytes.find_last_where(is_separator)
  (line[..at], line[at + 1..])
}

fn name_in(field: Str, tally: Tally) -> Name {
  // A name in an early save may have a no-break space at one end, which has to be left on.
  if tally.servers.first_where(server => server.plan.name == field) is some(server) {
    return server.plan.name
  }

  // Trimming takes off tabs too, but each of those stands for an empty field.
  name = unicode.trim(field)
  separators = field.bytes.count(is_separator)
  if separators > name.bytes.count(is_separator)
      or (separators > 0 and not tally.is_name_taken(name)) {
    fail Fault.extra_field
  }

  if name.is_empty() { fail Fault.no_name }
  Name.of(name) else fail Fault.long_name
}

fn minutes_in(field: Str) -> Minutes? { Minutes.of(try unicode.trim(field).to_int()) }

spec fn plans_on(lines: [Str], tally: Tally) -> [Plan] {
  last = lines.last() else return []
  earlier = plans_on(lines[..lines.size - 1], tally)
  if not is_blank(last) and plan_in(last, tally) returns plan { earlier + [plan] } else { earlier }
}

spec fn is_bad(lines: [Str], i: Int, tally: Tally) -> Bool {
  if is_blank(lines[i]) { return false }
  if plan_in(lines[i], tally) returns plan {
    any earlier in plans_on(lines[..i], tally) {
      unicode.name_key(earlier.name) == unicode.name_key(plan.name)
    }
  } else {
    true
  }
}
