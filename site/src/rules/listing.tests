import ./sample

fn batch_of(names: [Str]) -> Tally {
  Tally(names.map(name => Plan { name: Name.of(name) else panic("a name"), patch: 6, rollback: 3 }))
}

fn with_sample(typed: Str) -> Listing { Listing(typed, Tally(sample.plans)) }

test "commas or tabs part the fields, and blank lines and spaces are ignored" {
  typed = each(
    "app-01,12,6\napp-02, 10, 5",
    "app-01\t12\t6\r\napp-02\t 10\t 5\r\n\r\n",
    "\u{feff}app-01 , 12\t6\u{a0}\n \t\t\n\u{a0}\n  app-02,10,5  \n",
  )
  expect with_sample(typed) == :plans([
    Plan { name: "app-01", patch: 12, rollback: 6 },
    Plan { name: "app-02", patch: 10, rollback: 5 },
  ])
}

test "the first bad line is given, counting blank ones" {
  (line, fault) = each(
    ("Host, Patch, Rollback", Fault.bad_patch),
    ("app-01", Fault.missing_field),
    ("app-01, 12", Fault.missing_field),
    ("app-01, 12, 6, 2", Fault.extra_field),
    ("app-01, 12, 6,", Fault.extra_field),
    ("app-01, 1,440, 6", Fault.extra_field),
    ("web-01\t\t12\t6", Fault.extra_field),
    ("\tweb-01\t12\t6", Fault.extra_field),
    ("web-01\t12\t6\t", Fault.extra_field),
    ("app-01, 0, 6", Fault.bad_patch),
    ("app-01, 7.5, 6", Fault.bad_patch),
    ("app-01, , 6", Fault.bad_patch),
    ("app-01, 12, 1441", Fault.bad_rollback),
    ("app-01, 12, -6", Fault.bad_rollback),
    ("app-01, 12, 99999999999999999999", Fault.bad_rollback),
    (", 12, 6", Fault.no_name),
    ("\t12\t6", Fault.no_name),
    ("ZÜRICH , 8, 4", Fault.repeated("ZÜRICH")),
  )
  expect with_sample("zürich, 1, 1\n\n{line}\nworse") == :bad_line(3, fault)
}

test "names and minutes keep their limits" {
  expect with_sample("{"a".repeat(253)} , 1440, 1") is :plans([_])
  expect with_sample("{"a".repeat(254)}, 1440, 1") == :bad_line(1, :long_name)
}

expect with_sample("") == :empty and with_sample(" \n\t\r\n") == :empty

test "a name may hold a comma or a tab only if it's in the batch" {
  tally = batch_of(["web-01, rack 4", "db\t2"])
  expect Listing(" WEB-01, Rack 4 ,7,3\nDB\t2\t8\t4", tally) == :plans([
    Plan { name: "WEB-01, Rack 4", patch: 7, rollback: 3 },
    Plan { name: "DB\t2", patch: 8, rollback: 4 },
  ])
  expect Listing("web-01, rack 5, 7, 3", tally) == :bad_line(1, :extra_field)
}

// Names that are made of these look like lines, and some have ends that only an early save can.
table Piece       | text: Str {
  letter          | "a"
  capital         | "A"
  accent          | "é"
  number          | "12"
  comma           | ","
  tab             | "\t"
  space           | " "
  no_break        | "\u{a0}"
  byte_order_mark | "\u{feff}"
  separator       | "\u{2028}"
}

test "any batch reads back from its own list, and saving that changes nothing" (
  rows: List<(List<Piece>, Minutes, Minutes)>,
) {
  var tally = Tally([])
  for (pieces, patch, rollback) in rows {
    name = Name.of(pieces.map(piece => piece.text).join("")) else continue
    tally.add(Plan { name, patch, rollback })
  }

  plans = tally.servers.map(server => server.plan)
  expect Listing(as_list(tally), tally) == if plans.is_empty() { :empty } else { :plans(plans) }
  var saved = copy tally
  expect saved.relist(plans) and saved == tally
}
