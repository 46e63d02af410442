part of amendment

pub spec fn is_amount_field(field: Field) -> Bool { field.tag is "32B" | "33B" }

proof fn filter_within<T: Exact>(items: [T], wide: fn(T) -> Bool, narrow: fn(T) -> Bool) {
  require every item in items { wide(item) or not narrow(item) }
  decreases items.size

  claim identical(items.filter(wide).filter(narrow), items.filter(narrow))

  if items.size > 0 { filter_within(items[..items.size - 1], wide, narrow) }
}

proof fn first_of_filter<T: Exact>(items: [T], wanted: fn(T) -> Bool, at: Int) {
  require 0 <= at < items.size, wanted(items[at]), every item in items[..at] { not wanted(item) }

  claim items.filter(wanted).size > 0 and identical(items.filter(wanted)[0], items[at])
}

proof fn amount_is_kept(before: InForce, changes: [Change], after: InForce) {
  require is_amended(before, changes, after), every change in changes { change.tag() != "32B" }

  claim after.field("32B") == before.field("32B")

  filter_within(
    before.terms,
    term => not changes.any(change => displaces(change.tag(), term.tag)),
    term => term.tag == "32B",
  )
}

proof fn amount_is_replaced(before: InForce, changes: [Change], at: Int, after: InForce) {
  require is_amended(before, changes, after), 0 <= at < changes.size, changes[at].tag() == "32B"
  require every change in changes[..at] { change.tag() != "32B" }

  claim is_changed(before, changes[at], Term { tag: "32B", clauses: after.field("32B") })

  kept = untouched(before, changes)
  prove every term in kept { term.tag != "32B" }
}

// An amendment moves the amount by its first field 32B or 33B, and not at all if it has neither.
pub proof fn amount_follows_field(
  before: InForce,
  fields: [Field],
  number: AmendmentNumber,
  changes: [Change],
  after: InForce,
  original: Money,
) {
  require are_changes_for(fields, number, changes), is_amended(before, changes, after)
  require before.has_amount(original), every change in changes { can_make(before, change) }

  claim if fields.filter(each => is_amount_field(each)).first() is some(field) {
    units_in(text_of(field.lines).trim(), decimal_places(original.currency)) is some(units)
      and any now: Money {
        after.has_amount(now)
          and now.currency == original.currency
          and now.units == original.units + if field.tag == "32B" { units } else { -units }
      }
  } else {
    after.has_amount(original)
  }

  changing = fields.filter(field => changes_terms(field))
  filter_within(fields, field => changes_terms(field), each => is_amount_field(each))
  if changing.find_where(each => is_amount_field(each)) is some(at) {
    first_of_filter(changing, each => is_amount_field(each), at)
    amount_is_replaced(before, changes, at, after)
    prove is_change_for(changing[at], number, changes[at]) and can_make(before, changes[at])
  } else {
    amount_is_kept(before, changes, after)
  }
}
