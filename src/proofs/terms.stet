part of terms

proof fn moves_add_up(
  issued: InForce,
  earlier: [Outcome],
  before: InForce,
  last: Outcome,
  after: InForce,
) {
  require is_amount_moved(issued, earlier, before), is_amount_moved(before, [last], after)

  claim is_amount_moved(issued, earlier + [last], after)
}

proof fn amendment_moves_amount(
  before: InForce,
  fields: [Field],
  number: AmendmentNumber,
  changes: [Change],
  outcome: Outcome,
  after: InForce,
) {
  require are_changes_for(fields, number, changes), is_amended(before, changes, after)
  require fields.count(field => field.tag is "32B" | "33B") <= 1
  require every change in changes { can_make(before, change) }
  require outcome.status is :applied, quotes(outcome.fields, fields)

  claim is_amount_moved(before, [outcome], after)

  prove every original: Money {
    if before.has_amount(original) {
      any now: Money {
        after.has_amount(now)
          and now.currency == original.currency
          and now.units == original.units + net_increase([outcome], decimal_places(now.currency))
      }
    }
  } by {
    amount_follows_field(before, fields, number, changes, after, original)
    only_one_counts(outcome.fields, fields, decimal_places(original.currency))
  }
}

proof fn only_one_counts(quotations: [Quotation], fields: [Field], places: Int) {
  require quotes(quotations, fields), fields.count(field => field.tag is "32B" | "33B") <= 1
  decreases fields.size

  claim quotations.sum(field => increase_in(field, places))
    == if fields.filter(each => is_amount_field(each)).first() is some(field) {
      units = units_in(text_of(field.lines).trim(), places) else 0
      if field.tag == "32B" { units } else { -units }
    } else {
      0
    }

  if fields.size > 0 {
    only_one_counts(quotations[..fields.size - 1], fields[..fields.size - 1], places)
  }
}
