// What follows from `arrives` for a return that was inspected.
part of returns

// Her price follows from the goods that have come back, and no refused or missing unit is one.
pub proof fn only_accepted_units_are_paid_for(
  id: Str,
  was: Return,
  now: Return,
  before: Order,
  after: Order,
  made: Inspection,
  line: Size,
) {
  require arrives(id, was, now, before, after), now.inspection == made

  spec come_back = after.ledger.returned.of(line).gone - before.ledger.returned.of(line).gone
  spec accepted =
    units_declared(was.items, line) - units_not_accepted(made.verdicts, was.items, line)

  claim come_back <= accepted

  if now.settlement is some(statement) {
    prove every goods: List<Packed> {
      if are_packed_as(accepted_items(was.items, made.verdicts), goods)
          and receives(before, after, id, goods, statement) {
        come_back <= accepted
      }
    } by {
      no_unit_is_lost(was.items, made.verdicts, goods, line)
      only_those_items_count(before, after, id, goods, statement)
    }
  }
}

// `honest` is the receipt of a return that had just the accepted goods, declared as they were
// found.
pub proof fn an_inspection_pays_as_if_declared(
  id: Str,
  was: Return,
  now: Return,
  before: Order,
  after: Order,
  made: Inspection,
  honest: Receipt,
) {
  require arrives(id, was, now, before, after), now.inspection == made
  require honest.before.ledger == before.ledger
  require are_packed_as(accepted_items(was.items, made.verdicts), honest.goods)
  require receives(honest.before, honest.after, honest.id, honest.goods, honest.statement)

  spec is_the_same = now.settlement?.credit_cents == honest.statement.credit_cents
    and now.settlement?.refund_cents == honest.statement.refund_cents
    and now.settlement?.fee_cents == honest.statement.fee_cents

  claim is_the_same

  spec items = accepted_items(was.items, made.verdicts)
  if now.settlement is some(statement) {
    prove every goods: List<Packed> {
      if are_packed_as(items, goods) and receives(before, after, id, goods, statement) {
        is_the_same
      }
    } by {
      same_items_same_amount(items, Receipt { before, after, id, goods, statement }, honest)
    }
  }
}
