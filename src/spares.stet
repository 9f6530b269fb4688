// Says why units went to no promise.
part of matching

pub table Reason | text: Str {
  not_ordered    | "no line has that order and item"
  surplus        | "more than was ordered"
}

// The part of a receipt that no promise took.
data Spare { receipt: Receipt, units: Quantity }

// A Spare, with the reason for it.
pub data Unapplied { receipt: Receipt, units: Quantity, reason: Reason }

fn with_reasons(take spares: List<Spare>, lines: [OrderLine]) -> List<Unapplied> {
  claim every id: Text { units_unapplied(result, id) == units_spare(old spares, id) }
  claim every part in result {
    any spare in old spares { spare.receipt == part.receipt }
  }

  reasons = reasons_for(spares, lines)
  var parts = List<Unapplied>()
  for at, spare in take spares {
    parts.push(Unapplied { receipt: spare.receipt, units: spare.units, reason: reasons[at] })
  }

  parts
}

// Units are spare only once every promise for them is full, so they're surplus if any line has
// their order and item. That includes a line whose units were all excused.
fn reasons_for(spares: [Spare], lines: [OrderLine]) -> List<Reason> {
  if spares.is_empty() { return [] }  // This saves going through the lines.
  var unknown = Set.of(spares.map(spare => goods_in(spare.receipt)))
  for line in lines { _ = unknown.swap_remove((line.order, line.item)) }
  spares.map(spare => if unknown.has(goods_in(spare.receipt)) { :not_ordered } else { :surplus })
}
