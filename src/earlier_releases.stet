// Finishes converting the rows that an earlier release saved, where a type's `upgrade` can't,
// because that takes other rows. The server does this as it starts, and it's safe to do again.
import ./state { State }

pub fn convert_rows(edit db: State) { number_cancellations(edit db) }

// One release kept the numbers in a table of their own.
fn number_cancellations(edit db: State) {
  for (id, number) in db.earlier_cancellation_numbers.all().to_list() {
    _ = db.cancellations.update(id, it => { it.number = number })
    db.earlier_cancellation_numbers.remove(id)
  }
}
