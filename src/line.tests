type Id = Int where 0 <= it < 5
type Step = join(noted: Set<Id>, put: Set<Id>) | leave(u8)

data PlainWaiter { ticket: Ticket, noted_ids: List<Int>, changed_ids: List<Int> }

fn ascending(ids: Set<Id>) -> List<Int> { ids.map(id => Int(id)).sorted() }

test "a publish waits just while an earlier one, whose turn it is, appends to one of its cards" (
  steps: List<Step>,
) {
  var queue = Line.new(), waiters = List<PlainWaiter>()
  for step in steps {
    match step {
      :join(noted, put) => {
        (noted_ids, changed_ids) = (ascending(noted), ascending(noted.union(put)))
        rivals = rivals_of(changed_ids, queue.notices())
        ticket = queue.join(Frozen.of(noted_ids), rivals, Notify.new())
        waiters.push(PlainWaiter { ticket, noted_ids, changed_ids })
      }
      :leave(choice) => if not waiters.is_empty() {
        queue.leave(waiters.remove(choice % waiters.size).ticket)
      }
    }

    var reserved = Set<Int>()
    for waiter in waiters {
      is_free = not waiter.changed_ids.any(id => reserved.has(id))
      expect queue.has_turn(waiter.ticket) == is_free
      if is_free { reserved.extend(waiter.noted_ids) }
    }
  }
}
