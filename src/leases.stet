// Who is doing each job. A panic or a limit can stop a merger at any point, and its segments would
// stay busy for good if no other took its job over.
import tasks { EndWake, Notify, UnitId }
import ./live_segment { LiveSegment, SegmentNumber }

pub type Leases { held: List<Lease> = [] }

type Lease { inputs: List<SegmentNumber>, holder: UnitId, wake_at_end: EndWake }

pub fn Leases.new() -> Leases { Leases {} }

// Records that the caller is merging these segments, in place of any earlier holder. If it's
// stopped first, `work_signal` is woken.
pub fn Leases.grant(edit self, inputs: [LiveSegment], work_signal: Notify) {
  // No earlier lease is left for another merger to take over.
  claim @held.count(lease => lease.inputs.first() == inputs.first()?.number) == 1

  @held.retain(lease => lease.inputs[0] != inputs[0].number)
  @held.push(Lease {
    inputs: inputs.map(input => input.number),
    holder: tasks.current_unit(),
    wake_at_end: work_signal.wake_one_at_end(),
  })
}

pub fn Leases.release(edit self, inputs: [LiveSegment]) {
  at = @held.find_where(lease => lease.inputs[0] == inputs[0].number)
    else panic("a job has a lease until it ends")
  @held.remove(at).wake_at_end.cancel()
}

pub fn Leases.has_abandoned(self) -> Bool { @held.any(lease => lease.holder.has_ended()) }

// Returns the inputs, as they are now, of each job whose holder was stopped.
pub fn Leases.abandoned(self, busy: [LiveSegment]) -> List<List<LiveSegment>> {
  // Each has the segments of one job and no others.
  claim every inputs in result {
    any lease in @held {
      identical(inputs, busy.filter(live => lease.inputs.has(live.number)))
    }
  }

  var found = List<List<LiveSegment>>()
  for lease in @held {
    if lease.holder.has_ended() {
      found.push(busy.filter(live => lease.inputs.has(live.number)))
    }
  }

  found
}
