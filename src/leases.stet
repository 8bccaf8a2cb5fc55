// Who is doing each merge. A panic or a limit can stop a merger at any point, and its segments
// would stay in the backlog for good if no other took its merge over.
import tasks { EndWake, Notify, UnitId }
import ./live_segment { LiveSegment, SegmentNumber }

pub type Leases { held: List<Lease> = [] }

type Lease { inputs: List<SegmentNumber>, holder: UnitId, wake_at_end: EndWake }

pub fn Leases.new() -> Leases { Leases {} }

// Records that the caller is merging these segments. If it's stopped first, `work_signal` is woken.
pub fn Leases.grant(edit self, inputs: [LiveSegment], work_signal: Notify) {
  @held.push(Lease {
    inputs: inputs.map(input => input.number),
    holder: tasks.current_unit(),
    wake_at_end: work_signal.wake_one_at_end(),
  })
}

pub fn Leases.release(edit self, inputs: [LiveSegment]) {
  at = @held.find_where(lease => lease.inputs[0] == inputs[0].number)
    else panic("a merge has a lease until it ends")
  @held.remove(at).wake_at_end.cancel()
}

pub fn Leases.has_abandoned(self) -> Bool { @held.any(lease => lease.holder.has_ended()) }

// Ends the oldest lease whose holder was stopped, and returns its inputs as they are now.
pub fn Leases.take_abandoned(edit self, merging: [LiveSegment]) -> List<LiveSegment>? {
  // It takes the segments of one merge and no others, and nobody can take them again.
  claim if result is some(inputs) {
    any at, lease in old @held {
      identical(inputs, merging.filter(live => lease.inputs.has(live.number)))
        and identical(@held[..], (old @held).without(at))
    }
  }

  lease = @held.remove(try @held.find_where(held => held.holder.has_ended()))
  merging.filter(live => lease.inputs.has(live.number))
}
