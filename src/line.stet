// The publishes that are taking turns. A batch with notes joins the line, so that later publishes
// leave its cards alone until it shows. That only lets it finish: `Draft.is_current` is what keeps
// its notes right.
//
// A publish's *rivals* are those ahead of it that append to a card that it changes. It waits only
// while one of them has its turn. If it waited for one that's waiting too, it could be held up by a
// batch whose cards it doesn't name.
import tasks { EndWake, Notify, UnitId }
import ./signals { wake }
import ./sorted_ids { share_an_id }

// It names a waiter, and is woken when that gets its turn.
pub type Ticket = Notify

pub type Line { waiters: List<Waiter> = [] }
  claim every at, waiter in @waiters {
    waiter.has_turn == every other in @waiters[..at] {
      not other.has_turn or not waiter.rivals.has(other.notice.ticket)
    }
  }

  // Nobody who comes later delays the first, so the line always moves.
  claim if @waiters.first() is some(first) { first.has_turn }

// What later publishes need to know of one that's in line. The ids ascend.
pub data Notice { ticket: Ticket, noted_ids: Frozen<List<Int>> }

// A publish that's in line, whether or not it has its turn.
type Waiter {
  notice: Notice,
  rivals: Set<Ticket>,
  has_turn: Bool = false,
  holder: UnitId,
  wake_at_end: EndWake,
}

pub fn Line.new() -> Line { Line {} }

pub fn Line.notices(self) -> List<Notice> { @waiters.map(waiter => waiter.notice) }

// This may compare millions of ids, so it isn't for use under the lock. They must ascend.
pub fn rivals_of(changed_ids: [Int], ahead: [Notice]) -> Set<Ticket> {
  claim if changed_ids.is_sorted() and every notice in ahead { notice.noted_ids.is_sorted() } {
    every ticket: Ticket {
      result.has(ticket) == any notice in ahead {
        notice.ticket == ticket and any id in changed_ids { notice.noted_ids.has(id) }
      }
    }
  }

  rivals = ahead.filter(notice => share_an_id(changed_ids, notice.noted_ids.value))
  Set.of(rivals.map(notice => notice.ticket))
}

// Puts the caller last. If it's stopped before it leaves, `line_signal` is woken.
pub fn Line.join(
  edit self,
  take noted_ids: Frozen<List<Int>>,
  take rivals: Set<Ticket>,
  line_signal: Notify,
) -> Ticket {
  ticket = Notify.new()
  var waiter = Waiter {
    notice: Notice { ticket, noted_ids },
    rivals,
    holder: tasks.current_unit(),
    wake_at_end: line_signal.wake_one_at_end(),
  }

  waiter.has_turn = not is_held_up(waiter, @waiters)
  @waiters.push(waiter)
  ticket
}

pub fn Line.has_turn(self, ticket: Ticket) -> Bool {
  @waiters.any(waiter => waiter.notice.ticket == ticket and waiter.has_turn)
}

// Removes those that a panic or a limit stopped.
pub fn Line.drop_stopped(edit self) {
  if not @waiters.any(waiter => waiter.holder.has_ended()) { return }
  @waiters.retain(waiter => not waiter.holder.has_ended())
  give_turns(edit @waiters)
}

pub fn Line.leave(edit self, ticket: Ticket) {
  at = @waiters.find_where(waiter => waiter.notice.ticket == ticket)
    else panic("a publish stays in line until it ends")
  @waiters.remove(at).wake_at_end.cancel()
  give_turns(edit @waiters)

  // A stop wakes only one waiter on each core, which may have been this one as it was canceled.
  @drop_stopped()
}

fn give_turns(edit waiters: [Waiter]) {
  claim every at, waiter in waiters { waiter.has_turn == not is_held_up(waiter, waiters[..at]) }

  for at in 0..waiters.size {
    has_turn = not is_held_up(waiters[at], waiters[..at])
    if has_turn and not waiters[at].has_turn { wake(waiters[at].notice.ticket) }
    waiters[at].has_turn = has_turn
  }
}

fn is_held_up(waiter: Waiter, ahead: [Waiter]) -> Bool {
  not waiter.rivals.is_empty()
    and ahead.any(other => other.has_turn and waiter.rivals.has(other.notice.ticket))
}
