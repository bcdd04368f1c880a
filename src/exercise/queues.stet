// Keeps each sector's queue in step with the flights' strips. Only `requeue` and `dequeue` move a
// flight in or out, and `queues_still_match` shows that the queues are right afterwards.
part of exercise

type Queues = Map<Name, Deque<Name>>

// Puts the flight at the back of each queue in `joining`, and takes it out of each in `leaving`.
fn requeue(
  edit queues: Queues,
  edit changes: Int,
  callsign: Name,
  joining: [Name],
  leaving: [Name],
) {
  proved require every sector in joining { queues.has(sector) and joining.count_of(sector) == 1 }
  proved require every sector in leaving {
    queues.has(sector) and leaving.count_of(sector) == 1 and not joining.has(sector)
  }

  claim has_moved(old queues, queues, callsign, joining, leaving)
  claim changes == old changes + joining.size + leaving.size

  for i, sector in joining {
    invariant has_moved(old queues, queues, callsign, joining[..i], [])

    queues[sector].push_back(callsign)
  }

  for i, sector in leaving {
    invariant has_moved(old queues, queues, callsign, joining, leaving[..i])

    queues[sector].retain(queued => queued != callsign)
  }

  count_changes(edit changes, joining.size + leaving.size)
}

// Takes the first flight out of the sector's queue.
fn dequeue(edit queues: Queues, edit changes: Int, sector: Name) -> Name? {
  edit queue = queues.get(sector) else fail Refusal.unknown_sector
  callsign = try queue.pop_front()
  count_changes(edit changes, 1)
  callsign
}

// A command adds at most one for each sector, so no exercise runs long enough for this to overflow.
fn count_changes(edit count: Int, more: Size) { count += more }

// How many strips and notices each sector has yet to take. Of two backlogs, the newer has the
// higher version.
pub data Backlog { version: Int = 0, sizes: Map<Name, Size> = Map() }

pub fn Exercise.backlog(self) -> Backlog {
  claim result.version == @queue_changes
  claim every sector: Name { result.sizes.get(sector) == @queues.get(sector)?.size }

  var sizes = Map<Name, Size>()
  for sector, queue in @queues { sizes[sector] = queue.size }
  Backlog { version: @queue_changes, sizes }
}

// ## What the claims say of the queues

spec fn Exercise.has_counted_changes(self, earlier: Exercise) -> Bool {
  @queue_changes > earlier.queue_changes
    or (@queue_changes == earlier.queue_changes and every sector, queue in @queues {
      queue.size == (earlier.queues.get(sector)?.size else 0)
    })
}

spec fn has_moved(
  before: Queues,
  after: Queues,
  callsign: Name,
  joining: [Name],
  leaving: [Name],
) -> Bool {
  (every sector, _ in after { before.has(sector) }) and every sector, earlier in before {
    after.get(sector) is some(queue)
      and queue.items()
        == requeued(earlier.items(), callsign, leaving.has(sector), joining.has(sector))
  }
}

// Whether the queues have followed the flight's change from `was` to `now`. If it's due to a sector
// both before and after, it keeps its place. That goes for a notice that replaces another, too.
spec fn is_requeued(
  before: Queues,
  after: Queues,
  callsign: Name,
  was: Flight,
  now: Flight,
) -> Bool {
  (every sector, _ in after { before.has(sector) }) and every sector, earlier in before {
    after.get(sector) is some(queue)
      and queue.items()
        == requeued(earlier.items(), callsign, was.is_due_spec(sector), now.is_due_spec(sector))
  }
}

// The flight joins the back of a queue as it becomes due, and leaves as it stops. No other moves.
spec fn requeued(queue: [Name], callsign: Name, was_due: Bool, is_due: Bool) -> [Name] {
  claim every other: Name {
    other == callsign or result.count_of(other) == queue.count_of(other)
  }

  if is_due == was_due { return queue }
  if is_due { queue + [callsign] } else { queue.filter(queued => queued != callsign) }
}

// The claims that an Exercise makes of its queues, for a lemma to use while one is being changed.
spec fn queues_match(queues: Queues, flights: Map<Name, Flight>) -> Bool {
  opaque

  (every sector, queue in queues {
    every callsign in queue {
      flights.get(callsign) is some(filed) and filed.is_due_spec(sector)
    }
  })
    and every callsign, filed in flights {
      every sector, _ in filed.strips {
        queues.get(sector) is some(queue)
          and (if filed.is_due_spec(sector) { queue.count(queued => queued == callsign) == 1 })
      }
    }
}

proof fn queues_still_match(
  old_queues: Queues,
  queues: Queues,
  old_flights: Map<Name, Flight>,
  flights: Map<Name, Flight>,
  callsign: Name,
) {
  require queues_match(old_queues, old_flights)
  require old_flights.has(callsign) and flights.has(callsign)
  require has_only_changed(old_flights, flights, callsign)
  require every sector, _ in flights[callsign].strips { old_queues.has(sector) }
  require is_requeued(old_queues, queues, callsign, old_flights[callsign], flights[callsign])
  claim queues_match(queues, flights)

  (was, now) = (old_flights[callsign], flights[callsign])

  // The flight is in a queue once if it's now due there.
  prove every sector, queue in old_queues {
    queue.count(queued => queued == callsign) == if was.is_due_spec(sector) { 1 } else { 0 }
  }

  prove every sector, queue in queues {
    queue.count(queued => queued == callsign) == if now.is_due_spec(sector) { 1 } else { 0 }
  }

  // Every other flight is in just the queues that it was in.
  prove every sector, queue in queues {
    every other: Name {
      other == callsign
        or queue.count(queued => queued == other)
          == old_queues[sector].count(queued => queued == other)
    }
  }

  prove every sector, queue in queues {
    every other in queue {
      if other == callsign {
        now.is_due_spec(sector)
      } else {
        old_queues[sector].items().has(other)
      }
    }
  }

  prove every sector, queue in queues {
    every other in queue {
      flights.get(other) is some(filed) and filed.is_due_spec(sector)
    }
  }
}
