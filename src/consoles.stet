// Consoles that wait in line for their sector's next strip. A notice is taken just as a strip is.
//
// A waiter can't ask the engine whether its turn has come, since that would be a wait of its own.
// So this keeps a copy of each queue's size. The copy only decides when a console tries to take a
// strip. The engine decides whether it gets one.
import error
import net
import tasks
import server/listener
import server/state_machine
import server/waiters
import ./engine
import ./exercise { Backlog, Handoff }
import ./names { Name }
import ./refusal { Refusal }

const retry_delay = 1s

pub shared port Consoles = WaitingRoom { update, answer_waiter }

pub type WaitingRoom {
  backlog: Backlog = Backlog {},
  waiting: waiters.Waiters = waiters.Waiters.new(),
}

pub fn WaitingRoom.new() -> WaitingRoom { WaitingRoom {} }

fn WaitingRoom.update(edit self, take backlog: Backlog) {
  // Several tasks fetch the backlog, and a slow one mustn't put back an older copy.
  claim @backlog
    == if (old backlog).version > old @backlog.version { old backlog } else { old @backlog }

  if backlog.version <= @backlog.version { return }
  @backlog = backlog
  for sector, _ in @backlog.sizes { @waiting.wake(sector, turns(@backlog, sector)) }
}

fn WaitingRoom.answer_waiter(edit self, sector: Name, query: waiters.Query) -> waiters.Reply {
  available = turns(@backlog, sector)
  @waiting.answer(query, _ => available)
}

// A sector's consoles take strips one at a time, so the one that has waited longest gets the
// oldest.
fn turns(backlog: Backlog, sector: Name) -> Size {
  claim result <= 1
  claim (result == 0) == ((backlog.sizes.get(sector) else 0) == 0)

  if backlog.sizes.get(sector) is some(size) and size > 0 { 1 } else { 0 }
}

// Keeps the copy up to date until it's canceled. It's a task of its own because a report may be
// saved after the connection that sent it has gone.
pub fn follow_engine() {
  loop {
    end = state_machine.on_change().watch(watch => {
      Consoles.update(engine.backlog()) catch _ { return watch.wait(retry_delay) }
      watch.wait()
    })

    if end is :canceled | :malformed { return }
  }
}

// Returns none if the time runs out or the server is stopping.
pub fn next_strip(
  edit connection: listener.Connection,
  sector: Name,
  timeout: Duration,
) -> Handoff? {
  // With a fresh copy, even a console that doesn't wait sees every release that has been confirmed.
  backlog = engine.backlog()
  if not backlog.sizes.has(sector) { fail Refusal.unknown_sector }
  Consoles.update(backlog)

  // On a busy server the console may have left by now, and the line wouldn't notice if a strip is
  // ready. A client that has only closed its sending side looks the same, so it can ask with 0s.
  must_stay = timeout > 0s
  if must_stay { check_still_there(edit connection) }

  deadline = Clock.monotonic() + timeout
  loop {
    attempt = match try wait_for_turn(edit connection, sector, deadline, must_stay) {
      :tried(made) => made
      :put_off => {
        // The line reads all that arrives until it gets to the limit. So either the unread input
        // is over the limit, or it has only just arrived and the console was there a moment ago.
        // This mustn't wait to read it, or the next console would go first.
        least_unread = 1
        check_bytes_ahead(connection.buffered_size() + least_unread)
        try_to_take(sector) else continue
      }
    }

    match attempt {
      :taken(handoff) => return handoff
      :failed(failure) => fail failure
    }
  }
}

// At its turn a console tries to take a strip. If it has to stay and has unread input, that's put
// off until it's out of the line, since only then can its connection be looked at.
type Turn = tried(Attempt) | put_off

fn wait_for_turn(
  edit connection: listener.Connection,
  sector: Name,
  deadline: MonotonicTime,
  must_stay: Bool,
) -> Turn? {
  socket = connection.socket
  waiters.wait_in_queue(
    edit connection,
    [sector],
    max(deadline - Clock.monotonic(), 0s),
    waiters.WaitOptions { read_ahead_bytes: max_bytes_ahead },
    query => Consoles.answer_waiter(sector, query),
    _ => {
      if must_stay and has_unread_input(socket) { return Turn.put_off }
      Turn.tried(try try_to_take(sector))
    },
  )
}

// A failure is a value here, because the line would otherwise try again.
type Attempt = taken(Handoff) | failed(error.Error)

// Returns none if the sector's queue is empty after all.
fn try_to_take(sector: Name) -> Attempt? {
  handoff = engine.hand_off(sector) catch failure { return :failed(failure) }
  :taken(try handoff)
}

// ## Hang-ups
// A console that has hung up mustn't use up a strip. TCP holds a close back behind unread input, so
// a console is only known to be there once all that it sent has been read. The server keeps what it
// reads, which is why there's a limit on how much may follow a NEXT.

const max_bytes_ahead = 32 << 10

fn check_bytes_ahead(size: Int) {
  if size > max_bytes_ahead { fail Refusal.too_far_ahead }
}

fn has_unread_input(socket: net.ConnId) -> Bool { Net.peek(socket) is not :quiet }

// Reads all that the console has sent, and fails if it has hung up or has sent too much.
fn check_still_there(edit connection: listener.Connection) {
  loop {
    known = connection.buffered_size()
    check_bytes_ahead(known)
    if not has_unread_input(connection.socket) { return }

    // This reads without waiting. It reports a close only once, and after that just finds no more.
    seen = connection.wait_for(tasks.Notify.new(), 0s, () => false)
    if seen is :peer_closed or connection.buffered_size() == known {
      fail listener.EndReason.closed
    }
  }
}
