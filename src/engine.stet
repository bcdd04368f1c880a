// Runs commands on the Exercise one at a time, and saves each before its caller gets the answer.
import bytes { Bytes }
import error
import tasks
import server/state_machine
import ./exercise { Backlog, Exercise, Handoff, ListedStrip, Rerouted }
import ./flight { Flight, Outcome, Status, Target, Visit }
import ./geometry { Point }
import ./names { Name }
import ./refusal { Refusal }

pub type Command =
  | add_fix(name: Name, position: Point)
  | add_airway(name: Name, fixes: List<Name>)
  | add_sector(name: Name, corners: List<Point>)
  | file_by_crossing(callsign: Name, tokens: List<Text>)
  | report(callsign: Name, fix: Name)
  | report_visit(callsign: Name, fix: Name, visit: Visit)
  | hand_off(sector: Name)
  | reroute(callsign: Name, tokens: List<Text>)
  | rewind_and_revise(callsign: Name, target: Target?)
  // Only earlier builds logged the rest, which are in earlier_builds/commands.stet.
  | file_by_touch(callsign: Name, tokens: List<Text>)
  | rewind_silently(callsign: Name, target: Target?)

pub Command is Bytes { file_by_touch as "file", rewind_silently as "rewind" }

// A rejected report is an Answer and not a Refusal, because it may hold a strip.
pub type Answer =
  | loaded
  | filed(route: List<Name>)
  | reported(Outcome)
  | handed_off(Handoff?)
  | rerouted(Rerouted)
  | rewound(pending: List<Name>)

pub type Query = strips(status: Status?) | flight(callsign: Name) | backlog
pub type QueryResult = strips(List<ListedStrip>) | flight(Flight?) | backlog(Backlog)

pub shared port Engine =
  state_machine.Machine<Exercise, Command, Query, Answer, Refusal, QueryResult>

const last_snapshot_timeout = 20s

// Loads the exercise that's saved in `folder`, and takes commands for as long as `serve` runs.
pub fn run(folder: Path, serve: concurrent fn() fails error.Error) {
  // With 0s, this build may run the commands that another one logged before a crash. That's safe
  // because a command never changes its meaning. It also leaves the last snapshot to us.
  config = state_machine.Config<Command> { last_snapshot_timeout: 0s }
  state_machine.run(
    Engine,
    folder,
    Exercise.new,
    config,
    execute: apply,
    look_up: answer_query,
    serve: () => {
      serve()

      // If this fails, the log still has everything.
      _ = tasks.limit_waits(last_snapshot_timeout, () => state_machine.snapshot_now(Engine))
    },
  )
}

pub fn execute(command: Command) -> Answer { state_machine.execute(Engine, command) }

pub fn list_strips(status: Status?) -> List<ListedStrip> {
  :strips(listed) =
    state_machine.look_up(Engine, :strips(status)) else panic("the wrong kind of result")
  listed
}

pub fn find_flight(callsign: Name) -> Flight? {
  :flight(found) =
    state_machine.look_up(Engine, :flight(callsign)) else panic("the wrong kind of result")
  found
}

pub fn backlog() -> Backlog {
  :backlog(found) = state_machine.look_up(Engine, :backlog) else panic("the wrong kind of result")
  found
}

// The sector has to exist. The strip or notice is saved as sent before this returns it.
pub fn hand_off(sector: Name) -> Handoff? {
  answer = execute(:hand_off(sector)) catch Refusal(_) { panic("a sector is never removed") }
  :handed_off(handoff) = answer else panic("the wrong kind of answer")
  handoff
}

fn apply(edit exercise: Exercise, command: Command) -> Answer {
  // A panic here would end the server for every console.
  claim never panics except [exercise.count_changes]

  match command {
    :add_fix(name, position) => {
      exercise.add_fix(name, position)
      :loaded
    }
    :add_airway(name, fixes) => {
      exercise.add_airway(name, fixes)
      :loaded
    }
    :add_sector(name, corners) => {
      exercise.add_sector(name, corners)
      :loaded
    }
    :file_by_crossing(callsign, tokens) => :filed(exercise.file(callsign, tokens))
    :report(callsign, fix) => :reported(exercise.report(callsign, fix))
    :report_visit(callsign, fix, visit) => :reported(exercise.report(callsign, fix, visit))
    :hand_off(sector) => :handed_off(exercise.hand_off(sector))
    :reroute(callsign, tokens) => :rerouted(exercise.reroute(callsign, tokens))
    :rewind_and_revise(callsign, target) => :rewound(exercise.rewind(callsign, target))
    :file_by_touch(callsign, tokens) => :filed(exercise.file_by_touch(callsign, tokens))
    :rewind_silently(callsign, target) => :rewound(exercise.rewind_silently(callsign, target))
  }
}

fn answer_query(exercise: Exercise, query: Query) -> QueryResult {
  claim never panics

  match query {
    :strips(status) => :strips(exercise.list_strips(status))
    :flight(callsign) => :flight(exercise.find_flight(callsign))
    :backlog => :backlog(exercise.backlog())
  }
}
