// Shares the runs among the cores. The last few take turns, so that no core is idle at the end.
import parallel
import ./surge { Problem, Simulation, Surge }
import ./tiling { Tiling }
import ./verdict { Run }

type State = waiting | paused(Simulation) | ended(Surge) | failed(Problem)

type Job { index: Size, state: State = :waiting }

type Agenda {
  cores: Int,
  queue: Deque<Job>,
  states: List<State>,  // Each job's, once it's over.
}

fn Agenda.new(jobs: Size, cores: Int) -> Agenda {
  var queue = Deque<Job>()
  for index in 0..jobs { queue.push_back(Job { index }) }
  Agenda { cores, queue, states: List.filled_by(jobs, _ => State.waiting) }
}

// Takes back a job after its turn. A job needs memory once it has started, so it goes straight on
// for as long as there are enough others waiting to fill the cores.
fn Agenda.put_back(edit self, take job: Job) {
  if job.state is not :paused(_) {
    @states[job.index] = take job.state
  } else if @queue.size >= @cores {
    @queue.push_front(job)
  } else {
    @queue.push_back(job)
  }
}

fn take_turn(tiling: Tiling, closing_time: F64, take state: State) -> State {
  var simulation = match take state {
    :paused(paused) => paused
    else => Simulation(tiling, closing_time)
  }

  :ended(simulation.resume(tiling) else return :paused(simulation))
}

// Returns the state that each closing time's job ends in.
fn work_through(tiling: Tiling, closing_times: [F64], cores: Int) -> List<State> {
  require cores > 0

  done = parallel.work_through(
    Agenda(closing_times.size, cores),
    at_once: cores,
    next: (edit agenda) => agenda.queue.pop_front(),
    run: (take job) => {
      Job { index, state } = take job
      next = take_turn(tiling, closing_times[index], state) catch e { :failed(e) }
      Job { index, state: next }
    },
    finish: (edit agenda, take job) => agenda.put_back(job),
  )

  take done.states
}

// Returns a run for each closing time, or fails as the earliest in the list that fails does. The
// runs are made once the threads have ended, where a proof can see that none is left out.
pub inline fn follow_all(
  tiling: Tiling,
  closing_times: [F64],
  cores: Int,
  to_run: fn(F64, Surge) -> Run fails Problem,
) -> List<Run> {
  require cores > 0

  var states = work_through(tiling, closing_times, cores)
  List.filled_by(closing_times.size, index => match replace(edit states[index], :waiting) {
    :ended(surge) => to_run(closing_times[index], surge)
    :failed(problem) => fail problem
    :waiting | :paused(_) => panic("a job is put back until it's over")
  })
}
