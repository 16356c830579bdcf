import ./route { Route }
import ./samples { textbook }

// Plays the agenda with every core in step, for jobs that need these numbers of turns. It returns
// how many turns that takes, and the most jobs that were under way at once.
fn play(needed: [Int], cores: Int) -> (Int, Int) {
  route = Route(textbook())
  simulation = Simulation(Tiling(route), 0.0)
  var agenda = Agenda(needed.size, cores), had = List.filled(needed.size, 0), turns = 0, most = 0
  var running = Deque<Size>()
  for _ in 0..cores {
    if agenda.queue.pop_front() is some(job) { running.push_back(job.index) }
  }

  while running.size > 0 {
    turns += 1
    for _ in 0..running.size {
      index = running.pop_front() else panic("it was counted")
      had[index] += 1
      state: State = if had[index] < needed[index] {
        :paused(simulation)
      } else {
        :failed(:out_of_range)
      }

      agenda.put_back(Job { index, state })
      if agenda.queue.pop_front() is some(job) { running.push_back(job.index) }
    }

    under_way = List.filled_by(needed.size, index => 0 < had[index] < needed[index])
    most = max(most, under_way.count(is_so => is_so))
  }

  expect had[..] == needed
  (turns, most)
}

test "ten long runs and two short ones keep four cores busy to the end, with few under way" {
  (turns, most) = play(List.filled(2, 20) + List.filled(10, 40), 4)
  expect turns <= 111 and most <= 7
}

test "every job gets just the turns that it needs" (needed: List<u8>, cores: u8) {
  count = 1 + Int(cores % 8)
  (_, most) = play(needed.map(turns => 1 + Int(turns % 10)), count)
  expect most < 2 * count
}
