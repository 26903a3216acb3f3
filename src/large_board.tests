// What happens as faults and findings pile up.
import server/scenarios
import ./board
import ./faults
import ./lab { Lab, report }
import ./main { play_with_little_memory }
import ./model/fault { Report }
import ./model/texts { Note }

with scenarios

fn longest_note() -> Note { "📡".repeat(4_000) }

// Together, this many faults are larger than a request's memory.
const many = 80

fn open_many(lab: Lab) {
  for _ in 0..many {
    _ = lab.bo.send(Server.faults.open(lab.path, Report {
      ..report(),
      description: longest_note(),
    }))
  }
}

test "the board still loads when its faults wouldn't all fit in one request's memory" {
  play_with_little_memory(() => {
    lab = Lab()
    open_many(lab)
    expect lab.ray.send(Server.board.rows(:open)).size == many
  })
}
