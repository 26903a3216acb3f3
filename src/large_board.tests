// What happens as faults and findings pile up.
import server/scenarios
import ./board { Queue }
import ./faults
import ./history
import ./lab { Lab, report }
import ./main { play, play_with_memory }
import ./model/fault { Report }
import ./model/texts { Note }
import ./teams

with scenarios

fn longest_note() -> Note { "📡".repeat(4_000) }

// A request gets 1 MiB in place of 256, so that a few dozen faults are more than it can hold.
const little = 1 << 20
const many = 80

fn open_many(lab: Lab) {
  for _ in 0..many {
    _ = lab.bo.send(Server.faults.open(lab.path, Report {
      ..report(),
      description: longest_note(),
    }))
  }
}

test "the board still loads when its faults wouldn't all fit in one request's memory" {
  play_with_memory(little, () => {
    lab = Lab()
    open_many(lab)
    expect lab.ray.send(Server.board.rows(:open)).size == many
  })
}

// There's a case for each export that goes through more than one fault.
type Survey = rows | sizes | profiles | remove_team | remove_component | change_path | merge

test "each call that goes through the faults, open or closed, works when they outgrow its memory" {
  set_time_limit(5m)
  (survey, is_open) = (Survey.all[each(0..Survey.all.size)], each(true, false))
  play_with_memory(little, () => {
    lab = Lab()
    open_many(lab)
    for number in 1..=many {
      if is_open { lab.ask(lab.bo, number) } else { lab.close(lab.bo, "Encoder", number) }
    }

    (open, closed) = if is_open { (many, 0) } else { (0, many) }
    sizes: List<Int> = [open, open, open, closed]
    match survey {
      :rows => {
        for i, queue in Queue.all {
          expect lab.bo.send(Server.board.rows(queue)).size == sizes[i]
        }
      }
      :sizes => {
        expect lab.bo.send(Server.board.sizes()).map(it => it.size) == sizes
      }
      :profiles => {
        baseband = lab.bo.send(Server.teams.profiles())[0]
        expect (baseband.owned, baseband.suspected, baseband.caused) == (open, open, closed)
      }
      :remove_team => lab.ada.send(Server.teams.remove(lab.ada.send(Server.teams.add("Field"))))
      :remove_component => lab.remove("Mixer")
      :change_path => {
        lab.give("Mixer", "Transport")
        newest = lab.bo.send(Server.history.list(many))[0]
        expect (newest.event.kind is :path_changed) == is_open
      }
      :merge => {
        lab.merge("Baseband", "Radio")
        radio = lab.bo.send(Server.teams.profiles())[0]
        expect (radio.team.name, radio.owned) == ("Radio", open)
      }
    }
  })
}

test "one person can't pile findings on a fault without end, or use up anyone else's room" {
  set_time_limit(5m)
  play(() => {
    lab = Lab()
    lab.open(lab.bo)
    for _ in 0..100 { lab.record(lab.ray, :bad, "Mixer", note: longest_note()) }
    lab.set_aside(lab.ray, 0)
    expect lab.record(lab.ray, :bad, "Mixer") fails e
      and e.message.starts_with("You've recorded 100 findings on this fault")

    lab.open(lab.bo)
    lab.record(lab.ray, :bad, "Mixer", 2)
    lab.record(lab.bo, :good, "Fronthaul")
    lab.hand_off(lab.bo, "Radio")
    lab.close(lab.ray, "Mixer")
  })
}

test "findings that have been outdated still count toward their author's 100" {
  set_time_limit(5m)
  play(() => {
    lab = Lab()
    lab.open(lab.ray)
    for _ in 0..100 { lab.record(lab.ray, :bad, "Mixer") }
    lab.repair(lab.ray, "Mixer")
    expect lab.record(lab.ray, :good, "Mixer") fails e
      and e.message.starts_with("You've recorded 100 findings on this fault")
  })
}
