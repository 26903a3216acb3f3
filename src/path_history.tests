// The lines that a change to a path leaves in its faults' history.
import tasks
import test_tabs { css }
import server/scenarios
import ./handoffs
import ./lab { Lab }
import ./main { play }
import ./paths

with scenarios

fn pinpoint_fronthaul(lab: Lab, number: Int) {
  lab.open(lab.tia)
  lab.record(lab.tia, :good, "Encoder", number)
  lab.record(lab.tia, :bad, "Fronthaul", number)
}

test "an open fault gains a line for each change to its suspects or their owners" with test_tabs {
  play(() => {
    lab = Lab()
    for number in 1..=2 { pinpoint_fronthaul(lab, number) }
    lab.close(lab.tia, "Fronthaul", 2)
    lab.open(lab.bo)
    lab.record(lab.bo, :bad, "Scheduler", 3)

    lab.move("Amplifier", before: "Fronthaul")
    lab.move("Amplifier", before: none)
    lab.give("Fronthaul", "Radio")
    lab.rename("Fronthaul", "eCPRI")
    expect [1, 2, 3].map(number => lab.line_count(number)) == [6, 4, 2]
    expect lab.owner() == "Transport"

    tab = lab.tia.open_tab("/faults/1")
    expect tab.texts(css(".entry-path_changed .summary")) == [
      "ada gave Fronthaul from Transport to Radio",
      "ada moved Amplifier to the end of the path",
      "ada moved Amplifier to just ahead of Fronthaul",
    ]
    expect tab.texts(css(".entry-path_changed .typed")) == [
      "The suspect was Fronthaul, and still is, but it has a new owner.",
      "The suspects were Amplifier and Fronthaul. The suspect is now Fronthaul.",
      "The suspect was Fronthaul. The suspects are now Amplifier and Fronthaul.",
    ]
  })
}

fn newest_summary_and_note(lab: Lab) -> Text {
  event = lab.lines()[0].event
  "{event.summary}: {event.note}"
}

test "adding or removing a suspect leaves a line, which gives a long stretch by its size and ends" {
  play(() => {
    var lab = Lab()
    lab.open(lab.bo)
    lab.add("Filter", "Radio")
    expect newest_summary_and_note(lab)
      == "added Radio's Filter at the end of the path: The suspects were Scheduler, Encoder, Fronthaul, Mixer and Amplifier. The suspects are now the 6 from Scheduler to Filter."
    lab.add("Antenna", "Radio")
    lab.remove("Mixer")
    expect newest_summary_and_note(lab)
      == "removed Mixer from the path: The suspects were the 7 from Scheduler to Antenna. The suspects are now the 6 from Scheduler to Antenna."
    lab.change("Encoder", name: "Coder", team: "Radio")
    expect newest_summary_and_note(lab)
      == "renamed Encoder to Coder, and gave it from Baseband to Radio: The suspects were the 6 from Scheduler to Antenna, and still are, but one has a new owner."
  })
}

test "each suspect's removal leaves a line, but a path's last component can't be removed" {
  play(() => {
    lab = Lab()
    lab.open(lab.ray)
    for component in ["Scheduler", "Encoder", "Fronthaul", "Mixer"] { lab.remove(component) }
    expect lab.line_count() == 5
    expect lab.lines()[0].event.note
      == "The suspects were Mixer and Amplifier. The suspect is now Amplifier."
    expect lab.remove("Amplifier") fails e
      and e.message == "This path has faults on record, so it needs at least one component."
    expect lab.line_count() == 5
  })
}

test "a line says if a change to the path has made the findings contradict each other" {
  play(() => {
    lab = Lab()
    pinpoint_fronthaul(lab, 1)
    lab.move("Encoder", before: none)
    expect newest_summary_and_note(lab).ends_with(
      "The suspect was Fronthaul. Nothing is suspect now, since the findings contradict each other."
    )
    lab.move("Encoder", before: "Fronthaul")
    expect newest_summary_and_note(lab)
      .ends_with("Nothing was suspect. The suspect is now Fronthaul.")
  })
}

test "the line for a change to the path says if a retest is now awaited, or no longer is" {
  play(() => {
    lab = Lab()
    lab.open(lab.bo)
    lab.repair(lab.bo, "Encoder")
    lab.record(lab.bo, :good, "Mixer")
    lab.move("Encoder", before: none)
    expect newest_summary_and_note(lab)
      .ends_with("The suspects are now Amplifier and Encoder. A retest is now awaited.")
    lab.remove("Encoder")
    expect newest_summary_and_note(lab)
      .ends_with("The suspect is now Amplifier. A retest is no longer awaited.")
  })
}

// The repaired Encoder is cleared wherever it goes, since it's ahead of a good signal or past a
// bad.
test "a change to the path that only ends the wait for a retest still leaves a line" {
  play(() => {
    lab = Lab()
    lab.open(lab.bo)
    lab.record(lab.bo, :good, "Scheduler")
    lab.repair(lab.bo, "Encoder")
    lab.move("Encoder", before: "Scheduler")
    lab.record(lab.bo, :bad, "Fronthaul")
    lab.move("Encoder", before: none)
    expect newest_summary_and_note(lab)
      == "moved Encoder to the end of the path: The suspect was Fronthaul, and still is. A retest is no longer awaited."
  })
}

test "no line comes of reordering the suspects, of another path, or of a change that's refused" {
  play(() => {
    lab = Lab()
    lab.open(lab.bo)
    lab.record(lab.bo, :bad, "Mixer")
    lab.move("Fronthaul", before: "Scheduler")
    lab.give("Amplifier", "Baseband")
    expect lab.remove("Mixer") fails e and e.message.contains("F-1 has a finding")
    uplink = lab.ada.send(Server.paths.add("Uplink"))
    details = paths.ComponentDetails { name: "Antenna", team: lab.id("Radio") }
    _ = lab.ada.send(Server.paths.add_component(uplink, details))
    expect lab.line_count() == 2
  })
}

test "a handoff that races with a change to the path is either refused, or comes before its line" {
  play(() => {
    lab = Lab()
    pinpoint_fronthaul(lab, 1)
    lab.move("Amplifier", before: "Fronthaul")
    seen = lab.seen()
    _ = simulate(only: [], () => tasks.map_index(2, i => match i {
      0 => lab.tia.post_call(Server.handoffs.hand_off(seen, lab.id("Radio")))
      else => lab.ada.post_call(Server.paths.move_component(lab.path, lab.id("Amplifier"), none))
    }))

    expect newest_summary_and_note(lab).starts_with("moved Amplifier to the end of the path")
    expect lab.line_count() == if lab.owner() == "Radio" { 6 } else { 5 }
  })
}

test "a change to a path and its lines are saved together and once, despite a crash or a disk failure" {
  set_time_limit(5m)
  play(() => {
    lab = Lab()
    for number in 1..=2 { pinpoint_fronthaul(lab, number) }
    same_call = lab.ada.with_header("idempotency-key", "move")
    moving = Server.paths.move_component(lab.path, lab.id("Amplifier"), lab.id("Fronthaul"))
    _ = simulate(() => same_call.post_call(moving))
    meanwhile = (lab.suspects().size, lab.line_count(1), lab.line_count(2))
    expect meanwhile == (1, 3, 3) or meanwhile == (2, 4, 4)
    same_call.send(moving)
    expect (lab.suspects().size, lab.line_count(1), lab.line_count(2)) == (2, 4, 4)
  })
}
