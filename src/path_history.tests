// The lines that a change to a path leaves in its faults' history.
import test_tabs { css }
import server/scenarios
import ./history
import ./lab { Lab }
import ./main { play }

with scenarios

fn line_count(lab: Lab, number: Int = 1) -> Int { lab.bo.send(Server.history.list(number)).size }

fn pinpoint_fronthaul(lab: Lab, number: Int) {
  lab.open(lab.tia)
  lab.record(lab.tia, :good, "Encoder", number)
  lab.record(lab.tia, :bad, "Fronthaul", number)
}

test "an open fault gains a line for each change to its suspects or their owners" with test_tabs {
  play(() => {
    lab = Lab()
    for number in 1..=2 { pinpoint_fronthaul(lab, number) }
    lab.close(lab.tia, "Fronthaul", 2)
    lab.open(lab.bo)
    lab.record(lab.bo, :bad, "Scheduler", 3)

    lab.move("Amplifier", before: "Fronthaul")
    lab.move("Amplifier", before: none)
    lab.give("Fronthaul", "Radio")
    lab.rename("Fronthaul", "eCPRI")
    expect [1, 2, 3].map(number => line_count(lab, number)) == [6, 4, 2]
    expect lab.owner() == "Transport"

    tab = lab.tia.open_tab("/faults/1")
    expect tab.texts(css(".entry-path_changed .summary")) == [
      "ada gave Fronthaul from Transport to Radio",
      "ada moved Amplifier to the end of the path",
      "ada moved Amplifier to just ahead of Fronthaul",
    ]
    expect tab.texts(css(".entry-path_changed .typed")) == [
      "The suspect was Fronthaul, and still is, but it has a new owner.",
      "The suspects were Amplifier and Fronthaul. The suspect is now Fronthaul.",
      "The suspect was Fronthaul. The suspects are now Amplifier and Fronthaul.",
    ]
  })
}
