// Reopening a fault after a component has been renamed, or removed from its path.
import test_tabs { css }
import server/scenarios { kill, start }
import ./lab { Lab }
import ./main { play }

with scenarios

// Radio has a fault, on a path that has its Filter between the Mixer and the Amplifier.
fn lab_with_filter() -> Lab {
  var lab = Lab()
  lab.add("Filter", "Radio")
  lab.move("Filter", before: "Amplifier")
  lab.open(lab.ray)
  lab
}

test "a reopening starts afresh if a finding's component has gone, and its line names that"
    with test_tabs {
  play(() => {
    lab = lab_with_filter()
    lab.record(lab.ray, :good, "Mixer")
    lab.record(lab.ray, :bad, "Filter")
    lab.close(lab.ray, "Filter")
    lab.remove("Filter")
    lab.reopen(lab.ray)

    for is_restarted in [false, true] {
      if is_restarted {
        kill()
        start([])
      }

      tab = lab.ray.open_tab("/faults/1")
      expect tab.texts(css(".verdict .badge")) == ["Unmeasured"]
      expect tab.texts(css(".suspect strong"))
        == ["Scheduler", "Encoder", "Fronthaul", "Mixer", "Amplifier"]
      expect tab.texts(css(".outdated .finding")) == ["Bad after Filter", "Good after Mixer"]
      expect tab.texts(css(".entry-reopened .summary"))
        == ["ray reopened it. The search starts afresh, since Filter has been removed"]
    }
  })
}

test "a reopened fault keeps its findings if the component that has gone had none" {
  play(() => {
    lab = lab_with_filter()
    lab.record(lab.ray, :good, "Fronthaul")
    lab.record(lab.ray, :bad, "Mixer")
    lab.close(lab.ray, "Mixer")
    lab.remove("Filter")
    lab.reopen(lab.ray)
    expect lab.outdaters() == ["", ""] and lab.summaries()[0] == "reopened it"
    expect lab.stage() is :pinpointed and lab.suspects() == ["Mixer"]
  })
}

test "a reopened fault keeps its findings if the one whose component has gone no longer stood" {
  play(() => {
    lab = lab_with_filter()
    lab.record(lab.ray, :good, "Fronthaul")
    lab.record(lab.ray, :bad, "Filter")
    if each(true, false) { lab.set_aside(lab.ray, 1) } else { lab.repair(lab.ray, "Mixer") }
    lab.close(lab.ada, none)
    retest = lab.retest()
    lab.remove("Filter")
    lab.reopen(lab.ray)
    expect lab.suspects() == ["Mixer", "Amplifier"] and lab.summaries()[0] == "reopened it"
    expect lab.retest() == retest
  })
}

test "after starting afresh no retest is awaited, until the next repair" with test_tabs {
  play(() => {
    lab = lab_with_filter()
    lab.repair(lab.ray, "Mixer")
    lab.record(lab.ray, :bad, "Filter")
    expect lab.stage() is :awaiting_retest
    lab.close(lab.ada, none)
    lab.remove("Filter")
    lab.reopen(lab.ray)
    expect lab.stage() is :unmeasured
    expect lab.ray.open_tab("/faults/1").texts(css(".retest"))
      == ["No retest is awaited, since the search started over when the fault was reopened."]

    lab.repair(lab.ray, "Mixer")
    expect lab.stage() is :awaiting_retest
  })
}

test "a reopening's line names each measured component that has gone, even after a fix and a merge" {
  play(() => {
    lab = lab_with_filter()
    lab.repair(lab.ray, "Mixer")
    for name in ["Filter", "Encoder", "Amplifier"] { lab.record(lab.ray, :good, name) }
    lab.close_as_fixed(lab.ray)
    for name in ["Scheduler", "Encoder", "Filter"] { lab.remove(name) }
    lab.merge("Radio", "Transport")
    lab.reopen(lab.bo)
    expect lab.summaries()[0]
      == "reopened it, and it went to Transport, which has taken in Radio. The search starts afresh, since Encoder and Filter have been removed"
  })
}

test "a renamed component keeps its old name as a cause and in a finding, but not as a suspect"
    with test_tabs {
  play(() => {
    lab = Lab()
    lab.open(lab.tia)
    lab.record(lab.tia, :good, "Encoder")
    lab.record(lab.tia, :bad, "Fronthaul")
    lab.close(lab.tia, "Fronthaul")
    lab.rename("Fronthaul", "eCPRI")
    expect lab.bo.open_tab("/faults/1").is_visible("The cause was Fronthaul")

    lab.reopen(lab.bo)
    tab = lab.bo.open_tab("/faults/1")
    expect tab.is_visible("Down to one suspect, eCPRI")
    expect tab.texts(css(".finding")) == ["Bad after Fronthaul", "Good after Encoder"]
    expect tab.count(css(".outdated, .set-aside")) == 0
  })
}

test "a reopening's line calls a removed component what it was called at the closing"
    with test_tabs {
  play(() => {
    lab = Lab()
    lab.open(lab.ray)
    lab.record(lab.ray, :good, "Fronthaul")
    lab.record(lab.ray, :bad, "Mixer")
    lab.close(lab.ray, "Mixer")
    lab.rename("Mixer", "Upconverter")
    lab.remove("Mixer")
    lab.reopen(lab.ray)
    tab = lab.ray.open_tab("/faults/1")
    expect tab.texts(css(".verdict .badge")) == ["Unmeasured"]
    expect tab.texts(css(".suspect strong")) == ["Scheduler", "Encoder", "Fronthaul", "Amplifier"]
    expect lab.summaries()[0]
      == "reopened it. The search starts afresh, since Mixer has been removed"
  })
}
