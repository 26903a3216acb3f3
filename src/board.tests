import calls { Edit }
import test_tabs { BrowserTab, css }
import server/scenarios { becomes_true, kill, start, wait }
import /share/diagnosis { Signal }
import ./account { signed_in }
import ./lab { Lab }
import ./main { play }
import ./scenes { busy_lab, lab_bad_after_mixer, lab_fixed_by_two_repairs, usual_start }

with scenarios

fn titles(tab: BrowserTab) -> List<Text> { tab.texts(css(".row-link")) }

fn column(tab: BrowserTab, number: Int) -> List<Text> {
  tab.texts(css("tbody td:nth-child({number})"))
}

test "the board lists the open faults, worst first, with where each stands" with test_tabs {
  play(() => {
    tab = busy_lab().bo.open_tab("/")
    expect titles(tab) == ["Low power", "Dropouts", "Hum"]
    expect column(tab, 2) == ["Critical", "Major", "Minor"]
    expect column(tab, 3) == ["Scheduler to Amplifier", "None", "Encoder to Fronthaul"]
    expect tab.texts(css(".stages .badge"))
      == ["Unmeasured", "Order wanted", "Contradictory", "Narrowing"]
    expect column(tab, 5) == ["Radio", "Baseband", "Transport"]
    expect column(tab, 6) == ["2 h", "2 h", "0 min"]
    expect column(tab, 7) == ["0", "0", "1"]

    tab.type("Search", "F-1")
    expect becomes_true(2s, () => titles(tab) == ["Hum"])
    expect [1, 2, 3, 4, 5].map(n => tab.count(css(".blamed:nth-child({n})"))) == [0, 1, 1, 0, 0]
    tab.click("Hum")
    expect tab.address() == "/faults/1"
  })
}

test "each queue has its own faults, and counts them" with test_tabs {
  play(() => {
    lab = busy_lab()
    tab = lab.bo.open_tab("/")
    expect tab.texts(css("[role=tab]")) == ["Open 3", "My team 1", "Architect's desk 2", "Closed 1"]
    tab.click("My team 1")
    expect titles(tab) == ["Dropouts"]
    tab.click("Closed 1")
    expect titles(tab) == ["Bad checksums"] and column(tab, 3) == ["Encoder"]
    tab.click("Architect's desk 2")
    expect titles(tab) == ["Low power", "Dropouts"]

    lab.set_aside(lab.ada, 0, 2)
    lab.order(lab.ada, "Baseband", 3)
    expect becomes_true(15s, () => tab.has_text(css("main"), "no contradictions to settle"))
    expect tab.texts(css("[role=tab]")) == ["Open 3", "My team 2", "Architect's desk 0", "Closed 1"]
  })
}

test "every screen tells an architect how many faults are waiting for them" with test_tabs {
  play(() => {
    lab = busy_lab()
    expect not lab.bo.open_tab("/paths").is_visible("Your desk 2")
    tab = lab.ada.open_tab("/paths")
    tab.click("Your desk 2")
    expect titles(tab) == ["Low power", "Dropouts"]
  })
}

test "a new server tells the architect how to begin" with test_tabs {
  play(() => {
    tab = signed_in("admin").open_tab("/")
    expect not tab.is_visible("Open a fault")
    tab.click("1. Add the teams")
    expect tab.is_visible("Add a team")
  })
}

// ## Repairs

test "the board shows and filters the faults that await a retest, and those that are fixed"
    with test_tabs {
  play(() => {
    lab = usual_start()
    lab.open(lab.bo, "Hum")
    lab.repair(lab.tia, "Fronthaul")
    tab = lab.bo.open_tab("/")
    expect column(tab, 4) == ["Awaiting retest", "Unmeasured"]
    expect column(tab, 3) == ["Fronthaul to Amplifier", "Scheduler to Amplifier"]
    filter_by_stage(tab, "Awaiting retest")
    expect titles(tab) == ["No carrier"]

    lab.record(lab.tia, :good, "Amplifier")
    lab.close_as_fixed(lab.tia)
    lab.repair(lab.bo, "Scheduler", 2)
    lab.close(lab.ada, "Encoder", 2)
    kill()
    start([])
    tab.visit("/?queue=closed")
    expect column(tab, 4) == ["Closed", "Fixed"] and column(tab, 3) == ["Encoder", "Fronthaul"]
    filter_by_stage(tab, "Fixed")
    expect titles(tab) == ["No carrier"]
  })
}

fn filter_by_stage(tab: BrowserTab, stage: Str) {
  tab.click("Filter by Stage")
  tab.click(stage)
}

test "a fixed fault's row names and marks each component that was repaired" with test_tabs {
  play(() => {
    tab = lab_fixed_by_two_repairs().bo.open_tab("/?queue=closed")
    expect column(tab, 3) == ["Encoder, Mixer"]
    expect [1, 2, 3, 4, 5].map(n => tab.count(css(".repaired:nth-child({n})"))) == [0, 1, 0, 1, 0]
  })
}

test "a fixed fault's row names a component once, even if it was repaired twice, renamed or removed" {
  is_removed = each(true, false)
  play(() => {
    lab = usual_start()
    lab.repair(lab.tia, "Fronthaul")
    lab.record(lab.tia, :bad, "Fronthaul")
    lab.rename("Fronthaul", "Fiber")
    lab.repair(lab.tia, "Fronthaul")
    lab.rename("Fronthaul", "Link")
    if is_removed { lab.remove("Fronthaul") }
    lab.record(lab.tia, :good, "Amplifier")
    lab.close_as_fixed(lab.tia)
    expect lab.bo.send(Server.board.rows(:closed))[0].blamed_names
      == if is_removed { "Fiber" } else { "Link" }
  })
}

// ## Searching

fn references(tab: BrowserTab) -> List<Text> {
  tab.texts(css(".row-link + small")).map(it => Text(it.cut(' ').0))
}

fn search(tab: BrowserTab, words: Str) -> List<Text> {
  tab.type("Search", words)
  wait(2s)
  references(tab)
}

test "a search finds a fault by a suspect that its row doesn't name, and is kept on going Back"
    with test_tabs {
  play(() => {
    lab = Lab()
    for number, component in ["Mixer", "Encoder"] {
      lab.open(lab.bo)
      lab.record(lab.bo, :bad, component, number + 1)
    }

    tab = lab.bo.open_tab("/")
    expect search(tab, "Amplifier").is_empty()
    expect search(tab, "fronthaul") == ["F-1"] and column(tab, 3) == ["Scheduler to Mixer"]

    tab.click("No carrier")
    expect tab.address() == "/faults/1"
    tab.back()
    expect tab.value("Search") == "fronthaul" and references(tab) == ["F-1"]

    lab.record(lab.bo, :good, "Fronthaul")
    expect becomes_true(15s, () => references(tab).is_empty())
  })
}

test "a search finds a fault by a suspect's new name, and not by its old one" with test_tabs {
  play(() => {
    lab = lab_bad_after_mixer()
    lab.rename("Fronthaul", "eCPRI")
    tab = lab.bo.open_tab("/")
    expect search(tab, "eCPRI") == ["F-1"] and search(tab, "Fronthaul").is_empty()
  })
}

const component_names: List<Text> = ["Scheduler", "Encoder", "Fronthaul", "Mixer", "Amplifier"]

type Place = Int where 0 <= it <= 4
type Measured = List<(Signal, Place)> where it.size <= 2

test "on each tab, a component's name finds just the open faults whose own screens suspect it" (
  first: Measured,
  second: Measured,
  moved: Place,
  queue: Queue,
  sought: Place,
) with test_tabs {
  set_time_limit(5m)
  play(() => {
    lab = Lab()
    for i, measured in [first, second] {
      lab.open(lab.bo)
      for (signal, place) in measured { lab.record(lab.bo, signal, component_names[place], i + 1) }
      lab.ask(lab.bo, i + 1)
    }

    lab.open(lab.bo)
    lab.close(lab.bo, "Encoder", 3)
    lab.move(component_names[moved], before: none)

    name = component_names[sought]
    found = if queue is :closed {
      [3].filter(_ => name == "Encoder")  // A closed fault is found by its cause.
    } else {
      [1, 2].filter(number => lab.suspects(number).has(name))
    }

    tab = lab.bo.open_tab("/?queue={queue.name}")
    expect search(tab, name) == found.map(number => "F-{number}")
  })
}

test "going Back shows the board as it was left, and another tab starts with no search"
    with test_tabs {
  play(() => {
    tab = busy_lab().bo.open_tab("/")
    tab.click("Architect's desk 2")
    _ = search(tab, "Rig")
    match each(0..3) {
      0 => {}
      1 => {
        filter_by_stage(tab, "Contradictory")
        tab.press("escape")
      }
      else => tab.click("Fault")  // This sorts by the title.
    }

    left = titles(tab)
    tab.click("Dropouts")
    tab.back()
    expect titles(tab) == left and tab.value("Search") == "Rig"

    tab.click("Open 3")
    expect titles(tab) == ["Low power", "Dropouts", "Hum"] and tab.value("Search") == ""
  })
}

test "going Back shows the page of the board that was left" with test_tabs {
  play(() => {
    lab = Lab()
    for number in 1..=30 { lab.open(lab.bo, "Hum {number}") }
    second_page: List<Text> = ["F-26", "F-27", "F-28", "F-29", "F-30"]
    tab = lab.bo.open_tab("/")
    tab.click("Next page")
    expect references(tab) == second_page

    tab.click("Hum 28")
    expect tab.address() == "/faults/28"
    tab.back()
    expect references(tab) == second_page
  })
}
