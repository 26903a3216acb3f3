// The starting points that several files of tests share. One that a single file uses stays there.
import server/scenarios { wait }
import ./lab { Lab }

// Baseband owns the fault, and each of the three teams owns a suspect.
pub fn lab_bad_after_mixer() -> Lab {
  lab = Lab()
  lab.open(lab.bo)
  lab.record(lab.bo, :bad, "Mixer")
  lab
}

// Transport has opened a fault, and found the signal bad after its Fronthaul.
pub fn lab_bad_after_fronthaul() -> Lab {
  lab = Lab()
  lab.open(lab.tia)
  lab.record(lab.tia, :bad, "Fronthaul")
  lab
}

// Transport has the fault, and owns its one suspect, the Fronthaul.
pub fn usual_start() -> Lab {
  lab = Lab()
  lab.open(lab.bo)
  lab.record(lab.bo, :good, "Encoder")
  lab.record(lab.bo, :bad, "Amplifier")
  lab.record(lab.bo, :bad, "Fronthaul")
  lab.hand_off(lab.bo, "Transport")
  lab
}

// Both the Encoder and the Mixer were broken. Radio closed the fault, which was never on the desk.
pub fn lab_fixed_by_two_repairs() -> Lab {
  lab = Lab()
  lab.open(lab.ray)
  for step in 0..10 {
    match step {
      0 => lab.record(lab.ray, :good, "Scheduler")
      1 => lab.record(lab.ray, :bad, "Encoder")
      2 => lab.hand_off(lab.ray, "Baseband")
      3 => lab.repair(lab.bo, "Encoder")
      4 => lab.record(lab.bo, :good, "Fronthaul")
      5 => lab.record(lab.bo, :bad, "Mixer")
      6 => lab.hand_off(lab.bo, "Radio")
      7 => lab.repair(lab.ray, "Mixer")
      8 => lab.record(lab.ray, :good, "Amplifier")
      else => lab.close_as_fixed(lab.ray)
    }

    expect lab.desk().is_empty()
  }

  lab
}

// F-1 has just been handed to Transport, F-2 is contradictory, F-3 awaits an order, and F-4 is
// closed.
pub fn busy_lab() -> Lab {
  lab = Lab()
  lab.open(lab.bo, "Hum", :minor)
  lab.record(lab.bo, :good, "Scheduler")
  lab.record(lab.bo, :bad, "Fronthaul")

  lab.open(lab.bo, "Dropouts")
  lab.record(lab.bo, :good, "Mixer", 2)
  lab.record(lab.tia, :bad, "Encoder", 2)

  lab.open(lab.ray, "Low power", :critical)
  lab.ask(lab.ray, 3)

  lab.open(lab.bo, "Bad checksums")
  lab.close(lab.bo, "Encoder", 4)

  wait(2h)
  lab.hand_off(lab.bo, "Transport")
  lab
}
