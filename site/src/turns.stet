// A bar of the teams that have had a fault, in which a longer turn gets more room.
import ../../src/handoffs { Turn }

pub view Turns(turns: [Turn]) {
  <ol class="turns" aria-label="Who has had it">
    for i, turn in turns key i {
      <li style.flex-grow="{max(1, turn.length.ms() / 60_000)}">
        <strong>{turn.team_name}</strong> " " <small>{roughly(turn.length)}</small>
      </li>
    }
  </ol>
}

pub fn roughly(length: Duration) -> Text {
  minutes = max(0, length.ms() / 60_000)
  if length < 1h { return "{minutes} min" }
  if length < 48h { "{minutes / 60} h" } else { "{minutes / (24 * 60)} days" }
}

expect roughly(59m) == "59 min" and roughly(47h) == "47 h" and roughly(71h) == "2 days"
