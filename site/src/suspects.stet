// A stretch of suspects in words, for the fault's verdict and for a finding's forecast.
import ../../share/diagnosis { Stretch }
import ../../src/paths { ListedComponent }

// As in "3 suspects, from Encoder to Mixer".
pub fn describe_suspects(suspects: Stretch, components: [ListedComponent]) -> Text {
  if suspects.size() == 0 { return "no suspects" }
  (first, last) =
    (components[suspects.start].details.name, components[suspects.end - 1].details.name)
  match suspects.size() {
    1 => "one suspect, {first}"
    2 => "2 suspects, {first} and {last}"
    else => "{suspects.size()} suspects, from {first} to {last}"
  }
}
