// README.md's example, step by step, in one tab.
import test_tabs { BrowserTab, open_tab }
import server/scenarios { checkpoint }
import ./account { mailed_code, sign_in_by_form }
import ./main { play }

test "README.md's example leads from an empty server to a closed fault" with scenarios, test_tabs {
  play(() => {
    (tab, since) = (open_tab("/"), checkpoint())
    sign_in_by_form(tab, "admin", "a-password")
    expect tab.is_visible("Set up the board")
    add_teams_and_path(tab)
    tab.click("People")
    invite(tab, "Bo", "Baseband")
    invite(tab, "Ray", "Radio")
    (bo_code, ray_code) = (mailed_code("bo", since), mailed_code("ray", since))

    accept_invitation(tab, "bo", bo_code)
    tab.click("Open a fault")
    tab.type("What's wrong?", "No carrier")
    tab.type("Site or rig", "Rig 4")
    tab.click("Open the fault")
    expect tab.is_visible("Every component is still suspect")
    expect tab.is_visible("Measure after Encoder next, to halve the suspects.")

    for button in ["Record a finding", "Looked good", "Record"] { tab.click(button) }
    expect tab.is_visible("Down to 2 suspects, Mixer and Amplifier")
    for button in ["Record a finding", "Looked bad", "Record"] { tab.click(button) }
    expect tab.is_visible("Down to one suspect, Mixer")
    for button in ["Hand to Radio", "Hand it over"] { tab.click(button) }
    expect tab.is_visible("Owned by Radio")

    accept_invitation(tab, "ray", ray_code)
    tab.click("No carrier")
    tab.click("Close the fault")
    tab.type("What was done?", "Replaced its oscillator.")
    tab.click("Close it")
    expect tab.is_visible("The cause was Mixer")
  })
}

fn add_teams_and_path(tab: BrowserTab) {
  tab.click("Teams")
  for team in ["Baseband", "Radio"] {
    tab.click("Add a team")
    tab.type("Name", team)
    tab.click("Add")
  }

  tab.click("Paths")
  tab.click("Add a path")
  tab.type("Name", "Downlink")
  tab.click("Add")
  components = [
    ("Scheduler", "Baseband"), ("Encoder", "Baseband"), ("Mixer", "Radio"), ("Amplifier", "Radio"),
  ]
  for (component, team) in components {
    tab.type("Next component of Downlink", component)
    tab.type("Owner of the next component of Downlink", team)
    tab.click("Add to Downlink")
  }
}

fn invite(tab: BrowserTab, name: Str, team: Str) {
  tab.click("Invite someone")
  tab.type("Their name", name)
  tab.type("Their email", "{name.lower_ascii()}@example.com")
  tab.type("Their team", team)
  tab.click("Invite")
}

fn accept_invitation(tab: BrowserTab, mailbox: Str, code: Str) {
  tab.visit("/reset#{code}")
  tab.type("Password", "a-password")
  tab.click("Set password")
  tab.click("Sign in with it")
  sign_in_by_form(tab, mailbox, "a-password")
}
