import test_tabs
import server/scenarios { anonymous }
import ./account { joined, signed_in }
import ./main { play }

test "a new server has no teams, and tells a stranger nothing" with scenarios, test_tabs {
  play(() => {
    expect signed_in("admin").open_tab("/").is_visible("There are no teams yet.")
    expect joined("mal").send(Server.teams.list()) fails e and e.kind is :forbidden
    expect anonymous().send(Server.teams.list()) fails e and e.kind is :signed_out
  })
}
