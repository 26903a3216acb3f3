import test_tabs { css }
import server/scenarios { wait }
import ./lab { Lab }
import ./main { play }

with scenarios

test "a comment is added once, to its own fault, whatever the network does" with test_tabs {
  play(() => {
    lab = Lab()
    lab.open(lab.bo)
    lab.open(lab.tia)
    tab = lab.ray.open_tab("/faults/1")
    tab.type("Your comment", "Seen on rig 2 as well.")
    tab.set_network(each(:lost_request(1), :lost_reply(1)))
    tab.click("Comment")
    wait(45s)
    expect tab.texts(css(".timeline .summary")) == ["ray commented", "bo opened it with Baseband"]
    expect tab.texts(css(".timeline .typed")) == ["Seen on rig 2 as well."]
    expect lab.ray.send(Server.history.list(2)).size == 1
    expect lab.ray.send(Server.history.comment(3, "Hello?")) fails e and e.kind is :not_found
  })
}
