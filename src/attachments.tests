import test_tabs { css }
import server/scenarios { anonymous, becomes_true }
import ./account { joined }
import ./lab { Lab }
import ./main { play }

with scenarios

test "a file on a fault can be fetched by another team, but not by a stranger" with test_tabs {
  play(() => {
    (lab, mal) = (Lab(), joined("mal"))
    lab.open(lab.bo)
    tab = lab.bo.open_tab("/faults/1")
    tab.add_file("evm.csv", "text/csv", "slot,evm")
    tab.drop_files(css(".drop-zone"), ["evm.csv"])
    expect becomes_true(
      15s,
      () => tab.is_visible("evm.csv") and tab.is_visible("bo attached a file"),
    )

    address = tab.attribute(css(".attachment"), "href") else panic("it's a link")
    expect lab.ray.get(address).contains("slot,evm")
    expect mal.get(address).status() == 403 and anonymous().get(address).status() == 401
    expect mal.send(attaching(1)) fails e and e.kind is :forbidden
    expect lab.bo.send(attaching(2)) fails e and e.kind is :not_found
  })
}

pub fn attaching(number: Int) -> calls.ExportCall<()> {
  Server.attachments.add(number, calls.Upload {
    client_file_name: "a.txt",
    client_content_type: "text/plain",
    bytes: "a",
  })
}
