import test_tabs { css }
import server/scenarios
import ./account { joined }
import ./main { play }

test "a member asks for prayer, and only they find it under their own" with scenarios, test_tabs {
  play(() => {
    tab = joined("ann").open_tab("/new")
    tab.type("First name", "Tom Pugh")
    tab.type("What shall we pray for?", "He has a new hip.")
    tab.click("Send to the pastoral visitor")
    expect tab.is_visible("Enter just a first name, as one word. Write Mary Ann as Mary-Ann.")
    tab.type("First name", "Tom")
    tab.type("Surname", "Pugh")
    tab.click("Send to the pastoral visitor")
    expect tab.texts(css("main li")) == ["Tom Pugh"]
    expect joined("bo").send(Server.requests.mine()).is_empty()
  })
}
