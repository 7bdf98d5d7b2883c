// Follows the steps of "An ordinary day" in README.md, in one tab, so change the two together.
import test_tabs { BrowserTab, css, open_tab }
import server/scenarios
import ./account { join_by_form, sign_in_by_form }
import ./main { play }

fn change_to(tab: BrowserTab, name: Str, screen: Str) {
  tab.click("Sign out")
  sign_in_by_form(tab, name, "a-password")
  tab.click(screen)
}

test "two drivers are gathered, confirmed, logged and reported in" with scenarios, test_tabs {
  play(() => {
    tab = open_tab("/")
    sign_in_by_form(tab, "admin", "a-password")
    tab.click("Tracks")
    tab.click("Add a track")
    tab.type("Name", "Birdsville Track")
    tab.type("One end", "Marree")
    tab.type("The other end", "Birdsville")
    tab.click("Save")

    for (name, heading) in [
      ("Ann", "You're alone so far"),
      ("Bo", "You could leave together on Monday 1 March"),
    ] {
      tab.click("Sign out")
      join_by_form(tab, name)
      tab.click("My trip")
      tab.type("Track", tab.attribute(css("option", text: "Birdsville Track"), "value") else never)
      tab.click("To Birdsville")
      tab.type("Latest day", tab.value("Earliest day"))
      tab.type("Vehicle", "White Troopy")
      tab.click("Put me on the board")
      expect tab.is_visible(heading)
    }

    change_to(tab, "admin", "Workshop")
    tab.click("Confirm Ann, Bo")
    tab.click("Confirm the convoy")
    for name in ["Ann", "Bo"] {
      change_to(tab, name, "My trip")
      tab.click("Accept my place")
    }

    change_to(tab, "admin", "Workshop")
    tab.click("Mark Ann, Bo as departed")
    tab.type("Due at the far end", "2027-03-02")
    tab.click("They've left")
    expect tab.texts(css(".watch strong")) == ["Ann", "Bo"]

    tab.click("Bo arrived")
    tab.click("Report it")
    change_to(tab, "Ann", "My trip")
    tab.click("Ann arrived")
    tab.click("Report it")
    change_to(tab, "admin", "Logbook")
    expect tab.texts(css("tbody td"))
      == ["Mon 1 Mar 2027", "Birdsville Track to Birdsville", "Ann, Bo", "2", "2", "2 arrived"]
  })
}
