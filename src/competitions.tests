import test_tabs { css, open_tab }
import server/scenarios { anonymous, server_log }
import ./account { join_by_form, joined }
import ./main { play }
import ./route_page
import ./scenes { climb, open_route, set_route }

with scenarios

test "a newcomer starts a competition, and is its head setter" with test_tabs {
  play(() => {
    tab = open_tab("/")
    join_by_form(tab, "Ann")
    expect tab.has_text(css(".empty"), "Start a competition")
    tab.click("New competition")
    tab.type("Name", " ")
    tab.click("Start")
    expect tab.is_visible("Enter a name of up to 60 characters.")
    tab.type("Name", "Spring Open")
    tab.type("Date, if you know it", "2027-03-13")
    tab.click("Start")
    tab.visit("/")
    expect tab.texts(css(".cards h2")) == ["Spring Open"]
    expect tab.is_visible("Mar 13, 2027") and tab.is_visible("Head setter")
  })
}

test "each person is shown only their own competitions, newest first" {
  play(() => {
    (ann, bo) = (joined("Ann"), joined("Bo"))
    for name in ["Spring Open", "Youth Cup"] {
      _ = ann.send(Server.competitions.start(CompetitionDetails { name, date: none }))
    }

    names = ann.send(Server.competitions.mine()).map(it => it.details.name)
    expect names == ["Youth Cup", "Spring Open"]
    expect bo.send(Server.competitions.mine()).is_empty()
    expect anonymous().send(Server.competitions.mine()) fails e and e.kind is :signed_out
  })
}

test "signing out clears every tab" with test_tabs {
  play(() => {
    (tab, other) = (open_tab("/"), open_tab("/"))
    join_by_form(tab, "Ann")
    other.reload()
    other.click("Account of Ann")
    other.click("Sign out")
    expect tab.is_visible("Sign in") and not tab.is_visible("Your competitions")
  })
}

test "a head setter renames a competition, and deletes it for everyone" with test_tabs {
  play(() => {
    (event, route_id) = open_route()
    _ = climb(event.bo, route_id, "1 9 8")
    tab = event.ann.open_tab("/competitions/{event.id}")
    tab.click("Edit")
    tab.type("Name", "Spring Final")
    tab.click("Save")
    expect tab.texts(css("h1")) == ["Spring Final"]
    tab.click("Edit")
    tab.click("Delete competition")
    expect tab.is_visible("Its 1 route and all attempts will go too. That can't be undone.")
    tab.click("Delete")
    expect tab.address() == "/" and tab.count(css("#alerts")) == 0
    expect event.bo.send(Server.competitions.mine()).is_empty()
    expect event.bo.send(Server.route_page.get(route_id)) fails e and e.kind is :not_found
  })
}

test "only a head setter edits or deletes a competition, and not past a route they haven't seen" {
  play(() => {
    (event, _) = open_route()
    cy = event.add("Cy", :setter)
    Overview { details, summary, .. } = cy.send(Server.competitions.overview(event.id))
    renaming = Edit.of(details, CompetitionDetails { ..details, name: "Mine" })
    expect cy.send(Server.competitions.update(event.id, renaming)) fails e and e.kind is :forbidden
    deleting = Server.competitions.delete(Seen.of(summary))
    expect cy.send(deleting) fails e and e.kind is :forbidden
    _ = set_route(cy, event.id)
    expect event.ann.send(deleting) fails e and e.code == "changed_elsewhere"
  })
}

test "renaming a competition doesn't put its crew's link in the log" {
  play(() => {
    (event, _) = open_route()
    details = event.ann.send(Server.competitions.overview(event.id)).details
    renaming = Edit.of(details, CompetitionDetails { ..details, name: "Spring Final" })
    _ = event.ann.send(Server.competitions.update(event.id, renaming))
    expect server_log().filter(line => line.contains(event.id)) == []
  })
}
