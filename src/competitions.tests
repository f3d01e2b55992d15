import test_tabs { css, open_tab }
import server/scenarios { anonymous }
import ./account { join_by_form, joined }
import ./main { play }

with scenarios

test "a newcomer starts a competition, and is its head setter" with test_tabs {
  play(() => {
    tab = open_tab("/")
    join_by_form(tab, "Ann")
    expect tab.has_text(css(".empty"), "Start a competition")
    tab.click("New competition")
    tab.type("Name", " ")
    tab.click("Start")
    expect tab.is_visible("Enter a name of up to 60 characters.")
    tab.type("Name", "Spring Open")
    tab.type("Date, if you know it", "2027-03-13")
    tab.click("Start")
    tab.visit("/")
    expect tab.texts(css(".cards h2")) == ["Spring Open"]
    expect tab.is_visible("Mar 13, 2027") and tab.is_visible("Head setter")
  })
}

test "each person is shown only their own competitions, newest first" {
  play(() => {
    (ann, bo) = (joined("Ann"), joined("Bo"))
    for name in ["Spring Open", "Youth Cup"] {
      _ = ann.send(Server.competitions.start(CompetitionDetails { name, date: none }))
    }

    names = ann.send(Server.competitions.mine()).map(it => it.details.name)
    expect names == ["Youth Cup", "Spring Open"]
    expect bo.send(Server.competitions.mine()).is_empty()
    expect anonymous().send(Server.competitions.mine()) fails e and e.kind is :signed_out
  })
}

test "signing out clears every tab" with test_tabs {
  play(() => {
    (tab, other) = (open_tab("/"), open_tab("/"))
    join_by_form(tab, "Ann")
    other.reload()
    other.click("Account of Ann")
    other.click("Sign out")
    expect tab.is_visible("Sign in") and not tab.is_visible("Your competitions")
  })
}
