import test_tabs { BrowserTab, css, open_tab }
import server/scenarios { becomes_true, wait }
import ../share/sequences
import ./account { sign_in_by_form }
import ./main { play }
import ./scenes { Event, alerted, climb, methods_for, open_route, post_by_form, replan }

with scenarios, test_tabs

test "a tester taps their holds, posts them, and only then sees the plan" {
  play(() => {
    (Event { bo, .. }, id) = open_route()
    tab = bo.open_tab("/routes/{id}")
    expect tab.has_text(css(".empty"), "Climb it your own way first.")
    expect tab.count(css(".required")) == 0 and tab.attribute(css("polyline.plan"), "points") == ""
    tab.click("Post an attempt")
    for hold in [1, 2, 3, 9, 7] { tab.click("Hold {hold}") }
    tab.click("Undo the last hold")
    for hold in [6, 7, 8] { tab.click("Hold {hold}") }
    expect tab.value("Holds, in order") == "1 2 3 9 6 7 8"
    tab.type("Comment", "Heel on the arete")
    tab.click("Post attempt")

    expect tab.is_visible("Posted. That's a new method.")
    expect tab.texts(css("#plan .step-required")) == ["4", "5", "6"]
    expect tab.texts(css("#shortcuts h3")) == ["Skips holds 4 and 5"]
    expect tab.texts(css(".comment")) == ["Heel on the arete"]
    tab.click("Withdraw")
    tab.click("Yes, withdraw it")
    expect tab.has_text(css(".empty"), "Climb it your own way first.")
  })
}

test "a setter's page has shortcuts first, and says where each method departs" {
  play(() => {
    (event, id) = open_route()
    cy = event.add("Cy", :tester)
    for sequence in ["1 2 3 4", "1 6 2 3 4 5 7 8", "1 2 3 4 5 6 7 8", "1 2 3 4"] {
      _ = climb(event.bo, id, sequence)
    }

    for sequence in ["1 2 3 4 5 6 7 8", "1 3 9 6 7 8", "1 2 3 4"] { _ = climb(cy, id, sequence) }

    tab = event.ann.open_tab("/routes/{id}")
    expect tab.texts(css("h3"))
      == ["Skips holds 4 and 5", "As planned", "Variation", "On the plan, with no top"]
    expect tab.texts(css(".tally")) == [
      "Topped · 1 attempt",
      "Topped · 2 attempts",
      "Topped · 1 attempt",
      "Ended on hold 4 · 3 attempts",
    ]
    expect tab.texts(css(".summary")) == [
      "Leaves the plan after hold 1. Adds hold 9. Leaves out hold 2.",
      "Leaves the plan after hold 1. Takes hold 6 out of order.",
    ]
    expect tab.texts(css(".step-skipped")) == ["4", "5"]
    expect tab.texts(css(".tester")) == ["Cy", "Bo", "Cy", "Bo", "Bo", "Bo", "Cy"]
    expect not tab.is_visible("Withdraw")
  })
}

test "the wall draws the first method, until another is picked" {
  play(() => {
    (Event { ann, bo, .. }, id) = open_route()
    tab = ann.open_tab("/routes/{id}")
    expect tab.is_visible("Nobody has tried this route as it is now.")
    for sequence in ["1 2", "1 5 8"] { _ = climb(bo, id, sequence) }
    expect becomes_true(15s, () => tab.texts(css(".skipped .grip")) == ["4", "6"])
    expect tab.attribute(css(".climb polyline"), "points") == "50,120 50,80 50,50"
    tab.click("Draw 1 2 on the wall")
    expect tab.attribute(css(".climb polyline"), "points") == "50,120 50,110"
    expect tab.attribute(css(".climb polygon"), "points") == "50.0,113.4 51.6,116.6 48.4,116.6"
    expect tab.count(css(".skipped")) == 0
  })
}

test "a mistake in the holds is explained, and what was typed stays" {
  play(() => {
    (Event { bo, .. }, id) = open_route()
    tab = bo.open_tab("/routes/{id}/attempt")
    post_by_form(tab, "1 2 12")
    expect tab.is_visible("Hold 12 isn't on the wall.") and tab.value("Holds, in order") == "1 2 12"
    post_by_form(tab, "1-8")
    expect tab.is_visible("“1-8” isn't a hold's number. List each hold, as in 1 2 5 6.")
  })
}

test "holds with two dots between them are refused, and raise no alert" {
  play(() => {
    (Event { ann, bo, .. }, id) = open_route()
    tab = bo.open_tab("/routes/{id}/attempt")
    (typed, word) = each(("1 2 3..8", "3..8"), ("1 2 3...8", "3...8"), ("1 2 3 .. 8", ".."))
    post_by_form(tab, typed)
    expect methods_for(ann, id).map(method => method.sequence) == [] and alerted(ann).is_empty()
    expect tab.is_visible("“{word}” isn't a hold's number. List each hold, as in 1 2 5 6.")
    expect tab.value("Holds, in order") == typed
    expect replan(ann, id, "1..8", [1]) fails e and e.message.starts_with("“1..8” isn't")

    for dotted in ["1.2.3", "1. 2. 3."] { _ = climb(bo, id, dotted) }
    expect methods_for(ann, id).map(it => (sequences.write(it.sequence), it.attempts.size))
      == [("1 2 3", 2)]
  })
}

test "undoing the last hold leaves a mistake before it to be explained" {
  play(() => {
    (Event { ann, bo, .. }, id) = open_route()
    tab = bo.open_tab("/routes/{id}/attempt")
    tab.type("Holds, in order", "1 2 3 4-6 7 8 9")
    tab.click("Undo the last hold")
    tab.click("Post attempt")
    expect methods_for(ann, id).map(method => method.sequence) == []
    expect tab.is_visible("“4-6” isn't a hold's number. List each hold, as in 1 2 5 6.")
  })
}

test "an attempt is posted once, whatever the network does" {
  play(() => {
    (Event { ann, bo, .. }, id) = open_route()
    tab = bo.open_tab("/routes/{id}/attempt")
    tab.set_network(each(:lost_request(1), :lost_reply(1), :repeat(5s)))
    post_by_form(tab, "1 9 8")
    wait(45s)
    expect methods_for(ann, id).map(method => method.attempts.size) == [1]
    tab.click("Post an attempt")
    expect tab.value("Holds, in order") == ""
  })
}

test "an attempt whose reply was lost doesn't come back ready to post again" {
  play(() => {
    (Event { bo, .. }, id) = open_route()
    tab = bo.open_tab("/routes/{id}/attempt")
    tab.set_network(:lost_reply(50))
    post_by_form(tab, "1 9 8")
    tab.set_network(:ok)
    tab.reload()
    expect tab.value("Holds, in order") == "" and tab.is_visible("It was saved")
  })
}

test "signing out takes a draft off the device" {
  play(() => {
    (_, id) = open_route()
    tab = open_tab("/routes/{id}/attempt")
    sign_in_by_form(tab, "Bo", "a-password")
    tab.click("Hold 1")
    for target in ["Account of Bo", "Sign out"] { tab.click(target) }
    sign_in_by_form(tab, "Bo", "a-password")
    tab.visit("/routes/{id}/attempt")
    expect tab.value("Holds, in order") == ""
  })
}

test "swapping two holds departs from the plan before either of them" {
  play(() => {
    (Event { ann, bo, .. }, id) = open_route()
    _ = climb(bo, id, "1 3 2 4 5 6 8")
    summary = "Leaves the plan after hold 1. Takes hold 2 out of order. Leaves out hold 7."
    expect ann.open_tab("/routes/{id}").texts(css(".summary")) == [summary]
  })
}
