// The notice that an attempt doesn't count, and how long it stays.
import test_tabs { BrowserTab, css }
import server/scenarios { becomes_true, wait }
import ./main { play }
import ./scenes {
  Event, after_the_move, already_known, as_it_is_now, before_the_move, climb, doesnt_count,
  expect_the_draft, is_asking, logged, move_hold, notices, open_route, post_by_form, repeat_button,
  set_route, with_a_changed_method, with_a_draft,
}

with scenarios, test_tabs

const of_hold_9: Text = doesnt_count("hold 9")

fn enter_old_climb(tab: BrowserTab, sequence: Str) {
  tab.click("Post an attempt")
  tab.type("Holds, in order", sequence)
  tab.click(before_the_move)
}

fn post_old_climb(tab: BrowserTab, sequence: Str) {
  enter_old_climb(tab, sequence)
  tab.click("Post attempt")
}

test "the notice stays on the route's page, and doesn't follow the tester to the next form" {
  play(() => {
    (event, id) = after_the_move()
    tab = event.bo.open_tab("/routes/{id}")
    post_old_climb(tab, "1 9 8")
    wait(each(1m, 10m))
    expect tab.address() == "/routes/{id}" and tab.is_visible(of_hold_9)
    enter_old_climb(tab, "1 2 9")
    expect notices(tab) == []
    tab.click("Post attempt")
    expect notices(tab) == [of_hold_9]
    tab.click("Dismiss")
    expect notices(tab) == []
  })
}

test "a tester whose screen hasn't heard of a move is told that the attempt doesn't count" {
  play(() => {
    (Event { ann, bo, .. }, id) = open_route()
    tab = bo.open_tab("/routes/{id}/attempt")
    tab.set_network(:offline)
    move_hold(ann, id, 9)
    post_by_form(tab, "1 9 8")
    tab.set_network(:ok)
    expect becomes_true(30s, () => tab.is_visible(doesnt_count("hold 9")))
    expect logged(ann, id) == []
  })
}

test "a tester who has moved on before the reply comes is brought back and told" {
  play(() => {
    (event, id) = after_the_move()
    tab = event.bo.open_tab("/routes/{id}")
    enter_old_climb(tab, "1 9 8")
    tab.set_network(:lost_reply(50))
    tab.click("Post attempt")
    way_out = each("Slab", "Competitions", "Back")
    if way_out == "Back" { tab.back() } else { tab.click(way_out) }
    expect notices(tab) == []
    tab.set_network(:ok)
    expect becomes_true(40s, () => tab.is_visible(of_hold_9))
    wait(1m)
    expect tab.address() == "/routes/{id}"
      and notices(tab) == [of_hold_9]
      and tab.count(css("form")) == 0
    tab.click("Post an attempt")
    expect notices(tab) == [] and tab.value("Holds, in order") == ""
  })
}

test "a tester is told at once, and not over the form, if the route's page is slow to come" {
  play(() => {
    (event, id) = after_the_move()
    tab = event.bo.open_tab("/routes/{id}")
    enter_old_climb(tab, "1 9 8")
    tab.set_network(:lost_request(50), only: "route_page/get")
    tab.click("Post attempt")
    expect not tab.is_visible("Post an attempt")
    expect notices(tab) == [of_hold_9] and tab.count(css("form")) == 0
    if each(true, false) {
      tab.back()
      expect notices(tab) == [] and tab.value("Holds, in order") == ""
    } else {
      expect becomes_true(15s, () => tab.is_visible("Post an attempt"))
        and notices(tab) == [of_hold_9]
    }
  })
}

// ## After a repeat

test "the notice doesn't follow the tester into their next repeat" {
  play(() => {
    (Event { bo, .. }, id) = with_a_changed_method()
    tab = bo.open_tab("/routes/{id}")
    for target in [repeat_button("1 9 8"), before_the_move, "Post attempt"] { tab.click(target) }
    wait(1m)
    expect notices(tab) == [of_hold_9]
    tab.click(repeat_button("1 9 8"))
    expect notices(tab) == [] and is_asking(tab)
    for target in [before_the_move, "Post attempt"] { tab.click(target) }
    expect notices(tab) == [of_hold_9]
    tab.click(repeat_button("1 2"))
    expect notices(tab) == [] and tab.is_visible(already_known)
  })
}

test "of two repeats that are sent together, neither takes away the other's notice" {
  play(() => {
    (Event { ann, bo, .. }, id) = open_route()
    for sequence in ["1 9 8", "1 2 8", "1 3 8"] { _ = climb(bo, id, sequence) }
    tab = bo.open_tab("/routes/{id}")
    tab.set_network(:offline)
    for hold in [9, 2] { move_hold(ann, id, hold) }
    (second, changed) = each(("1 2 8", "holds 2 and 9"), ("1 3 8", "hold 9"))
    for sequence in ["1 9 8", second] { tab.click(repeat_button(sequence)) }
    tab.set_network(:ok)
    wait(1m)
    expect tab.is_visible(doesnt_count(changed)) and notices(tab) == [doesnt_count(changed)]
  })
}

test "a notice that comes late isn't shown over the next repeat's question" {
  play(() => {
    (Event { ann, bo, .. }, id) = with_a_changed_method()
    tab = bo.open_tab("/routes/{id}")
    tab.set_network(:offline)
    move_hold(ann, id, 2)
    for sequence in ["1 2", "1 9 8"] { tab.click(repeat_button(sequence)) }
    tab.set_network(:ok)
    expect becomes_true(30s, () => tab.is_visible(doesnt_count("hold 2"))) and not is_asking(tab)
    for target in ["OK", as_it_is_now, "Post attempt"] { tab.click(target) }
    expect logged(bo, id) == ["1 9 8: Ann, Bo"]
  })
}

test "a tester who set off for the form is told that a repeat doesn't count, and keeps the draft" {
  play(() => {
    (Event { ann, bo, .. }, id) = open_route()
    _ = climb(bo, id, "1 2 3 4 5 6 7 8")
    tab = with_a_draft(bo, id)
    tab.set_network(:offline)
    move_hold(ann, id, 5)
    for target in [repeat_button("1 2 3 4 5 6 7 8"), "Post an attempt"] { tab.click(target) }
    tab.set_network(:ok)
    wait(1m)
    expect tab.address() == "/routes/{id}" and tab.is_visible(doesnt_count("hold 5"))
    expect_the_draft(tab)
  })
}

// ## Wherever the tester goes

type Move =
  | post_old
  | post_good
  | draw
  | linger
  | dismiss
  | open_form
  | go_up
  | go_back
  | other_route

test "the notice shows just from its post until it's dismissed or its page is left" (
  moves: [Move; 10],
) {
  set_time_limit(3m)
  play(() => {
    (event, id) = open_route()
    (address, other) = ("/routes/{id}", set_route(event.ann, event.id, "Roof"))
    move_hold(event.ann, id, 9)
    _ = climb(event.bo, id, "1 2")
    tab = event.bo.open_tab(address)
    var is_due = false
    for move in moves {
      // Each move starts on the route's page, and those that leave it come back.
      match move {
        :post_old => post_old_climb(tab, "1 9 8")
        :post_good => {
          tab.click("Post an attempt")
          post_by_form(tab, "1 2")
          wait(10s)
        }
        :draw => tab.click("Draw 1 2 on the wall")
        :linger => wait(10m)
        :dismiss => if is_due { tab.click("Dismiss") }
        :open_form => tab.click("Post an attempt")
        :go_up => tab.click("Spring Open")
        :go_back => if is_due { tab.back() }
        :other_route => for link in ["Spring Open", "Roof"] { tab.click(link) }
      }

      is_due = move == :post_old or (is_due and move is :draw | :linger)
      expect notices(tab) == if is_due { [of_hold_9] } else { [] }
      if tab.address().starts_with("/routes/{other}") { tab.click("Spring Open") }
      if tab.address().cut('?').0 != address { tab.click("Slab") }
      expect notices(tab) == if is_due { [of_hold_9] } else { [] }
    }
  })
}
