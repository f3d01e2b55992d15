// The notice that an attempt doesn't count, and how long it stays.
import test_tabs { BrowserTab, css }
import server/scenarios { becomes_true, wait }
import ./main { play }
import ./scenes { before_the_move, climb, move_hold, open_route, post_by_form, set_route }

with scenarios, test_tabs

const notice =
  "Your attempt is in the log, but doesn't count, because hold 9 changed after you climbed."

// Hold 9 has moved, and Bo is on the route's page. Returns his tab and its address.
fn after_the_move() -> (BrowserTab, Text) {
  (event, id) = open_route()
  move_hold(event.ann, id, 9)
  (event.bo.open_tab("/routes/{id}"), "/routes/{id}")
}

fn enter_old_climb(tab: BrowserTab, sequence: Str) {
  tab.click("Post an attempt")
  tab.type("Holds, in order", sequence)
  tab.click(before_the_move)
}

fn post_old_climb(tab: BrowserTab, sequence: Str) {
  enter_old_climb(tab, sequence)
  tab.click("Post attempt")
}

fn notices(tab: BrowserTab) -> Int { tab.screen().split_text(notice).list().size - 1 }

test "the notice stays on the route's page, and doesn't follow the tester to the next form" {
  play(() => {
    (tab, address) = after_the_move()
    post_old_climb(tab, "1 9 8")
    wait(each(1m, 10m))
    expect tab.address() == address and tab.is_visible(notice)
    enter_old_climb(tab, "1 2 9")
    expect notices(tab) == 0
    tab.click("Post attempt")
    expect notices(tab) == 1
    tab.click("Dismiss")
    expect notices(tab) == 0
  })
}

test "a tester who has moved on before the reply comes is brought back and told" {
  play(() => {
    (tab, address) = after_the_move()
    enter_old_climb(tab, "1 9 8")
    tab.set_network(:lost_reply(50))
    tab.click("Post attempt")
    way_out = each("Slab", "Competitions", "Back")
    if way_out == "Back" { tab.back() } else { tab.click(way_out) }
    expect notices(tab) == 0
    tab.set_network(:ok)
    expect becomes_true(40s, () => tab.is_visible(notice))
    wait(1m)
    expect tab.address() == address and notices(tab) == 1 and tab.count(css("form")) == 0
    tab.click("Post an attempt")
    expect notices(tab) == 0 and tab.value("Holds, in order") == ""
  })
}

test "a tester is told at once, and not over the form, if the route's page is slow to come" {
  play(() => {
    (tab, _) = after_the_move()
    enter_old_climb(tab, "1 9 8")
    tab.set_network(:lost_request(50), only: "route_page/get")
    tab.click("Post attempt")
    expect not tab.is_visible("Post an attempt")
    expect notices(tab) == 1 and tab.count(css("form")) == 0
    if each(true, false) {
      tab.back()
      expect notices(tab) == 0 and tab.value("Holds, in order") == ""
    } else {
      expect becomes_true(15s, () => tab.is_visible("Post an attempt")) and notices(tab) == 1
    }
  })
}

// ## Wherever the tester goes

type Move =
  | post_old
  | post_good
  | draw
  | linger
  | dismiss
  | open_form
  | go_up
  | go_back
  | other_route

test "the notice shows just from its post until it's dismissed or its page is left" (
  moves: [Move; 10],
) {
  set_time_limit(3m)
  play(() => {
    (event, id) = open_route()
    (address, other) = ("/routes/{id}", set_route(event.ann, event.id, "Roof"))
    move_hold(event.ann, id, 9)
    _ = climb(event.bo, id, "1 2")
    tab = event.bo.open_tab(address)
    var is_due = false
    for move in moves {
      // Each move starts on the route's page, and those that leave it come back.
      match move {
        :post_old => post_old_climb(tab, "1 9 8")
        :post_good => {
          tab.click("Post an attempt")
          post_by_form(tab, "1 2")
          wait(10s)
        }
        :draw => tab.click("Draw 1 2 on the wall")
        :linger => wait(10m)
        :dismiss => if is_due { tab.click("Dismiss") }
        :open_form => tab.click("Post an attempt")
        :go_up => tab.click("Spring Open")
        :go_back => if is_due { tab.back() }
        :other_route => for link in ["Spring Open", "Roof"] { tab.click(link) }
      }

      is_due = move == :post_old or (is_due and move is :draw | :linger)
      expect notices(tab) == if is_due { 1 } else { 0 }
      if tab.address().starts_with("/routes/{other}") { tab.click("Spring Open") }
      if tab.address().cut('?').0 != address { tab.click("Slab") }
      expect notices(tab) == if is_due { 1 } else { 0 }
    }
  })
}
