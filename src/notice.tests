// The notice that an attempt doesn't count, and how long it stays.
import test_tabs { BrowserTab, css }
import server/scenarios { becomes_true, wait }
import ./attempts { open_route }
import ./holds { before_the_move, move_hold }
import ./main { play }

with scenarios, test_tabs

const notice =
  "Your attempt is in the log, but doesn't count, because hold 9 changed after you climbed."

// Hold 9 has moved, and Bo is on the route's page. Returns his tab and its address.
fn after_the_move() -> (BrowserTab, Text) {
  (event, id) = open_route()
  move_hold(event.ann, id, 9)
  (event.bo.open_tab("/routes/{id}"), "/routes/{id}")
}

fn enter_old_climb(tab: BrowserTab, sequence: Str) {
  tab.click("Post an attempt")
  tab.type("Holds, in order", sequence)
  tab.click(before_the_move)
}

fn post_old_climb(tab: BrowserTab, sequence: Str) {
  enter_old_climb(tab, sequence)
  tab.click("Post attempt")
}

fn notices(tab: BrowserTab) -> Int { tab.screen().split_text(notice).list().size - 1 }

test "the notice stays on the route's page, and doesn't follow the tester to the next form" {
  play(() => {
    (tab, route_page) = after_the_move()
    post_old_climb(tab, "1 9 8")
    wait(each(1m, 10m))
    expect tab.address() == route_page and tab.is_visible(notice)
    enter_old_climb(tab, "1 2 9")
    expect notices(tab) == 0
    tab.click("Post attempt")
    expect notices(tab) == 1
    tab.click("Dismiss")
    expect notices(tab) == 0
  })
}
