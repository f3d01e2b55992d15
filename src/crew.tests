import tasks
import test_tabs { css, open_tab }
import server/scenarios { TestClient, becomes_true }
import ./account { join_by_form, joined }
import ./main { play }
import ./scenes { Event, position_of, spring_open }

with scenarios

test "someone follows the crew's link, asks to join, and is let in" with test_tabs {
  play(() => {
    Event { id, ann, .. } = spring_open()
    head = ann.open_tab("/competitions/{id}/crew")
    expect head.value("The crew's link").ends_with("/join/{id}")
    newcomer = joined("Cy").open_tab("/join/{id}")
    newcomer.click("Ask to join")
    head.visit("/competitions/{id}")
    expect head.is_visible("1 waiting")
    head.click("Crew")
    expect head.texts(css("#waiting small")) == ["Cy@example.com"]
    head.click("Let Cy in as a setter")
    expect head.texts(css("#crew .name")) == ["Ann", "Cy", "Bo"]
    expect becomes_true(15s, () => newcomer.is_visible("You're on the crew, as a setter."))
    newcomer.click("See the routes")
    expect newcomer.texts(css("h1")) == ["Spring Open"]
  })
}

test "a visitor who follows the link creates an account, and is still at the link" with test_tabs {
  play(() => {
    tab = open_tab("/join/{spring_open().id}")
    expect not tab.is_visible("Spring Open")
    join_by_form(tab, "Cy")
    tab.click("Ask to join")
    tab.visit("/")
    expect tab.texts(css(".cards h2, .cards .badge")) == ["Spring Open", "Waiting"]
  })
}

test "a head setter changes a role and removes someone, whose screen then closes" with test_tabs {
  play(() => {
    Event { id, ann, bo } = spring_open()
    (head, tester) = (ann.open_tab("/competitions/{id}/crew"), bo.open_tab("/competitions/{id}"))
    head.click("Role of Bo")
    head.click("Setter")
    expect bo.send(Server.competitions.mine())[0].role == :setter
    head.click("Role of Bo")
    head.click("Remove from the crew")
    refusal = "There's no such competition, or you aren't on its crew."
    expect becomes_true(15s, () => tester.is_visible(refusal))
  })
}

test "a tester sees names but no addresses or requests, and can leave" with test_tabs {
  play(() => {
    Event { id, bo, .. } = spring_open()
    joined("Cy").send(Server.crew.ask_to_join(id))
    tab = bo.open_tab("/competitions/{id}/crew")
    expect tab.texts(css(".name")) == ["Ann", "Bo"]
    expect not tab.received_text().contains("@example.com")
    tab.click("Leave the crew")
    tab.click("Leave")
    expect tab.address() == "/" and bo.send(Server.competitions.mine()).is_empty()
  })
}

test "someone who is waiting sees nothing, and can take their request back" {
  play(() => {
    (event, cy) = (spring_open(), joined("Cy"))
    expect cy.send(Server.crew.list(event.id)) fails e and e.kind is :not_found
    cy.send(Server.crew.ask_to_join(event.id))
    expect cy.send(Server.crew.list(event.id)) fails e and e.message.contains("hasn't let you in")
    cy.send(Server.crew.leave(event.id))
    expect event.ann.send(Server.competitions.overview(event.id)).waiting_count == 0
  })
}

test "asking to join again doesn't cost someone their role" {
  play(() => {
    Event { id, bo, .. } = spring_open()
    bo.send(Server.crew.ask_to_join(id))
    expect bo.send(Server.competitions.mine())[0].role == :tester
  })
}

test "only a head setter changes roles, and never their own" {
  play(() => {
    event = spring_open()
    Event { id, ann, bo } = event
    (cy, bos) = (event.add("Cy", :setter), position_of(ann, id, "Bo"))
    for caller in [bo, cy] {
      expect caller.send(Server.crew.set_role(id, bos, :setter)) fails e and e.kind is :forbidden
      expect caller.send(Server.crew.remove(id, bos)) fails e and e.kind is :forbidden
    }

    own = position_of(ann, id, "Ann")
    expect ann.send(Server.crew.set_role(id, own, :tester)) fails e and e.kind is :forbidden
    expect ann.send(Server.crew.leave(id)) fails e and e.message.contains("can't leave")
    ann.send(Server.crew.set_role(id, bos, :setter))
    expect ann.send(Server.crew.remove(id, bos)) fails e and e.code == "changed_elsewhere"
  })
}

test "of two head setters who remove each other at once, one stays" {
  play(() => {
    event = spring_open()
    heads = [copy event.ann, event.add("Cy", :head_setter)]
    rivals = ["Cy", "Ann"].map(name => position_of(event.ann, event.id, name))
    simulate(only: [], () => {
      replies = tasks.map_index(2, i => heads[i].post_call(Server.crew.remove(event.id, rivals[i])))
      expect replies.count(reply => reply.status() == 200) == 1
      expect event.bo.send(Server.crew.list(event.id)).people.size == 2
    })
  })
}
