import tasks
import test_tabs { css }
import server/scenarios { anonymous, becomes_true, kill, start }
import ./district { District, Team, hired, warned_of }
import ./main { play }
import ./places

with scenarios

test "only the manager calls off an opening, and only its crew confirm" {
  play(() => {
    area = District()
    (ann, bo, id) = (hired("ann", area.north), hired("bo", area.north), area.post(area.north, "A1"))
    ann.sign_up(id, :cutter)
    calling_off = Server.call_offs.call_off(id, :paid)
    expect ann.client.send(calling_off) fails e
      and e.message == "Only a manager can call off an opening."
    expect anonymous().send(calling_off) fails e and e.kind is :signed_out
    expect ann.confirm(id) fails e and e.kind is :forbidden
    area.manager.send(calling_off)
    expect bo.confirm(id) fails e and e.kind is :forbidden
    expect warned_of(ann) == ["A1"] and warned_of(bo).is_empty()
  })
}

test "a called-off opening accepts nobody, even after a restart, but its unit can be posted again" {
  play(() => {
    area = District()
    (ann, bo, id) = (hired("ann", area.north), hired("bo", area.river), area.post(area.north, "A1"))
    ann.sign_up(id, :cutter)
    area.call_off(id, :postponed)
    kill()
    start([])
    refusal = "Unit A1 has been called off. Leave the lock alone."
    expect bo.sign_up(id, :witness) fails e and e.message == refusal
    expect ann.sign_up(id, :recorder) fails e and e.message == refusal
    expect ann.client.send(Server.places.vacate(id, :cutter, ann.id)) fails e
      and e.message == refusal
    expect area.crew(id) == ["ann", "", ""]
    expect area.crew(area.post(area.north, "A1", "2027-03-09")) == ["", "", ""]
  })
}

test "someone who signs up just as it's called off is either refused or warned" {
  set_time_limit(5m)
  play(() => {
    area = District()
    (ann, id) = (hired("ann", area.north), area.post(area.north, "A1"))
    senders = [copy ann.client, copy area.manager]
    sent = [Server.places.sign_up(id, :cutter), Server.call_offs.call_off(id, :paid)]
    simulate(only: [], () => {
      replies = tasks.map_index(2, i => senders[i].post_call(sent[i]))
      expect replies[1].status() == 200
      expect (replies[0].status() == 200) == (warned_of(ann) == ["A1"])
    })
  })
}

test "the tenant pays that morning, the crew are told, and the manager sees who has confirmed"
    with test_tabs {
  set_time_limit(2m)
  play(() => {
    Team { area, ann, bo, cy } = Team()
    id = area.post(area.north, "A1", "2027-03-01")
    ann.sign_up(id, :cutter)
    bo.sign_up(id, :recorder)
    (office, yard) = (area.manager.open_tab("/"), ann.client.open_tab("/sites"))
    office.click("Call off A1 at Northgate")
    cy.sign_up(id, :witness)
    office.click("Call it off")
    expect office.texts(css(".standing, .trip-size")) == ["0 openings", "Leave the lock alone"]

    instruction: List<Text> = [
      "Leave the lock alone: unit A1 at Northgate",
      "The opening on Mon, Mar 1 at 10:00 AM is called off. The tenant has paid.",
    ]
    sign = css(".stop-sign h2, .stop-sign p")
    expect becomes_true(15s, () => yard.texts(sign) == instruction)
    expect yard.title() == "Leave the lock alone"
    expect office.has_text(css(".to-phone"), "no word yet from ann, bo, and cy.")

    yard.click("I won't open A1 at Northgate")
    expect becomes_true(15s, () => office.has_text(css(".to-phone"), "no word yet from bo and cy."))
    for tab in [yard, office] {
      tab.visit("/openings/{id}")
      expect tab.texts(sign) == instruction
    }

    expect yard.count(css("main button")) == 0
    expect office.texts(css("main button")) == ["Correct the reason"]
  })
}

test "a call-off isn't dropped when the last place is taken while the manager is being asked"
    with test_tabs {
  play(() => {
    Team { area, ann, bo, cy } = Team()
    id = area.post(area.north, "A1")
    ann.sign_up(id, :cutter)
    bo.sign_up(id, :recorder)
    office = area.manager.open_tab("/")
    office.click("Need people 1")
    office.click("Call off A1 at Northgate")
    cy.sign_up(id, :witness)
    expect becomes_true(15s, () => office.is_visible("No openings fit that filter."))
    office.click("Call it off")
    expect area.entry(id).status is :called_off and not office.is_visible("Call it off")
  })
}
