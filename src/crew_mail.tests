import server/scenarios { checkpoint, kill, move_clock, set_peer, start, wait }
import ../share/terms { Place }
import ./district { District, hired, mailed }
import ./main { play }
import ./places

with scenarios

test "a call-off is mailed to just its crew, even through an outage and a restart" {
  play(() => {
    area = District()
    (ann, bo, _) = (hired("ann", area.north), hired("bo", area.river), hired("cy", area.north))
    id = area.post(area.north, "A1")
    ann.sign_up(id, :cutter)
    bo.sign_up(id, :witness)
    hired("di", area.north).sign_up(id, :recorder)
    set_peer("smtp", :down)
    area.call_off(id, :paid)
    wait(5s)
    kill()
    set_peer("smtp", :ok)
    since = checkpoint()
    start([])
    wait(2m)
    for name in ["ann", "bo", "di"] {
      expect mailed(name, since) == [
        "Leave the lock alone on unit A1 at Northgate.",
        "The opening on Tue, Mar 2 at 10:00 AM is called off.",
        "The tenant has paid.",
      ]
    }

    expect mailed("cy", since).is_empty()
  })
}

test "a call-off's mail that's still waiting gives the corrected reason, and is sent once" {
  play(() => {
    area = District()
    (ann, id) = (hired("ann", area.north), area.post(area.north, "A1"))
    ann.sign_up(id, :cutter)
    set_peer("smtp", :down)
    area.call_off(id, :postponed)
    wait(5s)
    area.correct(id, :paid)
    set_peer("smtp", :ok)
    since = checkpoint()
    wait(2m)
    expect since.outgoing_calls("MAIL ann@example.com").size == 1
    expect mailed("ann", since).last() == "The tenant has paid."
  })
}

test "someone who is taken off a crew is told, and someone who leaves isn't" {
  play(() => {
    area = District()
    (ann, bo, id) = (hired("ann", area.north), hired("bo", area.river), area.post(area.north, "A1"))
    ann.sign_up(id, :cutter)
    bo.sign_up(id, :witness)
    since = checkpoint()
    area.manager.send(Server.places.vacate(id, :cutter, ann.id))
    bo.client.send(Server.places.vacate(id, :witness, bo.id))
    wait(30s)
    expect mailed("ann", since)[0] == "You're no longer on the crew for unit A1 at Northgate,"
    expect mailed("bo", since).is_empty()
  })
}

test "a unit or a site can't have a line break, which would spoil a mail's subject" {
  expect opening.Unit.of("A\n1") is none and state.SiteName.of("North\rgate") is none
}

test "a call-off is mailed again if the relay refuses it at first, as for a full mailbox" {
  play(() => {
    area = District()
    (ann, id) = (hired("ann", area.north), area.post(area.north, "A1"))
    ann.sign_up(id, :cutter)
    set_peer("smtp", :status(each(451, 452, 550, 552, 554)))
    area.call_off(id, :paid)
    wait(20s)
    set_peer("smtp", :ok)
    since = checkpoint()
    wait(15m)
    expect mailed("ann", since).first() == "Leave the lock alone on unit A1 at Northgate."
  })
}

test "a mail that keeps being refused is tried until three days after its opening's day" {
  play(() => {
    area = District()
    (ann, id) = (hired("ann", area.north), area.post(area.north, "A1", "2027-03-01"))
    ann.sign_up(id, :cutter)
    set_peer("smtp", :status(550))
    area.call_off(id, :paid)
    wait(20s)
    after_midnight = each(71h, 72h)
    move_clock(15h + after_midnight)
    set_peer("smtp", :ok)
    since = checkpoint()
    wait(15m)
    expect mailed("ann", since).is_empty() == (after_midnight == 72h)
  })
}

test "mail that keeps being refused doesn't hold up a new call-off's" {
  set_time_limit(2m)
  play(() => {
    area = District()
    (ann, bo, id) = (hired("ann", area.north), hired("bo", area.north), area.post(area.north, "A1"))
    bo.sign_up(id, :cutter)
    set_peer("smtp", :status(550))
    for number in 0..12 {
      earlier = area.post(area.north, "B{number}")
      ann.sign_up(earlier, :cutter)
      area.call_off(earlier, :paid)
    }

    wait(30m)
    set_peer("smtp", :ok)
    since = checkpoint()
    area.call_off(id, :paid)
    wait(10s)
    expect mailed("bo", since).first() == "Leave the lock alone on unit A1 at Northgate."
  })
}

test "someone who has signed up again isn't told by a late mail that they're off the crew" {
  play(() => {
    area = District()
    (ann, id) = (hired("ann", area.north), area.post(area.north, "A1"))
    ann.sign_up(id, :cutter)
    set_peer("smtp", :down)
    area.manager.send(Server.places.vacate(id, :cutter, ann.id))
    wait(5s)
    ann.sign_up(id, :recorder)
    set_peer("smtp", :ok)
    since = checkpoint()
    wait(2m)
    expect mailed("ann", since) == []
  })
}

type Step = signs_up(Place) | is_taken_off | gives_up

test "mail that has waited is still true when it's sent" {
  set_time_limit(2m)
  play(() => {
    area = District()
    (ann, id) = (hired("ann", area.river), area.post(area.north, "A1"))
    ann.sign_up(id, :cutter)
    set_peer("smtp", :down, optional: true)  // Some sequences send nothing.
    var held: Place? = :cutter, was_taken_off = false
    for _ in 0..3 {
      step = each(Step.signs_up(:cutter), Step.signs_up(:witness), Step.is_taken_off, Step.gives_up)
      if step is :signs_up(place) {
        ann.sign_up(id, place)
        held = place
      } else if held.take() is some(place) {
        sender = if step is :is_taken_off { area.manager } else { ann.client }
        sender.send(Server.places.vacate(id, place, ann.id))
        if step is :is_taken_off { was_taken_off = true }
      }
    }

    is_paid = each(false, true)
    if is_paid { area.call_off(id, :paid) }
    since = checkpoint()
    set_peer("smtp", :ok)
    wait(5m)

    subjects = since.outgoing_calls("MAIL ann@example.com").map(it => it.header("subject"))
    expect subjects.has("You're off the crew for unit A1 at Northgate")
      == (was_taken_off and held is none)
    expect subjects.has("Leave the lock alone: unit A1 at Northgate")
      == (is_paid and held is not none)
  })
}
