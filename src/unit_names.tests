// How a unit's name is shown.
import calls { CallError, Edit }
import test_tabs { BrowserTab, css }
import server/scenarios { checkpoint, move_clock, wait }
import ./call_offs
import ./district { District, Morning, Team, hired, mailed, rezone_north, signs }
import ./follow_ups
import ./main { play }
import ./opening { Unit }
import ./places

with scenarios, test_tabs

// Each match is inside the window, and no box around it has had to cut it off.
fn expect_whole(tab: BrowserTab, selector: Str, width: Int) {
  for box in tab.bounding_boxes(css(selector)) {
    expect 0.0 <= box.x and box.x + box.width <= F64(width)
  }

  expect not tab.overflows_horizontally(css("html, body :has({selector})"))
}

test "a long unit shows whole in each table, beside its status and Call off" {
  set_time_limit(2m)
  play(() => {
    area = District()
    units: List<Unit> = ["WAREHOUSE12", "WAREHOUSE13", "WWWWWWWWWWWW"]
    for unit in units { _ = area.post(area.north, unit, "2027-03-01") }
    (office, widths) = (area.manager.open_tab("/"), [320, 390, 800, 820, 1024, 1280])
    for width in widths {
      office.resize(width, 800)
      expect office.count(css(".unit")) == 3 and office.count(css(".status-cell button")) == 3
      expect_whole(office, ".unit, .standing, .status-cell button", width)
    }

    move_clock(24h)
    for path in ["/past", "/follow-up"] {
      office.visit(path)
      for width in widths {
        office.resize(width, 800)
        expect office.count(css(".unit")) == 3
        expect_whole(office, ".unit", width)
      }
    }
  })
}

// The layout changes after 768 and at 1,024.
fn expect_whole_at_every_width(tab: BrowserTab, selector: Str) {
  var widths: List<Int> = [768, 769, 1023, 1024, 1920]
  for width in 320..1400 by 45 { widths.push(width) }
  for width in widths {
    tab.resize(width, 800)
    expect_whole(tab, selector, width)
    expect not tab.overflows_horizontally(css(selector))
  }
}

test "the widest units show whole wherever they're named, with any status and at any width" {
  set_time_limit(5m)
  play(() => {
    scene = Morning()
    Morning { area, ann, bo, .. } = scene

    letter = each("W", "\u{1c4}", "\u{9fa0}")
    ids = ["B", "C", "D", "E"].map(first => {
      unit = Unit.of(first + letter.repeat(11)) else panic("that's 12 characters")
      scene.crewed(unit, "2027-03-01", "10:00")
    })

    // The first stays ready, with its recorder's button beside it.
    ann.client.send(Server.places.vacate(ids[1], :cutter, ann.id))
    area.call_off(ids[2], :postponed)
    move_clock(1h)
    bo.open(ids[3])

    named = "main :is(h1, h2, p, .unit, .standing, .status-cell button), dialog :is(h2, p)"
    office = area.manager.open_tab("/")
    for tab in [bo.client.open_tab("/"), office] { expect_whole_at_every_width(tab, named) }
    office.click("Call off B{letter.repeat(11)} at Northgate")
    expect_whole_at_every_width(office, named)
    office.click("Keep it on")

    move_clock(24h)
    paths: List<Text> = ["/past", "/follow-up", "/openings/{ids[2]}"]
    for path in paths {
      office.visit(path)
      expect_whole_at_every_width(office, named)
    }
  })
}

test "a unit that's typed with the word Unit doesn't get it twice" {
  set_time_limit(2m)
  play(() => {
    area = District()
    (ann, since) = (hired("ann", area.north), checkpoint())
    (id, other_id) = (area.post(area.north, "Unit b-02"), area.post(area.north, "A1", at: "11:00"))
    for each_id in [id, other_id] { ann.sign_up(each_id, :cutter) }
    area.call_off(id, :paid)
    wait(30s)
    expect mailed("ann", since)[0] == "Leave the lock alone on Unit b-02 at Northgate."
    office = area.manager.open_tab("/")
    expect office.texts(css(".to-phone"))
      == ["Unit b-02 at Northgate is called off, but there's no word yet from ann."]
    office.click("Unit b-02")
    expect office.texts(css("h1")) == ["Unit b-02 at Northgate"]

    area.call_off(other_id, :paid)
    expect ann.client.open_tab("/").texts(css(".stop-sign h2")) == [
      "Leave the lock alone: Unit b-02 at Northgate",
      "Leave the lock alone: unit A1 at Northgate",
    ]
  })
}

fn refusal(attempt: fn() fails CallError) -> Text {
  attempt() catch e { return e.message }
  panic("it wasn't refused")
}

// What the page shows after a press, which is then taken back.
fn asked(tab: BrowserTab, button: Str) -> Text {
  tab.click(button)
  shown = tab.screen()
  tab.press("escape")
  shown
}

// Every screen, question, refusal and mail that names a unit, over the life of `unit`, which ends
// in 1-12.
fn all_said_of(unit: Unit) -> List<Text> {
  team = Team()
  Team { area, ann, bo, cy } = team
  (since, id) = (checkpoint(), team.crewed(unit, "2027-03-01", "10:00"))
  (office, yard) = (area.manager.open_tab("/"), bo.client.open_tab("/"))
  var said: List<Text> = [
    refusal(() => _ = area.post(area.north, unit)),
    refusal(() => bo.open(id)),
    refusal(() => ann.open(id)),
    refusal(() => signs(cy, id)),
    refusal(() => bo.sign_up(id, :cutter)),
    refusal(() => bo.client.send(Server.places.witness_all([id]))),
    refusal(() => area.manager.send(Server.follow_ups.dismiss(id, "Paid"))),
    refusal(
      () => _ = area.manager.send(Server.call_offs.correct_reason(id, Edit.of(:paid, :paid)))
    ),
    asked(office, "Call off {unit.trim()} at Northgate"),
  ]

  area.manager.send(Server.places.vacate(id, :cutter, ann.id))
  said.push(refusal(() => bo.open(id)))
  area.call_off(id, :postponed)
  said.push(refusal(() => ann.sign_up(id, :cutter)))
  office.visit("/follow-up")
  said.push(asked(office, "Dismiss {unit.trim()} at Northgate"))

  // It's posted again, first in a spelling that only may be it.
  joined = Unit.of(unit.replace("1-12", "112")) else panic("that's shorter")
  for (again, at) in [(joined, "12:00"), (unit, "15:00")] {
    later = team.crewed(again, "2027-03-01", at)
    said.push(refusal(() => area.call_off(id, :paid)))
    office.visit("/openings/{id}")
    said.extend([office.title(), asked(office, "Correct the reason")])
    move_clock(3h)
    if again == unit {
      said.push(refusal(() => area.correct(id, :paid)))
      said.push(refusal(() => rezone_north(area, "Asia/Tokyo")))
    }

    yard.reload()
    said.push(asked(yard, css(".time-and-unit button")))
    bo.open(later)
    for ended in [id, later] { said.push(refusal(() => area.call_off(ended, :paid))) }
  }

  for tab in [office, yard] {
    tab.visit("/")
    said.push(tab.screen())
  }

  for mail in since.outgoing_calls("MAIL") { said.extend([mail.header("subject"), mail.body]) }

  said
}

test "whatever is said of a unit has the word before its number just once" {
  set_time_limit(5m)
  play(() => {
    unit = each(Unit("1-12"), "Unit 1-12", "uNiT1-12", " UNIT: 1-12")
    for words in all_said_of(unit) {
      letters = words.lower_ascii().bytes.filter(it => it is 'a'..='z' | '0'..='9')
      expect letters.contains("unit112") and not letters.contains("unitunit")
    }
  })
}
