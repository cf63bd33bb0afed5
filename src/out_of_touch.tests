// What a phone with no signal says.
import test_tabs { BrowserTab, css }
import server/scenarios { becomes_true, wait }
import ./district { District, Morning, hired }
import ./main { play }

with scenarios, test_tabs

const instruction =
  "This page may have missed a call-off. Check with the manager before you cut a lock."

fn dismiss_all(phone: BrowserTab) {
  while phone.is_visible("Dismiss") { phone.click(css("#notices > :first-child button")) }
}

test "a phone with no signal says not to trust it, and then catches up" {
  set_time_limit(2m)
  play(() => {
    area = District()
    (ann, id) = (hired("ann", area.north), area.post(area.north, "A1"))
    ann.sign_up(id, :cutter)
    phone = ann.client.open_tab("/")
    phone.set_network(:offline)
    area.call_off(id, :paid)
    expect becomes_true(1m, () => phone.is_visible(css(".out-of-touch")))
    phone.set_network(:ok)
    expect becomes_true(
      1m,
      () => phone.is_visible(css(".stop-sign")) and not phone.is_visible(css(".out-of-touch")),
    )
  })
}

test "a phone with no signal says to check with the manager, whatever is dismissed" {
  set_time_limit(2m)
  play(() => {
    Morning { area, ann, id, .. } = Morning()
    phone = ann.client.open_tab("/")
    phone.resize(390, 700)
    phone.set_network(:offline)
    expect becomes_true(1m, () => phone.is_visible(instruction))
    dismiss_all(phone)
    area.call_off(id, :paid)
    expect phone.is_visible(instruction)

    menu = phone.bounding_box(css("nav"))
    for box in phone.bounding_boxes(css("#notices, [role=alert], [role=status]")) {
      expect box.y + box.height <= menu.y
    }

    wait(65m)
    expect phone.is_visible(instruction)
    phone.hide()
    wait(1m)
    phone.show()
    expect phone.is_visible(instruction)

    phone.set_network(:ok)
    expect becomes_true(1m, () => phone.is_visible("Leave the lock alone: unit A1 at Northgate"))
    expect becomes_true(15s, () => not phone.is_visible(instruction))
  })
}

table Screen | label: Str {
  roster     | "Roster"
  past       | "Past"
  sites      | "Sites"
  account    | "Your account"
}

type Step = dismiss | escape | go(Screen) | back | ask | try_to_save | hide_a_while | idle
type Steps = List<Step> where it.size <= 8

const giving_up = "Give up lock cutter for A1 at Northgate"

fn take_step(phone: BrowserTab, step: Step) {
  is_asking = phone.is_visible("Give it up")
  match step {
    :dismiss => dismiss_all(phone)
    :escape => phone.press("escape")
    :go(screen) => if not is_asking { phone.press_in(screen.label, "enter") }
    :back => if phone.address() != "/past" { phone.back() }
    :ask | :try_to_save => {
      if not is_asking and phone.is_visible(giving_up) { phone.press_in(giving_up, "enter") }
      if step is :try_to_save and phone.is_visible("Give it up") { phone.click("Give it up") }
    }
    :hide_a_while => {
      phone.hide()
      wait(10s)
      phone.show()
    }
    :idle => wait(40s)
  }

  wait(5s)
}

fn expect_warned_throughout(steps: Steps) {
  play(() => {
    phone = Morning().ann.client.open_tab("/past")
    phone.click("Roster")
    phone.set_network(:offline)
    expect becomes_true(1m, () => phone.is_visible(instruction))
    for step in steps {
      take_step(phone, step)
      expect phone.is_visible(instruction)
    }

    phone.set_network(:ok)
    expect becomes_true(1m, () => not phone.is_visible(instruction))
  })
}

test "whatever is done with no signal, the instruction stays until it's back" (steps: Steps) {
  set_time_limit(5m)
  expect_warned_throughout(steps)
}

test "it stays under a dialog, after a save that fails, and on a screen that can't load" {
  set_time_limit(2m)
  expect_warned_throughout([
    :ask, :dismiss, :try_to_save, :idle, :dismiss, :go(:sites), :dismiss, :back,
  ])
}

test "it stays in view down a long roster, and doesn't cover a call-off" {
  set_time_limit(2m)
  play(() => {
    Morning { area, ann, id, .. } = Morning()
    for door in 1..=8 { _ = area.post(area.north, "B{door}") }
    area.call_off(id, :paid)
    phone = ann.client.open_tab("/")
    phone.resize(each(320, 390, 820), 600)
    phone.set_network(:offline)
    expect becomes_true(1m, () => phone.is_visible(instruction))
    phone.scroll_by(css("main"), 0.0, 900.0)
    (bar, box) =
      (phone.bounding_box(css(".shell > header")), phone.bounding_box(css(".out-of-touch")))
    expect 0.0 <= box.y and bar.y + bar.height <= box.y
    expect box.y + box.height <= phone.bounding_box(css(".stop-sign")).y
  })
}
