// What a phone with no signal says.
import test_tabs { BrowserTab, css }
import server/scenarios { becomes_true, wait }
import ./district { Morning }
import ./main { play }

with scenarios, test_tabs

const instruction =
  "This page may have missed a call-off. Check with the manager before you cut a lock."

fn dismiss_all(phone: BrowserTab) {
  while phone.is_visible("Dismiss") { phone.click(css("#notices > :first-child button")) }
}

test "a phone with no signal says to check with the manager, whatever is dismissed" {
  set_time_limit(2m)
  play(() => {
    Morning { area, ann, id, .. } = Morning()
    phone = ann.client.open_tab("/")
    phone.resize(390, 700)
    phone.set_network(:offline)
    expect becomes_true(1m, () => phone.is_visible(instruction))
    dismiss_all(phone)
    area.call_off(id, :paid)
    expect phone.is_visible(instruction)

    menu = phone.bounding_box(css("nav"))
    for box in phone.bounding_boxes(css("#notices, [role=alert], [role=status]")) {
      expect box.y + box.height <= menu.y
    }

    wait(65m)
    expect phone.is_visible(instruction)
    phone.hide()
    wait(1m)
    phone.show()
    expect phone.is_visible(instruction)

    phone.set_network(:ok)
    expect becomes_true(1m, () => phone.is_visible("Leave the lock alone: unit A1 at Northgate"))
    expect becomes_true(15s, () => not phone.is_visible(instruction))
  })
}
