// How a unit's name is shown.
import test_tabs { BrowserTab, css }
import server/scenarios { move_clock }
import ./district { District }
import ./main { play }
import ./opening { Unit }

with scenarios, test_tabs

// Each match is inside the window, and no box around it has had to cut it off.
fn expect_whole(tab: BrowserTab, selector: Str, width: Int) {
  for box in tab.bounding_boxes(css(selector)) {
    expect 0.0 <= box.x and box.x + box.width <= F64(width)
  }

  expect not tab.overflows_horizontally(css("html, body :has({selector})"))
}

test "a long unit shows whole in each table, beside its status and Call off" {
  set_time_limit(2m)
  play(() => {
    area = District()
    units: List<Unit> = ["WAREHOUSE12", "WAREHOUSE13", "WWWWWWWWWWWW"]
    for unit in units { _ = area.post(area.north, unit, "2027-03-01") }
    (office, widths) = (area.manager.open_tab("/"), [320, 390, 800, 820, 1024, 1280])
    for width in widths {
      office.resize(width, 800)
      expect office.count(css(".unit")) == 3 and office.count(css(".status-cell button")) == 3
      expect_whole(office, ".unit, .standing, .status-cell button", width)
    }

    move_clock(24h)
    for path in ["/past", "/follow-up"] {
      office.visit(path)
      for width in widths {
        office.resize(width, 800)
        expect office.count(css(".unit")) == 3
        expect_whole(office, ".unit", width)
      }
    }
  })
}
