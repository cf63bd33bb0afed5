import test_tabs { css }
import server/scenarios { move_clock }
import ./district { District, hired }
import ./main { play }
import ./places

with scenarios

test "an opening's screen says who did what, newest first" with test_tabs {
  play(() => {
    area = District()
    (ann, bo, id) = (hired("ann", area.north), hired("bo", area.river), area.post(area.north, "A1"))
    ann.sign_up(area.post(area.north, "A2"), :recorder)
    ann.sign_up(id, :cutter)
    bo.sign_up(id, :recorder)
    bo.sign_up(id, :witness)
    ann.client.send(Server.places.vacate(id, :cutter, ann.id))
    move_clock(5h)
    expect not ann.client.open_tab("/openings/{id}").is_visible("Take off bo")

    tab = area.manager.open_tab("/")
    tab.click("A1")
    tab.click("Take off bo")
    tab.click("Take them off")
    expect tab.is_visible("Tuesday, March 2, 2027, at 10:00 AM")
    expect tab.texts(css(".history div")) == [
      "District Manager took bo off as witness.",
      "ann gave up being the lock cutter.",
      "bo moved from recorder to witness.",
      "bo signed up as recorder.",
      "ann signed up as lock cutter.",
      "District Manager posted the opening.",
    ]
    expect tab.texts(css(".history small"))[..2] == ["Mar 1, 2:00 PM", "Mar 1, 9:00 AM"]
    tab.visit("/openings/unknown")
    expect tab.is_visible("There's no such opening.")
  })
}
