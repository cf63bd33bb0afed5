import tasks
import test_tabs { BrowserTab, css }
import server/scenarios { becomes_true, kill, move_clock, start }
import ./district { Morning, read_by, reminded_of, signs, sole_winner, writes }
import ./history
import ./main { play }
import ./samples { fourteen, twelve }

with scenarios

test "a seal has 1 to 20 characters and the contents 1 to 2,000, and neither is just spaces" {
  expect unit_record.Seal.of("é".repeat(20)) is not none
    and unit_record.Seal.of("7".repeat(21)) is none
  expect unit_record.Contents.of("é\n".repeat(1000)) is not none
    and unit_record.Contents.of("x".repeat(2001)) is none
  expect unit_record.Seal.of("7") is not none and unit_record.Contents.of("x") is not none
  for blank in ["", "   ", " \n\t\u{a0}"] {
    expect unit_record.Seal.of(blank) is none and unit_record.Contents.of(blank) is none
  }
}

test "there's no record before the unit is opened, and nothing to sign until it's written" {
  play(() => {
    Morning { bo, cy, id, .. } = Morning()
    move_clock(1h)
    expect bo.client.send(Server.records.save(id, Edit.of(none, some(twelve)))) fails e
      and e.message == "Unit A1 hasn't been opened, so it can't have a record."
    bo.open(id)
    expect signs(cy, id) fails e and e.message == "There's no record to sign yet."
  })
}

test "only the recorder writes a record, only the witness signs it, and all staff read it" {
  play(() => {
    Morning { area, ann, bo, cy, id } = Morning.opened()
    writes(bo, id)
    for other in [copy ann.client, copy cy.client, copy area.manager] {
      expect read_by(other, id).inventory == twelve and not read_by(other, id).may_write
      expect other.send(Server.records.save(id, Edit.of(some(twelve), some(fourteen)))) fails e
        and e.message == "Only the recorder for unit A1 can write its record."
    }

    for other in [ann.client, bo.client, area.manager] {
      expect not read_by(other, id).may_sign
      expect other.send(Server.records.sign(id, Seen.of(twelve))) fails e
        and e.message == "Only the witness for unit A1 can sign its record."
    }
  })
}

test "the witness signs just what they read, even days later, and then it never changes" {
  play(() => {
    Morning { bo, cy, id, .. } = Morning.opened()
    move_clock(24h)
    writes(bo, id, twelve)
    writes(bo, id, fourteen)
    move_clock(24h)
    for misread in [twelve, Inventory { ..fourteen, seal: "4417" }] {
      expect signs(cy, id, misread) fails e
        and e.message == "The record has changed since you read it. Read it again before you sign."
    }

    signs(cy, id, fourteen)
    kill()
    start([])
    move_clock(1h)
    expect writes(bo, id, twelve) fails e
      and e.message == "The witness has signed this record, so it can't be changed."
    expect signs(cy, id, fourteen) fails e and e.message == "You've already signed this record."
    for worker in [bo, cy] {
      expect read_by(worker.client, id) == Paperwork {
        inventory: fourteen,
        signed_on: "Mar 3, 2027 at 10:00 AM",
        may_write: false,
        may_sign: false,
      }
    }

    expect bo.client.send(Server.history.of_opening(id)).lines[..4].map(line => copy line.text) == [
      "cy signed the record.",
      "bo saved the record.",
      "bo saved the record.",
      "bo opened the unit.",
    ]
  })
}

test "a save from a screen that's behind doesn't undo a correction, and none empties a record" {
  play(() => {
    Morning { bo, id, .. } = Morning.opened()
    writes(bo, id, fourteen)
    for change in [Edit.of(none, some(twelve)), Edit.of(some(fourteen), none)] {
      expect bo.client.send(Server.records.save(id, change)) fails e and e.kind is :invalid
    }

    expect read_by(bo.client, id).inventory == fourteen
  })
}

test "of a correction and a signing at the same time, just one happens" {
  set_time_limit(5m)
  play(() => {
    Morning { bo, cy, id, .. } = Morning.opened()
    writes(bo, id, twelve)
    replies = simulate(only: [], () => tasks.map_index(2, i => {
      if i == 0 {
        return cy.client.post_call(Server.records.sign(id, Seen.of(twelve)))
      }

      bo.client.post_call(Server.records.save(id, Edit.of(some(twelve), some(fourteen))))
    }))

    (is_signed, final) = (sole_winner(replies) == 0, read_by(cy.client, id))
    expect (final.signed_on is not none) == is_signed
    expect final.inventory == if is_signed { twelve } else { fourteen }
  })
}

test "whoever is next is reminded, earliest opening first, until the record is signed" {
  play(() => {
    scene = Morning()
    Morning { ann, bo, cy, id, .. } = scene
    (crew, earlier) = ([ann, bo, cy], scene.crewed("B2", "2027-03-01", "09:30"))
    move_clock(1h)
    expect crew.map(it => reminded_of(it)) == ["", "", ""]
    bo.open(id)
    bo.open(earlier)
    move_clock(each(0h, 240h))
    expect crew.map(it => reminded_of(it)) == ["", "B2 A1", ""]
    writes(bo, id)
    expect crew.map(it => reminded_of(it)) == ["", "B2", "A1"]
    signs(cy, id)
    expect crew.map(it => reminded_of(it)) == ["", "B2", ""]
  })
}

// ## Through the page

fn save_by_form(tab: BrowserTab, seal: Str, contents: Str) {
  tab.type("New seal's number", seal)
  tab.type("What's in the unit", contents)
  tab.click("Save the record")
}

test "on a later day, an empty roster still leads each of them to the record" with test_tabs {
  set_time_limit(2m)
  play(() => {
    Morning { bo, cy, .. } = Morning.opened()
    move_clock(24h)
    phone = bo.client.open_tab("/")
    expect phone.is_visible("No openings are coming up.")
    phone.click("Write the record for unit A1 at Northgate, opened on Mon, Mar 1.")
    save_by_form(phone, "004417", "Sofa")
    other_phone = cy.client.open_tab("/")
    other_phone.click("Read and sign the record for unit A1 at Northgate, opened on Mon, Mar 1.")
    other_phone.click("Sign the record")
    for tab in [phone, other_phone] {
      tab.click("Roster")
      expect tab.count(css(".reminder")) == 0
    }
  })
}

test "a record that's refused says why and keeps what was typed, even through a reload"
    with test_tabs {
  set_time_limit(2m)
  play(() => {
    Morning { bo, id, .. } = Morning.opened()
    phone = bo.client.open_tab("/openings/{id}")
    refused: List<(Text, Text, Text)> = [
      ("7".repeat(21), "Sofa", "Enter a seal number of up to 20 characters."),
      ("  ", "Sofa", "Enter a seal number of up to 20 characters."),
      ("004417", "x".repeat(2001), "Enter the contents, in up to 2,000 characters."),
      ("004417", "   ", "Enter the contents, in up to 2,000 characters."),
    ]
    for (seal, contents, why) in refused {
      save_by_form(phone, seal, contents)
      expect phone.texts(css(".field-error")) == [why]
      expect phone.value("New seal's number") == seal
        and phone.value("What's in the unit") == contents
    }

    expect read_by(bo.client, id).inventory is none
    longest = "x\n".repeat(1000)
    phone.type("What's in the unit", longest)
    phone.reload()
    phone.click("Save the record")
    expect read_by(bo.client, id).inventory?.contents == longest
  })
}

test "a witness whose screen is corrected as they read has to read it again" with test_tabs {
  set_time_limit(2m)
  play(() => {
    Morning { ann, bo, cy, id, .. } = Morning.opened()
    [cutter, recorder, witness] =
      [ann, bo, cy].map(it => it.client.open_tab("/openings/{id}")) else panic("there are three")
    (shown, controls) = (css("dd, .progress"), css("main :is(button, input, textarea)"))
    expect witness.texts(shown) == ["Waiting for bo to write it."] and witness.count(controls) == 0
    save_by_form(recorder, "004417", "Sofa\n12 boxes")
    expect becomes_true(15s, () => witness.screen().contains("12 boxes"))

    recorder.click("Correct the record")
    expect recorder.value("What's in the unit") == "Sofa\n12 boxes"
    save_by_form(recorder, "004417", "Sofa\n14 boxes")
    expect becomes_true(15s, () => witness.screen().contains("14 boxes"))
    witness.click("Sign the record")
    expect witness.texts(css(".form-error")) == [
      "That wasn't saved, because this has changed since you opened it. Please check it and try again.",
    ]
    expect witness.texts(shown) == ["004417", "Sofa 14 boxes", "Waiting for cy to sign it."]
    expect cutter.count(controls) == 0

    witness.click("Sign the record")
    signature = "Signed by cy, the witness, on Mar 1, 2027 at 10:00 AM."
    for tab in [cutter, recorder, witness] {
      expect becomes_true(15s, () => tab.texts(shown) == ["004417", "Sofa 14 boxes", signature])
      expect tab.count(controls) == 0
    }
  })
}

test "a record that's saved again unchanged doesn't stop its signing" with test_tabs {
  set_time_limit(2m)
  play(() => {
    Morning { bo, cy, id, .. } = Morning.opened()
    recorder = bo.client.open_tab("/openings/{id}")
    save_by_form(recorder, "004417", "Sofa")
    (witness, lines) = (cy.client.open_tab("/openings/{id}"), css(".history div"))
    recorder.click("Correct the record")
    recorder.click("Save the record")
    expect becomes_true(15s, () => witness.texts(lines)[1] == "bo saved the record.")
    witness.click("Sign the record")
    expect witness.texts(lines)[..4] == [
      "cy signed the record.",
      "bo saved the record.",
      "bo saved the record.",
      "bo opened the unit.",
    ]
  })
}

test "a correction that's overtaken by the signing is refused, and stays in its form"
    with test_tabs {
  set_time_limit(2m)
  play(() => {
    Morning { bo, cy, id, .. } = Morning.opened()
    writes(bo, id)
    phone = bo.client.open_tab("/openings/{id}")
    phone.click("Correct the record")
    phone.type("What's in the unit", "Sofa\n14 boxes")
    signs(cy, id)
    expect becomes_true(15s, () => phone.has_text(css(".progress"), "Signed by cy"))
    phone.click("Save the record")
    expect phone.is_visible("The witness has signed this record, so it can't be changed.")
    expect phone.value("What's in the unit") == "Sofa\n14 boxes"
  })
}

test "a record prints with its line breaks, and without menus, buttons or another unit's warning"
    with test_tabs {
  set_time_limit(2m)
  play(() => {
    scene = Morning.opened()
    writes(scene.bo, scene.id)
    scene.area.call_off(scene.crewed("B2", "2027-03-01", "14:00"), :paid)
    tab = scene.cy.client.open_tab("/openings/{scene.id}")
    chrome = [css("nav"), "Sign out", "Your account", "Sign the record", css(".stop-sign")]
    expect chrome.all(target => tab.is_visible(target))
    tab.set_printing(true)
    expect not chrome.any(target => tab.is_visible(target))
    expect tab.texts(css("h1, dd, .slot")) == [
      "Unit A1 at Northgate",
      "004417",
      "Sofa 12 boxes",
      "ann Northgate",
      "bo Northgate",
      "cy Riverside",
    ]
    boxes = tab.bounding_boxes(css("dd"))
    expect (boxes[1].height / boxes[0].height).round() == 2.0
  })
}
