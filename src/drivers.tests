import calls { Edit }
import tasks
import test_tabs { BrowserTab, css }
import server/scenarios { wait }
import ./account { UserName }
import ./anns_club { one_crew }
import ./main { play }
import ./scenes {
  add_boat, afloat, as_candidate, as_listed, boat, crew, crewed_boat, empty_seat, id_of, invited,
  rename, sample_club, signed_in, take_seat, vacancy,
}
import ./state { Driving }

with scenarios, test_tabs

test "a member who asks is approved, and can then take the wheel" {
  play(() => {
    (organizer, (ann, _), (bo, _)) = (sample_club(), invited("ann"), invited("bo"))
    for member in [copy ann, copy bo] { member.send(Server.drivers.ask()) }
    office = organizer.open_tab("/people")
    office.click("Approve ann")
    office.click("Decline bo")
    expect not office.is_visible("Asking to drive")
    expect office.is_checked("ann may drive") and not office.is_checked("bo may drive")
    expect vacancy(bo, "Satsuma", :driver).seat_action is :ask_to_drive

    ann.open_tab("/").click("Take this seat, as Satsuma's driver")
    wait(5s)
    expect office.has_text(css("tr", showing: "ann@example.com"), "Satsuma's driver")
  })
}

test "the organizer is asked before she empties a driver's seat" {
  play(() => {
    organizer = sample_club()
    office = organizer.open_tab("/people")
    office.click("Priya Nair may drive")
    expect office.has_text(css("dialog"), "They're Tangerine's driver.")
    office.click("Cancel")
    expect office.is_checked("Priya Nair may drive") and afloat(organizer).size == 12
    office.click("Priya Nair may drive")
    office.click("Take away approval")
    expect not office.is_checked("Priya Nair may drive") and afloat(organizer).size == 6
  })
}

// ## A driver's name

const rename_warning = "A new name turns your approval to drive into a request."

fn rename_by_form(tab: BrowserTab, name: Str) {
  tab.type("Your name on the roster", name)
  tab.click("Change name")
}

test "a driver's new name waits until they've left the wheel, and has to be approved" {
  play(() => {
    ((cy, di), organizer) = (crewed_boat("Tern", "Cy", "Di"), signed_in("organizer"))
    (tern, tab) = (copy boat(cy, "Tern").id, cy.open_tab("/account"))
    rename_by_form(tab, "CY")
    expect crew(di, "Tern", :driver).name == "CY"
    rename_by_form(tab, "Dan")
    expect crew(di, "Tern", :driver).name == "CY"
    expect tab.has_text(css(".form-error"), "Give up your driver's seat first")
    expect tab.has_text(css("main"), rename_warning)

    empty_seat(cy, "Tern", :driver)
    empty_seat(di, "Tern", :helper)
    cy.send(Server.seats.take_seat(tern, :helper))
    rename_by_form(tab, "Dan")
    expect crew(di, "Tern", :helper).name == "Dan" and not tab.has_text(css("main"), rename_warning)
    empty_seat(cy, "Tern", :helper)
    expect cy.send(Server.seats.take_seat(tern, :driver)) fails e
      and e.message == "Dan hasn't been approved to drive."
    organizer.open_tab("/people").click("Approve Dan")
    cy.send(Server.seats.take_seat(tern, :driver))
  })
}

test "after the day, a seated driver who wants a new name is told to ask an organizer" {
  play(() => {
    club = one_crew()
    _ = club.finish()
    renaming = Server.account.rename(Edit.of(UserName("Cy"), UserName("Dan")))
    expect club.cy.send(renaming) fails e
      and e.message.starts_with("Ask an organizer to empty your driver's seat first")
    empty_seat(club.organizer, "Tern", :driver)
    expect club.cy.send(renaming) == "Dan"
  })
}

test "an organizer who renames herself keeps her driver's seat and her approval" {
  play(() => {
    organizer = sample_club()
    tab = organizer.open_tab("/people")
    tab.click("The organizer may drive")
    take_seat(organizer, "Satsuma", :driver)
    tab.visit("/account")
    expect not tab.has_text(css("main"), rename_warning)
    rename_by_form(tab, "Olga")
    expect crew(organizer, "Satsuma", :driver).name == "Olga"
    expect as_listed(organizer, id_of(organizer)).value.driving == :approved
  })
}

test "however she approves someone, it's only under the name that she saw" {
  (control, has_asked) = each(("Approve Cy", true), ("Cy may drive", true), ("Cy may drive", false))
  (name, is_new) = each((" CY ", false), ("Dan", true), ("Cy Lee", true))
  play(() => {
    (organizer, (cy, id)) = (signed_in("organizer"), invited("Cy"))
    if has_asked { cy.send(Server.drivers.ask()) }
    office = organizer.open_tab("/people")
    office.set_network(:late_request(5s))
    office.click(control)
    rename(cy, "Cy", name)
    wait(20s)
    before: Driving? = if has_asked { :asked } else { none }
    expect as_listed(organizer, id).value.driving == if is_new { before } else { some(:approved) }
    expect office.is_checked("{name.trim()} may drive") == not is_new
  })
}

test "a name that changes under her hand isn't approved until she presses again" {
  control = each("Approve Dan", "Dan may drive")
  play(() => {
    (organizer, (cy, id)) = (signed_in("organizer"), invited("Cy"))
    cy.send(Server.drivers.ask())
    office = organizer.open_tab("/people")
    rename(cy, "Cy", "Dan")
    wait(5s)
    office.click(control)
    expect as_listed(organizer, id).value.driving == :asked
    office.click(control)
    expect as_listed(organizer, id).value.driving == :approved
  })
}

test "a driver who renames as they're approved and seated never drives under the new name" {
  play(() => {
    (organizer, (cy, id)) = (signed_in("organizer"), invited("Cy"))
    (tern, seen) = (add_boat(organizer, "Tern"), as_candidate(organizer, id))
    renaming = Server.account.rename(Edit.of(UserName("Cy"), UserName("Dan")))
    simulate(only: [], () => {
      statuses = tasks.map_index(3, i => match i {
        0 => organizer.post_call(Server.drivers.approve(seen)).status()
        1 => cy.post_call(Server.seats.take_seat(tern, :driver)).status()
        else => cy.post_call(renaming).status()
      })

      person = as_listed(organizer, id).value
      expect statuses.all(it => it < 500) and person.is_driving == (person.name == "Cy")
      expect (person.driving == :approved) == (person.name == "Cy")
    })
  })
}
