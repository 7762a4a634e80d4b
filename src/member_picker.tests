// How an organizer chooses a member to sign up. The view is in site/src/member_picker.stet.
import test_tabs { BrowserTab, css }
import server/scenarios { checkpoint, wait }
import ./account { UserName }
import ./anns_club { one_crew }
import ./main { play }
import ./people
import ./scenes { in_boat, invited, sample_club, stand_by }

with scenarios, test_tabs

test "the organizer seats a free driver, and enters a dinghy for a member" {
  play(() => {
    (organizer, (ann, _)) = (sample_club(), invited("ann"))
    tab = organizer.open_tab("/")
    tab.click("Seat someone as Satsuma's driver")
    tab.type("Who has offered?", "a")
    expect tab.texts(css("[role=option]")) == ["David Chen", "Kate Brennan"]
    tab.click("Kate Brennan")
    tab.click("Give them the seat")
    expect in_boat(tab, "Satsuma", ".seat.filled b") == ["Kate Brennan"]

    tab.click("Enter a dinghy")
    tab.type("Sailor's name", "Mia")
    tab.click("This is another member's entry")
    tab.type("Whose?", "ann")
    tab.click(css("[role=option]", text: "ann (ann@example.com)"))
    tab.click("Enter")
    expect ann.open_tab("/").texts(css(".my-sign-ups li p")) == ["Mia is 9th on the beach"]
  })
}

test "the organizer can tell two members of one name apart when she seats one" {
  play(() => {
    organizer = sample_club()
    organizer.send(Server.people.invite("Sam Lee", "sam@example.com"))
    organizer.send(Server.people.invite("Sam Lee", "samuel@example.com"))
    tab = organizer.open_tab("/")
    tab.click("Seat someone as Satsuma's helper")
    tab.type("Who has offered?", "Sam Lee")
    expect tab.texts(css("[role=option]"))
      == ["Sam Lee (sam@example.com)", "Sam Lee (samuel@example.com)"]
  })
}

// The page draws two spaces as one, so comparing the names wouldn't be enough.
test "a sign-up goes to the member whose address the organizer picks" {
  (other_name, wanted) = (each("Sam Lee", "Sam  Lee"), each("sam@example.com", "lee@example.com"))
  play(() => {
    organizer = sample_club()
    organizer.send(Server.people.invite("Sam Lee", "sam@example.com"))
    organizer.send(Server.people.invite(UserName(other_name), "lee@example.com"))
    (tab, since) = (organizer.open_tab("/"), checkpoint())
    if each(true, false) {
      tab.click("Seat someone as Satsuma's helper")
      pick(tab, "Who has offered?", wanted)
      tab.click("Give them the seat")
    } else {
      tab.click("Enter a dinghy")
      tab.type("Sailor's name", "Mia")
      tab.click("This is another member's entry")
      pick(tab, "Whose?", wanted)
      tab.click("Enter")
    }

    wait(20s)
    told = since.outgoing_calls("MAIL").filter(mail => mail.contains("See the roster"))
    expect told.size == 1 and told[0].text.starts_with("MAIL {wanted}")
  })
}

fn pick(tab: BrowserTab, field: Str, email: Str) {
  tab.type(field, "Sam")
  expect tab.count(css("[role=option]"), showing: email) == 1
  tab.click(css("[role=option]", showing: email))
}

test "the choices follow the roster while the dialog is open" {
  play(() => {
    club = one_crew()
    tab = club.organizer.open_tab("/")
    tab.click("Add a standby")
    tab.type("Who has offered?", "Flo")
    expect tab.texts(css("[role=option]")) == ["Flo (flo@example.com)"]
    stand_by(club.flo, :help)
    wait(5s)
    expect tab.count(css("[role=option]"), showing: "Flo") == 0
  })
}

test "a long address can be read in full on a phone" {
  play(() => {
    organizer = sample_club()
    organizer.send(Server.people.invite("Sam Lee", "{"w".repeat(60)}@example.com"))
    tab = organizer.open_tab("/")
    tab.resize(390, 800)
    tab.click("Seat someone as Satsuma's helper")
    tab.type("Who has offered?", "Sam Lee")
    expect not tab.overflows_horizontally(css("[role=listbox], [role=option]"))
  })
}
