import calls { Edit, Seen }
import test_tabs { css }
import server/scenarios { wait }
import ./account { joined, signed_in }
import ./dogs
import ./helpers {
  SecondWeek, add_dog, add_walk, between, clear, correct_walk, profile_of, second_week,
}
import ./main { play }

test "a dog's page has its own weeks and outings" with scenarios, test_tabs {
  play(() => {
    SecondWeek { admin, dogs, .. } = second_week()
    tab = admin.open_tab("/week")
    tab.click("Rex")
    expect tab.texts(css("h1")) == ["Rex has been in the kennel for 71 hours"]
    expect tab.texts(css(".who, .figure"))
      == ["Mar 3 to Mar 9", "94h 30m", "Feb 24 to Mar 2", "28h 00m"]
    expect tab.texts(css(".annotation b")) == ["94 hours"]
    expect tab.texts(css("td a"))
      == ["Sat, Mar 6, 12:00 PM – 1:00 PM", "Tue, Mar 2, 1:00 PM – 1:30 PM"]

    expect joined("mal").send(Server.dog_file.get(dogs["Rex"])) fails e and e.kind is :forbidden
    tab.visit("/dogs/nobody")
    expect tab.is_visible("There's no such dog.")
  })
}

test "a dog's page has the last four weeks of its stay, by the corrected times" with scenarios {
  play(() => {
    setting_up = signed_in("admin")
    clear(setting_up, "Admin", :green)
    rex = add_dog(setting_up, "Rex")
    wait(30 * 24h)
    admin = signed_in("admin")
    admin.send(Server.dogs.set_left(Seen.of(profile_of(admin, rex)), true))
    wait(24h)
    outing = add_walk(admin, rex, between(3, "10:00", "11:00"))
    file = admin.send(Server.dog_file.get(rex))
    expect file.weeks.map(it => it.axis.first_day.day) == [25, 18, 11, 4]
      and file.records.is_empty()

    correct_walk(admin, outing, between(4, "00:00", "01:00"))
    expect admin.send(Server.dog_file.get(rex)).records.map(it => copy it.id) == [outing]
  })
}
