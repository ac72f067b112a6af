// The form for a missed walk starts on the day whose log it was opened from.
import test_tabs { BrowserTab, css }
import server/scenarios
import ./cast { Shelter, wait_until, waited }
import ./main { play }

fn typed_times(tab: BrowserTab) -> List<Text> { [tab.value("Went out"), tab.value("Came back")] }

test "a walk that's added from Tuesday's log is saved for Tuesday" with scenarios, test_tabs {
  play(() => {
    Shelter { ann, rex, .. } = Shelter()
    wait_until(4, "15:00")
    expect waited(ann, rex) == 78h
    tab = ann.open_tab("/log?date=2027-03-02")
    tab.click("Add a missed walk")
    expect typed_times(tab) == ["2027-03-02T12:00", "2027-03-02T12:30"]
    tab.type("Which dog", "Rex (A1)")
    tab.type("Went out", "2027-03-02T14:00")
    tab.type("Came back", "2027-03-02T14:30")
    tab.click("Add to the log")
    expect tab.texts(css("td"))[..3] == ["2:00 PM – 2:30 PM", "Rex", "ann"]
    expect waited(ann, rex) == 48h + 30m

    for _ in 0..2 { tab.click("Day after") }
    expect tab.is_visible("Thursday, March 4, 2027: 0 outings")
    tab.click("Add a missed walk")
    expect typed_times(tab) == ["2027-03-04T14:30", "2027-03-04T15:00"]
  })
}
