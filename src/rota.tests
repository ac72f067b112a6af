import server/scenarios { TestClient }
import ./corrections { march }

pub fn march_date(day: Int) -> Date { march(day, "00:00").date }

// That shift on that day in March, as this person's rota has it.
pub fn session_of(user: TestClient, day: Int, name: Str) -> Session {
  sessions = user.send(Server.rota.days()).flat_map(it => copy it.sessions)
  copy (sessions.first_where(it => it.date == march_date(day) and it.name == name)
    else panic("not on the rota"))
}

// Everyone on the staff's rota, as in "2 Afternoon: ann cy".
pub fn whole_rota(staff: TestClient) -> List<Text> {
  staff.send(Server.rota.days()).flat_map(day => {
    day.sessions.filter(it => it.head_count > 0).map(it => {
      names = (it.for_staff else panic("they aren't staff")).coming.map(person => copy person.name)
      Text("{it.date.day} {it.name}: {names.join(" ")}")
    })
  })
}
