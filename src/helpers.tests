// A small shelter that several files' scenes start from.
import time
import server/scenarios { TestClient, wait }
import ./account { signed_in }
import ./dog_file
import ./dogs { add_dog }
import ./volunteers { cleared }
import ./walks

// Ann and Cy are cleared for Red, and Bo for Green. Rex is Red, Fern is Amber, and Pip is Green.
pub data Shelter {
  admin: TestClient,
  ann: TestClient,
  bo: TestClient,
  cy: TestClient,
  rex: Text,
  fern: Text,
  pip: Text,
}

// They all arrive as the scene starts, at 9:00 on Monday, March 1.
pub fn Shelter.new() -> Shelter {
  admin = signed_in("admin")
  Shelter {
    ann: cleared(admin, "ann", :red),
    bo: cleared(admin, "bo", :green),
    cy: cleared(admin, "cy", :red),
    rex: add_dog(admin, "Rex", :red),
    fern: add_dog(admin, "Fern", :amber),
    pip: add_dog(admin, "Pip"),
    admin,
  }
}

// Logs a walk as it happens, on that day in March, and returns its id.
pub fn walk_on(day: Int, walker: TestClient, dog_id: Str, out: Str, back: Str) -> Text {
  wait_until(day, out)
  outing = walker.send(Server.walks.take_out(dog_id))
  wait_until(day, back)
  walker.send(Server.walks.bring_back(outing, :fine, ""))
  outing
}

// Waits for the start of that minute, on that day in March.
pub fn wait_until(day: Int, clock: Str) {
  moment = time.parse("2027-03-{day.zero_pad(2)}T{clock}:00Z") else panic("no such time")
  wait(moment - Clock.now())
}

// The clock on the dog's card. It's none while the dog is out.
pub fn waited(viewer: TestClient, dog_id: Str) -> Duration? {
  :waiting(length) = viewer.send(Server.dog_file.get(dog_id)).dog.status else return none
  length
}
