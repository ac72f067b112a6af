// Where staff get the shelter ready.
import locale
import router
import text_search
import widgets/combobox { Option, SearchableSelect }
import widgets/dialog
import ../../src/setup
import ./layout { Shell }

view SetupScreen() at "/setup" in Shell {
  live current = await Server.setup.current()
  live zones = await Server.setup.time_zones()

  <title>"Setup"</title>
  <h1>"Setup"</h1>
  <section class="stack slim">
    <h2>"Time zone"</h2>
    <p>
      "Days and shifts go by the shelter's clock, which is on "
      <strong>{@current.time_zone else "UTC"}</strong>
      "."
    </p>
    <UseDeviceZone current={@current.time_zone}/>
    <ZoneForm zones={@zones}/>
  </section>
  <section class="stack slim">
    <h2>"Shifts"</h2>
    <p>"Each weekday has its own shifts. Time outside them is never counted as a gap."</p>
    <div><a class="button" href="/timetable">"Edit the timetable"</a></div>
  </section>
  if not @current.has_dogs {
    <section class="stack slim">
      <h2>"Sample shelter"</h2>
      <p>
        "Try the app with sixteen made-up dogs, ten volunteers, five weeks of walks and a rota."
      </p>
      <div><LoadSample/></div>
    </section>
  }
}

// What the front page offers staff while it has nothing to show.
pub view GettingStarted() {
  live current = Server.setup.current()

  <p>"Each dog gets a band here, from the moment that you add it."</p>
  <div class="row">
    <a class="button primary" href="/dogs">"Add your dogs"</a>
    if @current?.has_dogs == false { <LoadSample/> }
  </div>
}

view LoadSample() {
  <button
    on.click={
      detail = "The log is never erased, so the sample stays. Use it on a trial copy of the app."
      if await dialog.confirm("Load the sample shelter?", detail: detail, accept: "Load it") {
        await Server.setup.load_sample(locale.zone_name())
        router.push("/")
      }
    }
  >
    "Load the sample shelter"
  </button>
}

// Days and shifts would be hours out if a shelter were left on UTC by mistake.
pub view ZoneReminder() {
  live current = Server.setup.current()

  if @current is some(saved) and saved.time_zone is none and saved.has_dogs {
    <p class="alert warning">
      <span>"These times are in UTC. " <a href="/setup">"Choose the shelter's time zone"</a></span>
    </p>
  }
}

view UseDeviceZone(current: Text?) {
  if locale.zone_name() is some(name) and current != name {
    <div>
      <button on.click={await Server.setup.set_time_zone(name)}>
        "Use {name}, as this device does"
      </button>
    </div>
  }
}

view ZoneForm(zones: List<Text>) {
  var search = ""
  live options = zones
    .map(name => Option { value: name, label: name.replace("_", " ") })
    .filter(option => text_search.contains(option.label, @search))

  // allow(unchecked-edit): The field starts empty, and shows nothing that it replaces.
  <form on.submit={await Server.setup.set_time_zone(form)}>
    <label>
      "Another time zone"
      <SearchableSelect
        name="name"
        options={@options}
        on.search={@search = value}
        placeholder="Type a large city"
        required
      />
    </label>
    <div><button>"Change time zone"</button></div>
  </form>
}
