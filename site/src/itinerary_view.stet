// An itinerary, as its guest reads it and as the planner previews it.
import icons { Icon }
import locale
import ../../share/hours { Minute }
import ../../share/wording
import ../../src/itinerary { Entry, Itinerary, Journey, OldStep, Secret, Step }
import ./agenda { Day, Fact, Slot, ThingsToBring }

// `children` go between the title and the first day.
pub view ItineraryView(shown: Itinerary, children: view()) {
  <div class="title-card">
    <Icon name={icons.flower_2}/>
    <h1>{shown.heading.title}</h1>
    <p>{locale.date(shown.heading.wedding_day, :full)}</p>
    <p class="for">"An itinerary for {shown.guest_name}"</p>
  </div>
  children()
  if shown.entries.is_empty() {
    <p class="empty">
      "Nothing is on your itinerary yet. Plans will appear here as they're settled."
    </p>
  }
  for day in agenda.distinct_days(shown.entries.map(entry => entry.when.day())) key day {
    <Day day={day} wedding_day={shown.heading.wedding_day}>
      for i, entry in shown.entries key i {
        if entry.when.day() == day { <EntryCard entry={entry} position={i}/> }
      }
    </Day>
  }
}

view EntryCard(entry: Entry, position: Int) {
  if entry.journey is some(journey) {
    <p class="journey muted">
      <Icon name={icons.route}/>
      "Leave {journey.from} by {leave_by(entry, journey)}. It's {wording.length(journey.minutes)} away."
    </p>
  }
  <Slot when={entry.when} id="entry-{position}" class.revealed={entry.replaces is not none}>
    if entry.replaces is some(story) {
      <p class="surprise" role="status">
        <Icon name={icons.party_popper}/><strong>"Surprise! "</strong>"Forget “{story.title}”."
        {from_cover(entry, story.journey)}
      </p>
    }
    <h3>{entry.title}</h3>
    <Fact icon={icons.map_pin} class="where">
      {entry.venue.name}
      if not entry.venue.address.is_blank() { <span class="muted">", {entry.venue.address}"</span> }
    </Fact>
    <ThingsToBring things={entry.bring}/>
    if not entry.note.is_blank() { <p class="note">{entry.note}</p> }
    for i, secret in entry.secrets key i { <SecretNote secret={secret}/> }
    if entry.step is some(step) { <StepNote step={step} meeting={entry.when.start}/> }
    if entry.was_to_bring is some(step) { <OldStepNote entry={entry} step={step}/> }
    if entry.updated is some(at) {
      <small class="updated muted">"Updated {day_and_time(at)}"</small>
    }
  </Slot>
}

fn day_and_time(at: Moment) -> Text {
  local = agenda.local_minute(at)
  "{locale.date(hours.day_of(local), :month_and_day)}, {wording.clock_time(local)}"
}

fn leave_by(entry: Entry, journey: Journey) -> Text {
  wording.clock_time(entry.when.start - journey.minutes)
}

fn from_cover(entry: Entry, journey: Journey?) -> Text {
  way = journey else return ""
  " If you're at {way.from}, leave by {leave_by(entry, way)}."
}

view SecretNote(secret: Secret) {
  <Fact icon={icons.venetian_mask} class="secret">
    <strong>"Don't tell {locale.list(secret.kept_from, :disjunction)}! "</strong>
    "They're expecting “{secret.title}” at {secret.place}, {wording.time_span(secret.when)}."
    if secret.escort is some(name) { " {name} is bringing them." }
  </Fact>
}

view StepNote(step: Step, meeting: Minute) {
  <Fact icon={icons.footprints} class="secret step">
    <strong>"You're bringing {locale.list(step.readers, :conjunction)} to “{step.event}”. "</strong>
    "They're expecting “{step.expected}”. "
    "Meet them at {wording.clock_time(meeting)}, and set off at {wording.clock_time(step.set_off)}."
  </Fact>
}

view OldStepNote(entry: Entry, step: OldStep) {
  <Fact icon={icons.party_popper} class="they-know" role="status">
    know = if step.readers.size == 1 { "knows" } else { "know" }
    <strong>"{locale.list(step.readers, :conjunction)} {know} now."</strong>
    {from_cover(entry, step.journey)}
  </Fact>
}
