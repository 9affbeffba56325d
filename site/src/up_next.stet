// A guest's current and next events. This goes by their device's clock, which is at the wedding.
import icons { Icon }
import ../../share/hours { minutes_a_day }
import ../../share/wording
import ../../src/itinerary { Entry }
import ./agenda { local_minute }

pub view UpNext(entries: [Entry]) {
  var now = local_minute(Clock.now())
  live current = entries.last_where(it => it.when.start <= @now < it.when.end)
  live next = entries.first_where(it => @now < it.when.start < @now + minutes_a_day)

  task keep_time {
    loop {
      await sleep(10s)
      @now = local_minute(Clock.now())
    }
  }

  // A revealed event's own card may be far down the page.
  for i, entry in entries key i {
    if entry.replaces is not none and @now < entry.when.end {
      <a class="card news not-printed" href="#entry-{i}">
        <Icon name={icons.party_popper}/>"A surprise for you: {entry.title}"
      </a>
    }
  }
  if @current is not none or @next is not none {
    <div class="card up-next not-printed">
      if @current is some(entry) {
        <p><strong>"Now: "</strong>"{entry.title} at {entry.venue.name}"</p>
      }
      if @next is some(entry) {
        <p>
          <strong>"In {wording.length(entry.when.start - @now)}: "</strong>
          "{entry.title} at {entry.venue.name}"
        </p>
      }
    </div>
  }
}
