// One day as a chart, with a lane for what each guest really does and one for what they expect.
import time
import ../../share/day_check { Stop }
import ../../share/guest { GuestId }
import ../../share/hours { Minute }
import ../../share/plan { Plan }
import ../../share/wording { clock_time }

data Bar { stop: Stop, has_problem: Bool }
data Lanes { real: List<Bar>, pretend: List<Bar> }

// Guests who have the same day share a row.
fn rows_on(plan: Plan, day: time.Date) -> Map<Lanes, List<GuestId>> {
  var rows = Map<Lanes, List<GuestId>>()
  for guest in plan.guests {
    lanes = Lanes {
      real: bars(plan, guest.id, :real, day),
      pretend: bars(plan, guest.id, :pretend, day),
    }

    if not lanes.real.is_empty() { rows.get_or_insert(lanes, []).push(guest.id) }
  }

  rows
}

fn bars(plan: Plan, guest: GuestId, side: day_check.Side, day: time.Date) -> List<Bar> {
  stops = day_check.stops(plan, guest, side)
  conflicts = day_check.all_conflicts(plan.atlas, stops)
  stops.filter(stop => stop.day == day).map(stop => Bar {
    stop,
    has_problem: conflicts.any(it => it.earlier == stop or it.later == stop),
  })
}

// The chart's width, in whole hours.
data Scale { first_hour: Int, hours: Int }

fn scale_for(rows: [Lanes]) -> Scale? {
  shown = rows.flat_map(lanes => lanes.real + lanes.pretend)
  first_hour = (try shown.map(bar => bar.stop.start).min()).floor_div(60)
  last_hour = (try shown.map(bar => bar.stop.end).max()).ceil_div(60)
  Scale { first_hour, hours: last_hour - first_hour }
}

// These two are percentages.
fn Scale.width(self, minutes: Int) -> F64 { F64(minutes * 100) / F64(@hours * 60) }
fn Scale.offset(self, at: Minute) -> F64 { @width(at - @first_hour * 60) }

pub view Timeline(id: Text, plan: Plan, day: time.Date) {
  live rows = rows_on(plan, day)

  if scale_for(@rows.keys()) is some(scale) {
    <div class="card scroller">
      <div class="chart" style.min-width="{12 + scale.hours * 3}rem">
        <Ruler scale={scale}/>
        for lanes, guests in @rows key guests[0] {
          <div class="people">
            <strong class="names">{plan.names(guests)}</strong>
            <div class="lanes">
              <Lane id={id} label="Real" bars={lanes.real} scale={scale} class="real"/>
              if lanes.pretend != lanes.real {
                <Lane id={id} label="Pretend" bars={lanes.pretend} scale={scale} class="pretend"/>
              }
            </div>
          </div>
        }
      </div>
    </div>
    <Legend/>
  } else {
    <p class="empty">"Nobody is going to anything on this day yet."</p>
  }
}

view Ruler(scale: Scale) {
  <div class="ruler" aria-hidden="true">
    for step in 0..scale.hours.ceil_div(2) {
      at = (scale.first_hour + step * 2) * 60
      <small style.left="{scale.offset(at)}%">{clock_time(at)}</small>
    }
  </div>
}

view Lane(id: Text, label: Str, bars: [Bar], scale: Scale, ...div) {
  <div class="lane" ...>
    <small>{label}</small>
    <div class="track" style.background-size="{scale.width(60)}%">
      for bar in bars key bar.stop.event {
        stop = bar.stop
        if stop.start < stop.main_start {
          <span
            class="lead-in"
            style.left="{scale.offset(stop.start)}%"
            style.width="{scale.width(stop.main_start - stop.start)}%"
          ></span>
        }
        summary = "{stop.title}, {clock_time(stop.main_start)} to {clock_time(stop.end)}"
        <a
          class="bar"
          class.hushed={stop.is_secret}
          class.troubled={bar.has_problem}
          href="/plan/{id}/events/{stop.event}"
          aria-label={summary}
          data-tip={summary}
          style.left="{scale.offset(stop.main_start)}%"
          style.width="{scale.width(stop.end - stop.main_start)}%"
        >
          <span>{stop.title}</span>
        </a>
      }
    </div>
  </div>
}

view Legend() {
  <div class="row legend">
    <span class="real"><i class="hushed"></i>"Their surprise"</span>
    <span><i class="lead-in"></i>"Lead-in: at the cover, or on the way"</span>
    <span class="pretend"><i class="hushed"></i>"Their cover story"</span>
    <span><i class="troubled"></i>"Has a problem"</span>
  </div>
}
