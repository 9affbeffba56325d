// A row for each pair of places, with a travel time that's saved when its field is left.
import editing { Draft }
import fields
import extra/data_table
import widgets/toasts
import ../../share/atlas { Atlas, Minutes, PlaceId }
import ../../src/places

data Journey { from: PlaceId, to: PlaceId, from_name: Text, to_name: Text, minutes: Minutes? }

pub Journey is fields.Fields

fn journeys(map: Atlas) -> List<Journey> {
  var pairs = List<Journey>()
  for i, a in map.places {
    for b in map.places[i + 1..] {
      pairs.push(Journey {
        from: a.id,
        to: b.id,
        from_name: a.venue.name,
        to_name: b.venue.name,
        minutes: map.travel(a.id, b.id),
      })
    }
  }

  pairs
}

pub view TravelTable(id: Text, map: Atlas) {
  live columns = [
    data_table.column("from_name", "Between", cell_class: "wrap"),
    data_table.column("to_name", "And", cell_class: "wrap"),
    data_table.column("minutes", "Minutes", searchable: false),
  ]
  live table = data_table.table(journeys(map), row => "{row.from}-{row.to}", @columns)

  <data_table.Search table={@table} label="Find a place"/>
  <data_table.Table
    table={@table}
    label="Travel times"
    empty="Add two places, and their journey appears here."
    cards={false}
  >
    view cell(journey, field) {
      if field == "minutes" {
        <MinutesForm id={id} journey={journey}/>
      } else {
        "{@table.cell_text(journey, field)}"
      }
    }
  </data_table.Table>
  <data_table.Footer table={@table}/>
}

view MinutesForm(id: Text, journey: Journey) {
  var draft = Draft.of(journey.minutes)

  <form
    edits={edit @draft}
    key="{journey.from}-{journey.to}"
    on.submit={
      // A cell is too narrow for a refusal, and mustn't go on showing a time that wasn't saved.
      await Server.places.set_travel(id, journey.from, journey.to, form) catch refusal {
        toasts.show(refusal.message, kind: :error, duration: 20s)
        form.reset()
      }
    }
  >
    <input
      inputmode="numeric"
      aria-label="Minutes between {journey.from_name} and {journey.to_name}"
      placeholder="?"
      value={edit @draft}
      on.change={form.submit()}
    />
  </form>
}
