// Everything that a guest's itinerary asks them to bring, to tick off as they pack.
import ../../src/packing { Thing }

pub view PackingList(id: Text, things: [Thing]) {
  <details class="card not-printed">
    <summary>
      "Your packing list "
      <span class="badge">"{things.count(it => it.is_packed)} of {things.size} packed"</span>
    </summary>
    <ul class="list packing">
      for thing in things { <PackingRow id={id} thing={thing}/> }
    </ul>
  </details>
}

view PackingRow(id: Text, thing: Thing) {
  live is_packed = Server.packing.set_packed.pending_for(thing.name)?.is_packed else thing.is_packed

  <li>
    <label>
      <input
        type="checkbox"
        checked={@is_packed}
        on.change={Server.packing.set_packed(thing.name, id, checked)}
      />
      {thing.name}
    </label>
    <small class="muted">{thing.needed_for.join(" · ")}</small>
  </li>
}
