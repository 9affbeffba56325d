// The groups of fields in an event's form.
import editing { Draft }
import text_search
import unicode
import widgets/combobox { MultiSelect, Option }
import ../../share/atlas { Place }
import ../../share/guest { Guest, GuestId }
import ../../share/listing { Listing }
import ./layout { Field }

// `prefix` begins each field's accessible name, to tell apart the listings in one form.
pub view ListingFields(edit shown: Draft<Listing>, places: [Place], prefix: Str) {
  <div class="pair">
    <Field
      label="Name"
      aria-label="{prefix} name"
      value={edit @shown.title}
      required
      autocomplete="off"
    />
    <div>
      <label>
        "Place"
        <select aria-label="{prefix} place" value={edit @shown.place} required>
          <option value="">"Choose…"</option>
          for place in places { <option value={place.id}>{place.venue.name}</option> }
        </select>
      </label>
    </div>
  </div>
  <div class="times">
    <Field label="Day" aria-label="{prefix} day" type="date" value={edit @shown.when.day} required/>
    <Field
      label="Starts"
      aria-label="{prefix} starts"
      type="time"
      value={edit @shown.when.starts}
      required
    />
    <Field
      label="Ends"
      aria-label="{prefix} ends"
      type="time"
      value={edit @shown.when.ends}
      required
    />
  </div>
  <div class="picker" form-part={edit @shown.bring}>
    <span>"Things to bring"</span>
    <MultiSelect
      aria-label="{prefix} things to bring"
      placeholder="Type, then Enter"
      allows_custom={true}
      options={[]}
      no_options=""
      chosen={@shown.bring.map(thing => Option { value: thing.text(), label: thing.text() })}
      on.change={
        @shown.bring.clear()
        for thing in value { @shown.bring.push(Draft.of(thing.value)) }
      }
    />
  </div>
  <div>
    <label>
      "Details" <textarea aria-label="{prefix} details" value={edit @shown.note}></textarea>
    </label>
  </div>
}

// Those in `taken` aren't offered. A name that's typed but not picked stops the form, which only
// heeds a `form-problem` on the element that has the `form-part`.
pub view GuestPicker(
  edit chosen: Draft<List<GuestId>>,
  label: Str,
  guests: [Guest],
  taken: [GuestId],
  on.choose: List<GuestId>,
) {
  var search = ""
  var times_cleared = 0
  live ids = @chosen.value() else []
  live named = guest_named(guests, @search)
  live matches =
    guests.filter(it => not taken.has(it.id) and text_search.contains(it.contact.name, @search))

  // Enter picks the first of these, so a whole name mustn't put anyone else there.
  live offered = match @named {
    none => @matches
    some(guest) if taken.has(guest.id) => []
    some(guest) => [guest] + @matches.filter(it => it.id != guest.id)
  }

  fn choose(picked: List<GuestId>) {
    @chosen.set(picked)
    on.choose(picked)
  }

  // MultiSelect only picks on Enter while its list is open, and Escape, Tab or a stopped save
  // closes that. Without this, Enter on "Ann" would then try to save the form, which would say
  // "Pick a guest from the list" of a name that she has typed in full.
  fn pick_whole_name(enter: KeyEvent) {
    guest = copy (@named else return)
    if taken.has(guest.id) or not enter.in_text_field { return }
    enter.prevent_default()
    choose(@ids + [guest.id])
    clear_box()
  }

  // MultiSelect keeps its own text, and has no way to clear it, so "Ann" would stay in the box
  // beside Ann's chip. A new `key` swaps the widget for an empty one, which needs `autofocus` for
  // her to go on typing.
  fn clear_box() {
    @search = ""
    @times_cleared += 1
  }

  <div class="picker" on.keydown.enter={pick_whole_name(event)}>
    <span>{label}</span>
    <MultiSelect
      key={@times_cleared}
      autofocus={@times_cleared > 0}
      aria-label={label}
      placeholder="Type a name"
      form-part={edit @chosen}
      form-problem={
        if not @search.is_blank() { "Pick a guest from the list, or clear “{@search.trim()}”." }
      }
      options={@offered.map(it => option(guests, it.id))}
      no_options={if @named is none { none } else { "They've been picked already." }}
      chosen={@ids.map(it => option(guests, it))}
      on.search={@search = value}
      on.change={choose(value.filter_map(it => it.value.to_int()))}
    />
  </div>
}

// The server compares names by the same key, so no two guests have one.
fn guest_named(guests: [Guest], typed: Str) -> Guest? {
  key = unicode.name_key(typed)
  guests.first_where(it => unicode.name_key(it.contact.name) == key)
}

fn option(guests: [Guest], id: GuestId) -> Option {
  Option {
    value: "{id}",
    label: guests.first_where(it => it.id == id)?.contact.name else "(removed)",
  }
}
