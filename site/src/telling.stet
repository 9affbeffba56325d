// The question that comes before a save that would spoil a surprise.
import calls { CallError }
import widgets/dialog
import ../../share/kept { Telling }
import ../../share/plan { Plan }
import ../../src/weekends

// Calls `save` with nobody to tell. If the server needs her agreement, this asks, and calls it
// again. Returns false if she cancels.
pub fn save_or_ask(
  id: Text,
  save: fn(List<Telling>) fails CallError,
  change: fn(edit Plan),
) -> Bool {
  if await try_save(() => await save([])) { return true }
  agreed = await ask(id, change) else return false
  await save(agreed)
  true
}

// Returns false if the server refuses for want of her agreement.
pub fn try_save(save: fn() fails CallError) -> Bool {
  await save() catch refusal {
    if refusal.code != kept.would_tell { fail refusal }
    return false
  }

  true
}

// Returns whom she agrees to tell, or none if she cancels. `change` makes the save's change to the
// latest plan, since her screen may be stale.
pub fn ask(id: Text, change: fn(edit Plan)) -> List<Telling>? {
  var plan = await Server.weekends.get(id)
  change(edit plan)
  to_tell = kept.tellings(plan)
  is_agreed = to_tell.is_empty()
    or await dialog.confirm(
      "Spoil the surprise?",
      detail: kept.describe(plan, to_tell),
      accept: "Tell them",
      is_destructive: true,
    )

  if is_agreed { to_tell } else { none }
}
