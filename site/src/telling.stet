// The question that comes before a save that would spoil a surprise.
import calls { CallError }
import widgets/dialog
import ../../share/kept { Telling }
import ../../share/plan { Plan }
import ../../src/weekends

// Calls `save` with nobody to tell. If the server needs her agreement, this asks, and calls it
// again. `change` makes the same change to the latest plan, since her screen may be stale. Returns
// false if she cancels.
pub fn save_or_ask(
  id: Text,
  save: fn(List<Telling>) fails CallError,
  change: fn(edit Plan),
) -> Bool {
  await save([]) catch refusal {
    if refusal.code != kept.would_tell { fail refusal }
    var plan = await Server.weekends.get(id)
    change(edit plan)
    to_tell = kept.tellings(plan)
    if not to_tell.is_empty() and not await ask(plan, to_tell) { return false }
    await save(to_tell)
  }

  true
}

fn ask(plan: Plan, to_tell: List<Telling>) -> Bool {
  await dialog.confirm(
    "Spoil the surprise?",
    detail: kept.describe(plan, to_tell),
    accept: "Tell them",
    is_destructive: true,
  )
}
