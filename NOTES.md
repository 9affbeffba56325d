# Notes

## Rules that always hold

### Who may see and do what
- A visitor can only join or sign in. An account's email address never changes.
- Anyone with an account can start a weekend, and is its one **planner**. Only she can see or change
  its plan, publish its events and reveal its surprises.
- A **guest** is whoever has confirmed an email address that's on the guest list. They can read
  their own itinerary and tick off their own packing list, and nothing else.
- Anyone else can't tell that the weekend exists. That includes the site's staff and admins, who
  only look after accounts.

### Surprises
- Until a surprise is revealed, a guest who has a cover story, its **reader**, sees that story and nothing
  of the real event or of any escort. The story looks just like an ordinary event, down to its "Updated" line.
- A hidden edit leaves an unsuspecting guest's screens exactly as they were, even if they escort someone
  else. That covers the real event, its escorts, telling someone else, and the name, address and travel
  times of a place that they haven't been told of.
- No guest sees a draft, or an event that they aren't going to. Every other event is on their
  itinerary once, as its cover or as it really is.
- Once a guest has been a reader of a published event, it's **kept from** that guest, and from each
  address that they have then or later. For each, that lasts until they're given the real event,
  whatever becomes of the cover or the guest, and through any spell as a draft.
- No series of saves gives an unrevealed event to a guest or address that it's kept from, unless the
  planner agreed to tell that guest that event. She agrees to the address that they have then, so
  she's asked again if that has changed since.
- Reveal opens one surprise, and changes nothing else that the planner has entered. No edit reveals one.

### Cover stories and escorts
- Until the reveal, every saved cover gets its readers to the real place on time, by a travel time that
  has been entered. It lasts until they set off, and lists everything that they need to bring. A change
  that would break a cover is refused, and none is adjusted behind the planner's back.
- A cover can name one **escort**, who is told the real event and has no other cover of it, at every stage.
  Setting off when their step says gets the readers to the real place just as the event starts.

### The plan
- No two guests, events or places of a weekend have the same id, and no two guests the same email
  address. One that's only spaces, of any kind, is no address.
- Every event is at one of the weekend's places, is for people on its guest list, and gives nobody two versions.
- An "Updated" time is when the server accepted a change. Nobody can set it any other way, and a save
  that's refused, or that changes nothing, never adds or moves one.
- A deleted weekend takes its guests' packing lists with it.

### The planner's screens
- Her warnings have every clash and impossible journey, on each guest's real and pretend day, and no draft
  hides one. They also have each unrevealed cover at another place that has no escort, even in a draft.
  None gives an overlap, or a lead-in, that isn't there.
- A cover's verdict never says "This works" while its reader or escort has a warning about that event.
- A save never drops a guest's name that she typed. While any of the form's boxes for guests holds text
  other than spaces, nothing is saved, and the form says so at that box.
- A whole name never picks someone else. In every box for guests, it offers that guest first, and Enter
  picks them. If they can't be picked there, it offers nobody.
- Nothing is published past this device's unsaved changes to it, unless she agrees.

## Other rules that people will notice

### Surprises
- An event can have several covers, each with its own readers. One Reveal ends them all.
- Only a published surprise can be revealed, and never by the clock. It can be hidden again, or taken
  back to draft, if its covers still work, and it can't be given new readers until it is.
- Before an edit, a Publish or a change of address would spoil a surprise, the planner is asked about each
  guest and event. "Tell them" saves it. "Cancel" saves nothing, and keeps what she typed. Neither a reveal
  nor saving a draft asks this.
- "Add everyone else" leaves out those whom an unrevealed event is kept from. She can pick them by name.
- A reveal gives an event to those who are going, at the addresses that they have then. It's still
  kept from anyone else, in case it's hidden again. A deleted event is kept from nobody.
- In a weekend that was saved before plans remembered this, an event starts out kept from those who
  are reading its published covers.
- Removing a cover in the form moves its readers to the real event's guests if that's been revealed
  by then, and otherwise takes them off the event.
- Guests aren't told who else is going to an event, since a cover would need a made-up list. Those
  who are in on a surprise are told whom it's kept from, what each is expecting, and who else is
  escorting them.

### Escorts
- An escort meets the readers at the cover's place. "Picks them up", the default, is at the time to set
  off, and "There from the start" is at the cover's start. Both follow any later edit. The schedule
  and the Surprises screen show each escort and meeting time with its cover, until the reveal.
- While a surprise is published and unrevealed, its escort's itinerary has a step from the meeting to
  the real start, even if that takes no time. It's under the meeting's day, before its event, and
  counts as an entry at the cover's place. It has the cover's things to bring if they're there from the
  start, and never the cover's details. After the reveal, the event's entry says instead that their readers
  know, and when to leave the cover's place, if that's another place and the journey has been timed.
- Taking an escort off the event in the form, making them a reader there, or removing them from the
  guest list leaves that cover with none. The question before removing a guest says whom they were to
  bring, at any stage.

### Warnings and verdicts
- Until the reveal, a surprise has a **lead-in**. On a reader's real day, that's from the cover's start and
  place. On both of an escort's days it's from the meeting, and the chart has it on the meeting's day.
  There's none while a form's cover has times that don't work, or a journey that isn't timed.
- Each day is checked twice: as if every draft were published, and as if none were.
- A journey takes as long in both directions, and is never worked out by way of a third place. One
  with no travel time is a problem, unless there are six hours or more for it.
- A warning blocks nothing. The planner is asked before she publishes an event that has any, and is shown
  its first clash or journey, and every cover that lacks an escort.
- A cover's verdict shows its own faults, or else its warnings. Those name the readers or escort and the other
  event. They "may not get here in time" from an earlier one, and "may not manage both" with any other. An
  event is earlier unless it starts after they're due at the cover. The verdict warns of a missing escort too.
  After the reveal, it warns of just the real event's conflicts, and goes by that event's start.
- A cover's fault, in its verdict or in a refusal, names the day to set off on if that isn't the day that
  the cover starts, as in "5:30 pm on Friday, Jun 11". It adds the year if that differs too.

### "Updated" lines
- An event's entry says when the latest change to it was saved, as in "Updated Mar 1, 9:30 am". It has no
  line until it's changed, and an escort's step never has one. Taking an event back to draft clears all of its lines.
- A change is a save of an event that isn't a draft, with a different name, place, day, hours, details
  or things to bring. Changing something back counts, and so does the things' spelling or order. Who's
  going doesn't, and nor do escorts.
- A reader has their story's line while it's unrevealed or hidden again, and everyone else has the real
  event's, even if they've just been added or told. A story's line moves for each guest who was reading
  something different before the save, as when they're moved to another cover. Someone who's added as a
  reader gets the line of their cover's first reader, and none if the cover is all new.

### Unsaved changes
- A half-written event stays on the planner's device until she saves it, cancels it or signs out. It may
  also be erased when her sign-in ends, as after a password change elsewhere, which guards her secrets.
  A name in it that's typed but not picked doesn't count as a change, and may only be quoted when she returns.
- While any tab on a device has unsaved changes to an event, at any stage, that event's card says "Unsaved
  changes", and Publish asks about them before any other question. If they begin while another is open,
  it asks next. "Publish anyway" goes on with the saved event. That and "Cancel" both keep what was typed.

### Times, names and lists
- "Now" and "next" go by the guest's device. An end that's before its start is on the next day. Seconds
  don't count.
- An itinerary says when to leave each event for the next, if that journey has been timed, unless a
  night comes first. A night is a wait of six hours or more in which the clocks reach 5 am.
- Two guests can't have the same name, and nor can two places. Case and spaces at the ends don't count,
  there, in a guest's whole name as it's typed, or in things to bring. Accents do.
- A list of more than eight guests names six, and counts the others.
- A guest's tick is kept while its thing is off their list, as when its event is back in draft. Such
  ticks are only dropped once they have 4,000 in all.
- A place can't be removed while an event or a cover uses it. A guest who's removed leaves every
  event, and a cover goes with its last reader.
- A weekend remembers up to 500 addresses that its events are kept from, and refuses a save that would
  need more. Each counts once, and stops counting when no event is kept from it.
