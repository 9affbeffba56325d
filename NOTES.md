# Notes

## Open questions
- **Should a clash stop an event from being published?** The brief says that days are "checked", and
  only covers are "accepted". So a clash or an impossible journey is a warning, and the planner is
  asked before she publishes an event that has one.
- **What if a cover story ends long before the surprise?** Its reader would have gone home. So it's
  refused: a cover has to be under way at the moment when its reader must set off.
- **Can the planner be surprised?** Not in her own weekend. It has one planner, who sees all of it.

## Rules that always hold

### Who may see and do what
- A visitor can only join or sign in.
- Anyone with an account can start a weekend, and is its **planner**. Only she can see or change its
  plan, publish its events and reveal its surprises.
- A **guest** is whoever has confirmed an email address that's on the guest list. They can read
  their own itinerary and tick off their own packing list, and nothing else.
- Anyone else can't tell that the weekend exists. That includes the site's staff and admins, who
  only look after accounts.

### Surprises
- Until a surprise is revealed, a guest who has a cover story sees that story and nothing of the
  real event. The story looks just like an ordinary event.
- Editing a hidden detail leaves an unsuspecting guest's screens exactly as they were.
- No guest sees a draft, or an event that they aren't going to.
- An edit can't move a guest from a published cover story to the real event. That takes Reveal.

### Cover stories
- A cover story is accepted only if it gets its reader to the real place on time, allowing for
  travel. If the travel time hasn't been entered, it isn't accepted.
- A cover story is accepted only if it lists everything that its reader needs to bring.
- Both stay true until the reveal. A change to the real event or to a travel time that would break
  a cover is refused, and a cover is never adjusted behind the planner's back.

### The plan
- Nobody is given two versions of one event.
- Every event is at one of the weekend's places, and is for people on its guest list.
- No two guests of a weekend have the same email address.
