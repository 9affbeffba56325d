# Wedding Weekend

A wedding weekend planner that gives each guest their own itinerary, with cover stories that hide
surprises and still get everyone there on time.

The planner enters places, travel times and guests, and drafts events. Anyone who mustn't know gets a
cover story, which is checked as she types, and an escort to bring them from it. A chart shows each
guest's real and pretend day, with any clashes and impossible journeys. Guests get their times,
journeys and packing list, and see when an event was last updated. Those who are in on a surprise are
told what story to keep to, and an escort is told when to meet and set off. She's asked before a save
would spoil a surprise, and when she presses Reveal, open screens change.

    stet run --watch    # serves it at http://127.0.0.1:8081
    stet prove
    stet test --scripts

These need Node 22.15 or later, and the tests need Chromium. Create an account with the code that's
printed in the terminal, and press **Try a sample**. To be one of its guests, give them an email
address under Guests, and join with that in another browser.

## Limits
- **A weekend has one planner,** who sees all of it, so she can't be surprised in it.
- **There are no time zones.** Times are those on the wedding's clocks. On the night that those go
  forward, a cover can be accepted that's up to an hour late. Only an "Updated" line is converted
  to the time zone of the device that shows it.
- **Unsaved changes stay in the browser that they were typed in.** There, the schedule marks their event,
  and Publish asks first. Other devices can't know of them, and publish the saved event without that question.
- **There are no invitations.** Anyone can join and put a weekend of any name on anyone's home screen.
  It doesn't say who planned it, and its guest can't remove it.
- **There are no quotas.** One account can store about 120 MB. A save of the largest weekend takes
  about 0.3 s, and other people's saves wait for it.

## What's proved
The proofs are about the server, and the checks that it shares with the page. All of them have these gaps:
- **No screen is proved,** so nor is it that a form sends what the planner typed.
- They say what a save does if it's accepted. That a good save is accepted is only tested, except for Reveal.
- They leave out a call that crashes, and trust Stet's libraries for storage, the calendar and who is
  signed in.

Below, a *reader* is a guest who's given a cover story.

**Who gets what** (src/access, itineraries, packing and state.stet)
- Only its planner can open or change a plan. The check on opening it gives anyone else the same
  refusal, whether or not the weekend exists.
- Someone gets an itinerary exactly when their account's address is on the guest list, and it's the one
  for the guest with that address. That an account has the address that it confirmed is only tested.
- Their packing list has all that their itinerary says to bring and nothing else, with their own
  ticks. Ticking one thing changes no other, unless they have 4,000 ticks.
- The itinerary that a planner previews or prints is the one that its guest is sent.
- Their home screen is only sent weekends that they plan or are invited to.

**Surprises stay hidden** (src/proofs/, and src/events and state.stet)
- These changes make no difference to what a guest is sent for their itinerary, packing list, ticks
  or list of weekends, refusals included:
  - any edit to an unrevealed surprise that leaves them the same cover story
  - adding, editing or deleting a draft
  - editing, publishing, revealing or deleting an event that they aren't going to
  - adding, editing or removing a place that they haven't been told of, or any of its travel times.
- Removing a guest leaves everyone else their events and covers. That other changes to the guest list go
  unnoticed is only tested.
- A reader's itinerary is the same as if their cover story were true, and its "Updated" time moves just
  as it would then.
- Reveal opens the event that the planner chose, and changes nothing else that she has entered. No edit
  reveals an event. She can always reveal a published surprise, if her screen is up to date and the plan
  keeps the rules that are checked on every save (below).

**A reader isn't told without the planner's agreement** (share/kept.stet, and src/weekends and main.stet)
- Once a cover is published, the real event is *kept from* its readers, and from each address that they
  have then or later. That lasts until they're given the real event, even if the cover is removed.
- It's kept from nobody else. So this doesn't protect someone who was only a reader in a draft, or who is
  removed from the guest list and added again without an address that they had.
- No save shows an unrevealed event to a guest or address that it's kept from, unless the planner's
  agreement comes with it, for that guest, address and event. That the page only sends this after
  "Tell them" is only tested.
- Her agreement is never needed otherwise. The step that asks for it refuses a save for just three other
  reasons: a cover that doesn't work, an escort who isn't allowed, or more than 500 addresses to remember.

**Covers work** (share/cover, hours and atlas.stet, and src/itinerary and places.stet)
- Every saved, unrevealed cover starts early enough for the journey to the real event, lasts until it's
  time to set off, and lists everything to bring. Any cover that does all three passes the check.
- So a reader who's at their cover when it starts can be taken to the real event on time. Another event
  may still keep them from the cover, and that's only a warning.
- Times agree with the calendar, and an event ends when the clocks next show its end time.
- A travel time is saved as it was sent, in both directions, and changes no other. Nor does adding,
  editing or removing a place change a journey between two others.

**Itineraries are complete** (src/itinerary.stet)
- An itinerary has one entry for each published or revealed event that its guest is going to, earliest
  first. Its only other entries are an escort's steps.
- An entry has the name, place, hours, details and things to bring of the guest's cover until the
  reveal, and otherwise those of the real event.
- Each entry has the journey from the one before, if that's been timed and no night comes first. The
  "leave by" time, the journey from a revealed cover and the "Don't tell" notes are only tested.

**Escorts bring their readers** (share/cover.stet, and src/plan_rules, state and itinerary.stet)
- Every saved escort is told the real event, and has just one of its covers. That removing a guest
  leaves the other escorts alone is only tested.
- An escort has a step on their itinerary exactly while the surprise is published and unrevealed, and it
  comes before the event. It has the readers' names, the cover's name and place, and the meeting that
  the planner chose. If they're there from the start it has the cover's things to bring, and otherwise none.
- The meeting is during the cover, and setting off when the step says reaches the real place just as
  the event starts. What an escort is told after the reveal is only tested.

**"Updated" times are true** (src/updates, events, itinerary, plan_rules and state.stet)
- An event only gets a new time from a save that edits it, and that's the server's time of the save.
  A new event or weekend has none, even the sample.
- Saving an event that isn't a draft sets its time if its name, place, day, hours, details or things
  to bring have changed, and otherwise leaves it alone. The same goes for the story of each reader
  who was going already. Which time a newly added reader gets is only tested.
- Taking an event back to draft clears its times. They're left alone by a refused save, by saving a draft,
  by publishing, revealing or hiding it, and by edits to places and travel times. That other edits, as
  to the guest list, leave them alone is only tested.
- A reader's entry has their story's time until the reveal, and any other entry has the real event's.
  An escort's step has none. The line's words and its time zone are only tested.

**Days are checked** (share/day_check and problems.stet, share/proofs/ and site/src/problem_list.stet)
- A guest's real day and pretend day both have each event that they're going to, drafts included.
  Until a surprise is revealed, it takes up:
  - the cover's hours and place, on a reader's pretend day
  - from the cover's start and place to the real event's end and place, on a reader's real day
  - from the meeting to the real event's end, on both of an escort's days.
- If a cover in the form wouldn't get its readers there, their real day and its escort's days have just
  the real event, with no lead-in.
- A day passes exactly when there's time for each journey in it, where one with no travel time
  counts as six hours. So if it passes, its guest is never due at two events at once, and an escort
  has time to reach the meeting.
- The planner is warned of every overlap, and of each impossible journey from one event to the next, both
  with the drafts and without them. The warning has the guest and both events.
- She's also warned of each unrevealed cover at another place that has no escort. No warning names a
  guest who doesn't have that problem.
- A cover's verdict is given a warning whenever a reader or its escort has one about that event. The events
  that it finds are exactly the earlier and the later ones that conflict with this one. That the form passes
  it the cover as it's typed, and shows that warning in place of "This works", is only tested.
- The words of a warning or of a cover's verdict, and the questions before publishing, are only tested.

## What's checked on every save, and not proved
These are the other rules in src/state.stet, and src/state.tests breaks each of them.
- Every event is at one of the weekend's places, for people on its guest list, and gives nobody two
  versions. Making an itinerary would panic if its place were missing.
- No two guests have the same address, and no two guests, events or places the same id.
- What a plan remembers is up to date: its published events are kept from their readers, and from
  none of their guests.
- An account's address never changes, and only staff can set someone else's name.
- Only a guest can change their ticks, and a deleted weekend leaves none behind.

## What's only tested
- That no other call or screen gives a surprise away. src/secrecy.tests compares what a guest, an
  admin and a visitor are sent by each of the app's calls, with a surprise and without one. How long
  a reply takes, and when the page is told to refresh, aren't covered.
- That a weekend which an earlier release saved keeps its surprises from their readers. That it opens
  with no escorts, no "Updated" lines and the same itineraries was tried by hand.
- The other limits on a weekend's size, and that a new event is saved as it was typed.
- Accounts, and everything on the screens, including stale ones, lost replies and restarts. That takes in
  picking guests by name, stopping a save for a name that wasn't picked, and noticing unsaved changes.

## Finding your way
NOTES.md has the rules. share/ has the plan and its checks, which the page and the server both use.
src/ is the server, where state.stet says what's saved and access.stet says who may see it. site/ is
the page. Run `stet accept` after changing a saved type.

Staff and admins look after accounts at /people, and get no access to plans. Admins give roles, and
can demote or disable each other.

The page uses Stet's own tables, pickers, dialogs, menus, tabs, tooltips and toasts. It leaves out
three parts that might have fit. Travel times are plain fields and not data_table's grid, which is
made for a keyboard and saves many rows at once, where each time here can be refused by itself. The
chart scrolls and isn't an extra/zoomable, which would start it too small to read on a phone. An
escort is chosen in a plain select, since combobox's SelectField needs ids that are text.

## Putting it online
Stet's pages are experimental, and `stet doc KNOWN.pages` lists their known bugs.

Back up DATA before an upgrade. A release from before plans remembered whom their events are kept from
won't start on what this one has saved. Nor will one from before escorts, once an escort is saved, or one
from before "Updated" lines, once an event has one.

For a hosting service, run `stet release --verify --target x86_64-linux-gnu` and then `stet deploy docker`, which adds a Dockerfile and out/backup. Ship everything in out/, and give it these settings. `stet doc DEPLOY BACKUPS` has the rest.
- HOST=0.0.0.0 serves other machines, and PORT is 8080 by default. HOSTS lists the names that people call it by, separated by commas, such as notes.example.com or a router's nas.lan or nas.fritz.box. The server refuses any other, apart from an address or a local name such as localhost.
- STET_BEHIND_PROXY=https says that a proxy in front of it handles TLS. With no proxy, as on a local network, set it to `none`. Passwords and cookies then travel unencrypted.
- DATA is the folder that it saves in, which has to be on a disk that lasts. After the first start, set DATA_THERE=1, so that it won't start empty if that disk is missing. Back it up with `out/backup --from FOLDER --to NEW_FOLDER`, and never with cp.
- ADMIN_EMAIL and ADMIN_PASSWORD add an admin. Use an address that's yours, since its mail can reset the password. If no admin can sign in, a new address adds another.
- SMTP is the mail relay's HOST:PORT, and SMTP_LOGIN is user:password@HOST if it needs a login. MAIL_FROM is the sender's address, and SITE_URL is where a mail's links lead.
