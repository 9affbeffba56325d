# Wedding Weekend

This web app plans a wedding weekend that has surprises in it. The planner enters the places, the travel
times, the guests and the events, and each guest signs in to read their own itinerary and packing list.

A guest who mustn't know about an event is given a *cover story*, a harmless event to read in its place.
That guest is the cover's *reader*, and a friend who's in on it can be the *escort* who brings them. The app
only accepts a cover that gets its readers to the real event on time, with all that they need. It warns the
planner of clashes and impossible journeys, and she reveals each surprise with a button.

## Try it
You need Stet, and Node 22.15 or later. Start the app from this folder:

    stet run --watch

1. When it prints `Open http://127.0.0.1:8081`, go there and press **Create an account**.
2. Enter `ann@example.com`, `Ann` and `a-long-password`, and press **Join**. No mail is sent, so copy the code
   from under "Your code to join" in the terminal, and press **Join** again.
3. Press **Try a sample**. You're now the planner of Nora and Sam's wedding, which has a "Sunset cruise" on Friday.
4. Open **Guests**, and press **Itinerary** beside Nora. She has no cruise. Her cover story is "Manicure, then
   supper outside", at Willow Spa from 5:15 pm.
5. Open **Surprises**, press **Reveal** on "Sunset cruise", and then press **Reveal it**.
6. Open Nora's itinerary again. It now has the cruise, which says "Surprise! Forget “Manicure, then supper
   outside”. If you're at Willow Spa, leave by 6:15 pm."

To watch that happen as Nora, give her an email address under **Guests**, and join with it in another browser.
For a real wedding, press **Plan a weekend** on the first screen, and send your guests the link from **Guests**.
You can print an itinerary for anyone who has no address.

## Limits
- A weekend has one planner. She sees all of it, so she can't be surprised in it.
- One person can plan 20 weekends. Each can have 250 guests, 30 places and 100 events, and an event can have 6 covers.
- There are no time zones, so times are those on the wedding's clocks. On the night that those go forward, a cover
  can be accepted that's up to an hour late. Only an event's "Updated" line goes by the reading device's zone.
- Unsaved changes stay in the browser that they were typed in, so Publish can't ask about them on another device.
- Guests aren't mailed, or asked to accept. Anyone can join and put a weekend of any name on anyone's home screen.
  It doesn't say who planned it, and its guest can't remove it.
- There are no quotas. One account can store about 120 MB. A save of the largest weekend takes about 0.3 s, and
  other people's saves wait for it.

These faults are known:
- The chart says that nobody is going to anything on a day whose only event has a lead-in from the night before.
- A revealed surprise whose cover was removed is headed "For Nobody yet", and "Hide again" hides nothing.
- A cover that's removed in the form before the reveal, and saved after it, takes its readers off the event.
- A comma ends a thing to bring, so `$1,000 in cash` becomes two.
- An open question about removing a guest doesn't mention an escort's duty that another tab has just added.
- Publish doesn't ask about a name that was only typed, and never picked. Nor does it ask about a clash that
  begins while one of its questions is open.

## What's proved
`stet prove` proves these rules of the server, and of the checks that it shares with the page. The proofs leave
out a call that crashes, and trust Stet's libraries for storage, the calendar and who is signed in.

- **Plans are private.** Only its planner can open or change a plan. Someone gets an itinerary exactly when their
  account's address is on the guest list, and it's the one that the planner previews for that guest.
- **Surprises stay hidden.** A reader's itinerary is the same as if their story were true. Nothing that a guest is
  sent for their itinerary, packing list or home screen changes when the planner edits a draft, an event that they
  aren't going to, a place that they haven't been told of, or an unrevealed surprise whose story stays the same.
- **Telling a reader takes agreement.** Once a cover is published, no save gives the unrevealed event to one of its readers,
  or to an address that they've had since, unless the planner's agreement comes with it. This doesn't protect someone
  who was only a reader in a draft, or who's removed and added again without an address that they had.
- **Reveal opens just the chosen event,** and no edit reveals one. The planner can always reveal a published
  surprise, if her screen is up to date and the plan keeps the rules that are checked on every save.
- **Covers work.** Every saved, unrevealed cover starts early enough for the journey, lasts until it's time to set off,
  and lists everything to bring. Any cover that does all three passes that check. Another event may still keep a
  reader from their cover, and that's only a warning.
- **Escorts get their readers there.** An escort is in on the surprise, and has just one of its covers. From
  Publish to Reveal, their itinerary has them meet during the cover, and set off in time to arrive just as the event starts.
- **Itineraries are complete.** Each has its guest's published and revealed events, earliest first, and nothing else
  but an escort's steps. The packing list has exactly the things that the itinerary says to bring.
- **"Updated" times are true.** An event only gets a new one from a save that edits it, and that's the time of the save.
- **The planner is warned** of every overlap and each impossible journey to a guest's next event, on their real and
  pretend days, with and without the drafts. She's also warned of each unrevealed cover at another place that has no
  escort. No warning names a guest who doesn't have that problem. A cover's verdict, in the event's form, is given a
  warning whenever its reader or escort has one about that event.

The other rules in src/state.stet aren't proved, but are checked on every save. For example, an event has to be at one
of the weekend's places and for people on its guest list, and no two guests can have the same address.

## What's only tested
`stet test --scripts` runs the tests, which need Chromium.

- No screen is proved. So it's only tested that a form sends what was typed, that a warning or a verdict is shown and
  rightly worded, and that the page asks before it publishes, or sends the planner's agreement.
- That a good save is accepted is only tested, apart from Reveal. So are the limits on a weekend's size.
- An itinerary's "leave by" times and "Don't tell" notes are only tested, and so are an escort's note after the reveal
  and the "Updated" time that a newly added reader gets.
- It's only tested that edits to the guest list, and the app's other calls, give no surprise away. Nothing covers how
  long a reply takes, or when a page is told to refresh.
- Accounts, lost replies, restarts and the upgrade of the oldest saved weekends are only tested.

## Finding your way
NOTES.md has the detailed rules. share/ has the plan and its checks, which the page and the server both use. site/ is
the page. src/ is the server, where state.stet says what's saved and access.stet says who may see it. Most claims are
beside their code, and the longer proofs are in share/proofs/ and src/proofs/. Each .tests file has one subject.
Run `stet accept` after changing a saved type.

The page uses Stet's own tables, pickers, dialogs, menus, tabs, tooltips and toasts. It leaves out
three parts that might have fit. Travel times are plain fields and not data_table's grid, which is
made for a keyboard and saves many rows at once, where each time here can be refused by itself. The
chart scrolls and isn't an extra/zoomable, which would start it too small to read on a phone. An
escort is chosen in a plain select, since combobox's SelectField needs ids that are text.

## Putting it online
Stet's pages are experimental, and `stet doc KNOWN.pages` lists their known bugs.

For a hosting service, run `stet release --verify --target x86_64-linux-gnu` and then `stet deploy docker`, which adds a Dockerfile and out/backup. Ship everything in out/, and give it these settings. `stet doc DEPLOY BACKUPS` has the rest.
- HOST=0.0.0.0 serves other machines, and PORT is 8080 by default. HOSTS lists the names that people call it by, separated by commas, such as notes.example.com or a router's nas.lan or nas.fritz.box. The server refuses any other, apart from an address or a local name such as localhost.
- STET_BEHIND_PROXY=https says that a proxy in front of it handles TLS. With no proxy, as on a local network, set it to `none`. Passwords and cookies then travel unencrypted.
- DATA is the folder that it saves in, which has to be on a disk that lasts. After the first start, set DATA_THERE=1, so that it won't start empty if that disk is missing. Back it up with `out/backup --from FOLDER --to NEW_FOLDER`, and never with cp.
- ADMIN_EMAIL and ADMIN_PASSWORD add an admin. Use an address that's yours, since its mail can reset the password. If no admin can sign in, a new address adds another.
- SMTP is the mail relay's HOST:PORT, and SMTP_LOGIN is user:password@HOST if it needs a login. MAIL_FROM is the sender's address, and SITE_URL is where a mail's links lead.

Back up DATA before an upgrade, since an older release may not start on what a newer one has saved.

Staff and admins look after accounts at /people, and get no access to plans. Admins give roles, and can demote or
disable each other.
