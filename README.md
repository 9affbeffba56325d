# Wedding Weekend

A wedding weekend planner that gives each guest their own itinerary, with cover stories that hide
surprises and still get everyone there on time.

The planner enters places, travel times and guests, and drafts events. Anyone who mustn't know gets a
cover story, which is checked as she types. A chart shows each guest's real and pretend day, with
any clashes and impossible journeys. Guests get their times, journeys and packing list, and those
who are in on a surprise are told what story to keep to. When she presses Reveal, open screens change.

    stet run --watch    # serves it at http://127.0.0.1:8081
    stet prove
    stet test --scripts

These need Node 22.15 or later, and the tests need Chromium. Create an account with the code that's
printed in the terminal, and press **Try a sample**. To be one of its guests, give them an email
address under Guests, and join with that in another browser.

## What's proved
- **Only its planner can change a plan,** in every mutation. The function that opens a whole plan
  refuses anyone else.
- **No mutation saves an unrevealed cover that's late, ends too soon or leaves out something to
  bring,** and a cover with none of those faults passes that check. Turning dates into minutes, and
  keeping the travel time that was typed, are only tested.
- **The itinerary that's made for a guest doesn't change** when the real event behind their cover
  is edited, or when a draft or an event that they aren't going to is added, edited or deleted. It's
  the same as if their cover story were true (src/secrecy.stet).
- **A guest's day passes the check exactly when there's time for each journey in it,** and then
  nothing in it overlaps. A journey with no travel time counts as six hours. Which hours and places
  make up a real or pretend day, and the warnings that the planner is shown, are only tested.

## What's only tested
- That no other call or screen gives a surprise away, and that editing a secret place or its travel
  times doesn't. src/secrecy.tests compares the replies that a guest gets with a surprise and
  without one. How long a reply takes isn't covered.
- The other rules in src/state.stet, which are also checked on every save. One is that an edit can't
  move a guest from a cover to the real event.
- Accounts, and everything on the screens, including stale ones, lost replies and restarts.

## Finding your way
NOTES.md has the rules. share/ has the plan and its checks, which the page and the server both use.
src/ is the server, where state.stet says what's saved and access.stet says who may see it. site/ is
the page. Run `stet accept` after changing a saved type.

Staff and admins look after accounts at /people, and get no access to plans. Admins give roles, and
can demote or disable each other.

The page uses Stet's own tables, pickers, dialogs, menus, tabs, tooltips and toasts. It leaves out
two parts that might have fit. Travel times are plain fields and not data_table's grid, which is
made for a keyboard and saves many rows at once, where each time here can be refused by itself. The
chart scrolls and isn't an extra/zoomable, which would start it too small to read on a phone.

## Putting it online
Stet's pages are experimental, and `stet doc KNOWN.pages` lists their known bugs.

For a hosting service, run `stet release --verify --target x86_64-linux-gnu` and then `stet deploy docker`, which adds a Dockerfile and out/backup. Ship everything in out/, and give it these settings. `stet doc DEPLOY BACKUPS` has the rest.
- HOST=0.0.0.0 serves other machines, and PORT is 8080 by default. HOSTS lists the names that people call it by, separated by commas, such as notes.example.com or a router's nas.lan or nas.fritz.box. The server refuses any other, apart from an address or a local name such as localhost.
- STET_BEHIND_PROXY=https says that a proxy in front of it handles TLS. With no proxy, as on a local network, set it to `none`. Passwords and cookies then travel unencrypted.
- DATA is the folder that it saves in, which has to be on a disk that lasts. After the first start, set DATA_THERE=1, so that it won't start empty if that disk is missing. Back it up with `out/backup --from FOLDER --to NEW_FOLDER`, and never with cp.
- ADMIN_EMAIL and ADMIN_PASSWORD add an admin. Use an address that's yours, since its mail can reset the password. If no admin can sign in, a new address adds another.
- SMTP is the mail relay's HOST:PORT, and SMTP_LOGIN is user:password@HOST if it needs a login. MAIL_FROM is the sender's address, and SITE_URL is where a mail's links lead.
