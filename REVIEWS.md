# Reviews

## 2027-01-08, at 581c4d8
The examples use the tests' small wedding: Nora, Sam and Bo are guests, and the Inn is 15 minutes from
the Spa and 30 from the Pier. "The cruise" is on Saturday, June 12, from 18:00 to 21:00 at the Pier. Bo
is in on it, and Nora reads "Drinks", from 17:00 to 19:00 at the Inn.

### What was tried
The built server, by its calls and in Chromium:
- a visitor, a stranger and a guest making the planner's calls; odd addresses and text; the years 0 to 9999
- twenty saves at once, a kill and a restart, a slow network, and a form whose event changed under it
- half-written events through a reload, a removed guest or place, a jump to another weekend and a sign-out
- hidden edits under a reader's open page, which fetched and redrew nothing; a reveal, and hiding it again
- "Updated" lines in Kathmandu; a phone; printing in dark mode, and with a secret in an error on the screen
- 250 guests and 100 events, where a screen opens in 0.3 to 2.4 s, even with 1,100 warnings.

No bug turned up in the server or in the "Updated" lines. Two did on the planner's screens.

### Bugs
**1. A reader's name that's typed but not picked is dropped without a word, and they're shown the surprise.**
- *Input:* in New event, enter the cruise and press "Add everyone else". Add the cover "Drinks", with Bo as
  its escort. In "Cover 1 is told to", type `Nora`, Enter, `Sam`, and then press Tab or click the next field.
  Press "Save draft", and then "Publish".
- *Right answer:* Sam becomes a reader, or the save stops at that field. His whole name is in the box for
  those who mustn't know as she saves, and "Things to bring", which looks the same, does keep text that's
  left like that.
- *What it did:* "Sam" stayed in the box, the verdict said "This works", and neither Save nor Publish asked
  anything. Sam's itinerary had "Cruise" at the Pier, and "Don't tell Nora!". Editing a saved event drops
  the name too.

**2. The chart says that nobody is going to anything on a day when they are.** This is minor.
- *Input:* publish "Stars" at the Pier on Sunday, June 13, from 00:15 to 01:00. Nora reads "Party", at the Inn
  on Saturday from 22:00 to 00:00, and Bo is her escort. Under Checks, choose Sunday.
- *Right answer:* Nora and Bo are both going to Stars on Sunday. NOTES.md lets the chart draw it under
  Saturday, but Sunday mustn't deny it.
- *What it did:* it said "Nobody is going to anything on this day yet."

### For the owner to decide
Each of these was seen. They're as README.md or NOTES.md has them, or look deliberate, but could hurt someone.
1. **Should a draft's readers be protected?** Save the cruise as a draft. Remove its cover, press "Add everyone
   else", save and publish. Nora sees the cruise, and nothing asks first.
2. **Should a reader with no address be remembered?** Make Gran, who has none, the published cruise's reader.
   Remove her from the guest list, add her again, and press "Add everyone else" on the cruise. It's saved
   with no question, and the itinerary to print for her has the cruise.
3. **Should a cover be accepted if another event keeps its reader from it?** With Nora at the Spa from 16:00 to
   18:30, Drinks is accepted with a warning, though she'd miss the boat. If she's there from 17:10, the verdict
   even says "This works", with the clash listed below it. SPEC.md accepts a cover only if it gets its reader
   there on time.
4. **Should an escort be told when their meeting moves?** Make Bo the escort, and then start the cover at 15:00
   with him "There from the start". He's due two and a half hours sooner, and nothing on his itinerary says
   "Updated". The ticket gives a step no line, and the real event hasn't changed.
5. **Should a reader who's told the truth be told of the change?** Move Nora to the cruise's guests, and press
   "Tell them". Her entry changes its name, place and hours, with no "Updated" line and no "Surprise!".
6. **Should removing a cover go by the stage at the save?** Press Remove on the cover, and leave the form unsaved.
   Reveal the cruise, open the form again and save. Nora is taken off her own surprise.
7. **Should a weekend have a time zone?** In New York on March 14, 2027, a cover that starts at 01:55 at the Inn is
   accepted for 03:15 at the Pier. That's 20 minutes later, and its escort is told to set off at 2:45 am, which
   never comes.
8. **Should a comma always end a thing to bring?** `$1,000 in cash` is saved as two things. Guests read
   "$1, 000 in cash", and are asked to pack "$1" and "000 in cash".
9. **Should strangers be held back?** Anyone can put a weekend of any name on a guest's home screen, even a second
   "Nora & Sam". A new account stored 5.6 MB in one of its 20 weekends, and its saves held up another planner's
   Reveal for 0.3 s.
10. **Does the worst weekend matter?** With 250 guests at 100 events that are all at the same hour, the schedule,
    the checks and an event's form each took 45 to 62 s to open. No real weekend is like that.

## 2027-01-08, a second look, at 435b65b
The examples use the same small wedding. The code hasn't changed since the review above.

### What was tried
The built server, by its calls and in Chromium:
- upgrades from four earlier releases, three of them with a guest's page and a half-written event left open
- data files that were cut short, changed or missing, and two servers on one folder. It refused to start
  or had the latest save, except on a log that was cut after a kill, where it started without the lost part.
- accounts: odd addresses, another address's code, invitations, reset links, disabling, and 80 guests joining
- signing out with a second tab open, offline, and then pressing Back; a session that ends; plain HTTP
- a reveal and ticks while offline; one event edited on two devices; the tables and pickers by keyboard
- 6,000 random saves, with no crash. No refusal changed an itinerary, and no edit to the guest list changed
  that of another guest who wasn't in on a surprise.
- a reader's reply times, which were 2.1 ms with a surprise or without, and 0.06 ms more with 60 hidden events
- four other locales, and printing 20 entries.

Backups weren't tried, since `stet deploy` needs a tool that wasn't installed.
No bug turned up in the server or on a guest's screens. Four did on the planner's.

### Bugs
**1. A half-written event is erased when the planner's session ends, though she never signed out.**
- *Input:* in New event, enter a name, a place, hours and details, and leave the site without saving. Change
  the password on another device. Come back on the first, sign in, and open New event.
- *Right answer:* the form has what she typed, as it does if the session is still going. NOTES.md says that it
  "stays on the planner's device until she saves it, cancels it or signs out".
- *What it did:* the form was blank, and the text was gone from the device. A notice said only "Your last change
  may not have been saved before you left. Please check." The server's log says that every session also ends
  30 days after its sign-in, which wasn't tried.

**2. Typing a guest's whole name and Enter picks someone else, so the surprise is shown to the wrong person.**
- *Input:* add the guests Joanna and then Ann. In New event, enter the cruise and press "Add everyone else". Add
  the cover "Drinks", with Bo as its escort. In "Cover 1 is told to", type `Ann` and Enter. Save, and publish.
- *Right answer:* Ann is the reader. That's exactly her name, and no two guests can have the same one.
- *What it did:* it picked Joanna. The form did show her name, but nothing asked, and the verdict said "This
  works". Ann's itinerary had "Cruise", with a note to keep it from Joanna.

**3. Moving a surprise to an earlier day gives warnings that make no sense.** This is minor.
- *Input:* publish the cruise, and "Lunch" for Nora at the Inn on Saturday from 12:00 to 17:30. In the cruise's
  form, change only the real event's day, to Friday, June 11.
- *Right answer:* it says that the cover is on the wrong day, and that Lunch overlaps nothing on Friday.
- *What it did:* it said "The lead-in to “Lunch” and “Cruise” overlap by -20 hr", though Lunch has no lead-in. The
  verdict and Save's refusal both said "It has to start by 5:30 pm", with no day, of a cover that starts at 5:00 pm.

**4. A revealed surprise is "For Nobody yet" once its cover is removed.** This is minor.
- *Input:* reveal the cruise, remove its cover in the form, save, and open Surprises.
- *Right answer:* it names Nora, who is still going and has had her surprise, or it leaves that line out.
- *What it did:* the card was headed "For Nobody yet".

The first review's bug 1 has another way in. Type a name that matches nobody, such as `Smm` or `Sam, Bo`, in
"Cover 1 is told to", and press Enter. That saves the published event without them, and leaves the form with no message.

### For the owner to decide
Each of these was seen.
1. **Should Publish mention an unsaved cover?** Save the cruise as a draft for everyone, with no cover. Edit it, and
   write Nora's cover until the verdict says "This works". Press Schedule in the top bar, and then Publish. Nora sees
   the cruise. The cover is still waiting in the form, but neither the schedule nor Publish says so.
2. **Should "Hide again" be offered when there's no cover to go back to?** In bug 4, press it. The card leaves Surprises
   with no message, as if that had worked, and Nora still has the cruise.
