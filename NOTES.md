# Notes

## Open questions for the owner
None.

## Rules that must always hold
1. Every stretch that's too high is on the application, with how much too high it is.
2. Nobody is told to apply for a stretch that's allowed. A fence exactly at the allowed height needs no variance.
3. Where zones overlap, the strictest limit applies.
4. The pieces of a run add up to its entered length, with none counted twice.
5. What the form says always follows from the lot, the runs and the limits as they are now, and every run is on the lot.
6. A measurement is taken as it was typed or else refused. It's never rounded.
7. A saved application is never overwritten, and the village's limits are never lost or replaced by samples.
8. No figure becomes one of the village's limits unless a clerk typed it, or it was read from the village's limits file.
9. No single key loses an unsaved form without a question. `u` asks none, and takes back just one change, even if that's all that the form holds.
10. A reopened form has exactly the resident, lot and runs that were saved, and is judged by today's limits. An application never opens in part, or as an earlier revision.
11. An application's revisions go 1, 2, 3, each made from the one before, and none ever changes. No two applications share a number. Both hold with counters saving at once.
12. A full disk or a power cut during a save leaves the application at its previous revision or at the whole new one. One that the screen called saved is never lost.
13. Taking back a change gives exactly the resident, lot and runs from before it, with the runs in the same order.
14. `u` changes no file.
15. An application's name and address never change unless the clerk was asked, and chose to keep its number.
16. A height over 12' is only taken from a box if it has a unit.
17. Enter in the list opens the application that the clerk chose, or says why it can't, and never opens another.

## Other rules
These are the ones that neither SPEC.md nor README.md gives.

### Zones
- A lot is a rectangle, with one driveway at most. Every street side has a front yard, and all are equally deep.
- A triangle is kept clear wherever two street sides meet, and on each side of the driveway where it meets the street. They're measured from the lot lines, not the curb.
- A fence is inside a zone on a lot line. It's outside on the back line of a front yard or the long side of a triangle.
- A fence is open if it's at least as open as the village's percentage. The whole lot's limit applies everywhere, so it also caps a front yard or a corner. If two limits tie, the more specific zone is named.
- A zone whose size is 0 doesn't exist. A height limit of 0 allows no fence.
- A run is cut, at the nearest inch, where the kinds of zone that it's in change. Going from one front yard straight into another makes no cut.

### Dialogs and the screen
- Measurements are whole inches, and bearings are whole degrees. Anything finer is refused. So is anything over 99,999 feet, which keeps the arithmetic exact.
- A height over 12' that's already in the limits file or a record keeps its figure, and its box shows it with a unit.
- Street sides and the driveway's side can't be left blank, so the clerk types "none". A change to the lot that would leave a run off it is refused.
- A new run starts where the last one ended, with its height and openness, unless the clerk types over those.
- At 80 by 24, the list fits, and for runs under 10,000' and heights under 100', the tables' columns line up and every figure is whole. Where room is short, a corner is just "street" or "driveway", the zones' heading is "Zone", and a run's ends go below the table's title.

### The limits
- All twelve of the limits' boxes need a figure. The cursor goes to the first box that's refused, and nothing is saved. An edit takes effect once it's saved, and is refused if another counter has saved different limits since its dialog was opened.
- Typed figures are the village's even if they equal the samples, and going from the samples to them is a change of limits.
- The title bar says if the limits can't be read, or else if another counter has changed them since the last save, new form or opening. If the reading before a save finds a change, the clerk has to press `s` once more. A damaged limits file stops the program from starting.

### Saving
- The next application number is one past the highest of any record or text. A fence that needs no variance can be saved too, with nothing to sign.
- Under its title, a saved text gives its number, its revision and the office's local date. From revision 2 on it also gives the summary that was saved before. The draft of a form that has changed says "Not yet saved" there.
- A form is unsaved while it differs from its revision, even if it's blank, or once its save has been refused. If its limits differ, the screen says so. Naming the same street sides in another order is no difference.
- `s` asks about the number if the name or the address differs at all, even in case or by being blank. The question gives the saved ones, up to five rows of each. `a` is refused whenever a new form's save would be, and `k` whenever a revision would be. A refusal leaves the form's number as it was.
- No new revision is saved if the machine's time zone is unknown, or if the record that the form came from has been removed or replaced. A counter that's using the samples can open an application that was last saved under the village's limits, though it can't revise it.
- A revision counts once its record is written. A text that has been altered is left alone, and `s` says so. If the disk reports a failure for a record that it did keep, the form is unsaved, and that revision can be opened from the list. Pressing `s` again on an unnumbered form then makes a second application.

### The list
- The list is read when `o` is pressed, highest number first, and gives each result as it was saved. A search that's exactly an application's number, with no space or leading zero, chooses that one, even if it can't be opened.
- Enter opens whichever revision is the latest by then. If the number has been used again for another resident, it says that the chosen application's files have gone.
- If a row that looked whole fails to open, the list is read again. After any refusal, the search stays as typed, and the reason stays until the clerk changes the search or chooses another row. "The applications can't be listed" stays until the clerk leaves the list.
- Unless a refused application is still among the matches, as "damaged" or "text only", the highlight is on a blank row at the top, where Enter does nothing. Up, Down, Page Up, Page Down or the mouse leaves that row. Home and End only move in the search.

### Undo and questions
- `u` can go back past a save, and `s` then writes the next revision. It also takes back a new order of the street sides, since the screen shows that.
- "Undone: …" or "Nothing to undo" stays until the next change or save. It goes beside what the screen says of saving or of changed limits, and isn't shown with the draft. The key help shows `u` just when it would take something back, and takes two rows of 80 columns if all twelve commands are on offer.
- No, or Esc, goes back to the form from a question about deleting, opening, a new form or `q`. From Ctrl-C's question it goes back to just where the clerk was, even in another question. Every answer to the question at `s` goes back to the form or the draft that it covered.
- Ctrl-C asks in `q`'s words, and ends the program with status 130, whether or not it had to ask.
