# Notes

## Open questions for the owner
None.

## Rules that must always hold
1. Every stretch that's too high is on the application, with how much too high it is.
2. Nobody is told to apply for a stretch that's allowed. A fence exactly at the allowed height needs no variance.
3. Where zones overlap, the strictest limit applies.
4. The pieces of a run add up to its entered length, with none counted twice.
5. What the form says always follows from the lot, the runs and the limits as they are now, and every run is on the lot.
6. A measurement is taken as it was typed or else refused. It's never rounded.
7. A saved application is never overwritten, and the village's limits are never lost or replaced by samples.
8. No figure becomes one of the village's limits unless a clerk typed it, or it was read from the village's limits file.
9. No single key loses an unsaved form without a question. `u` asks none, and takes back just one change, even if that's all that the form holds.
10. A reopened form has exactly the resident, lot and runs that were saved, and is judged by today's limits. An application never opens in part, or as an earlier revision.
11. An application's revisions go 1, 2, 3, each made from the one before, and none ever changes. No two applications share a number. Both hold with counters saving at once.
12. A full disk or a power cut during a save leaves the application at its previous revision or at the whole new one. One that the screen called saved is never lost.
13. Taking back a change gives exactly the resident, lot and runs from before it, with the runs in the same order.
14. `u` changes no file.
15. An application's name and address never change unless the clerk was asked, and chose to keep its number.
16. A height over 12' is only taken from a box if it has a unit.
17. Enter in the list opens the application that the clerk chose, or says why it can't, and never opens another.

## Other rules
- The program starts with sample limits, and says so on the screen and on the application until a clerk has saved the village's own.
- While a counter is using the samples, the limits' dialog opens blank. Otherwise it opens with the village's limits, even if their file has gone. A blank box is refused: the cursor goes to the first box that's refused, and nothing is saved. Typed figures count even if they equal the samples.
- A lot is a rectangle, with one driveway at most.
- Every street side has a front yard, so a corner lot has two. All are equally deep.
- A triangle is kept clear wherever two street sides meet, and on each side of the driveway where it meets the street. They're measured from the lot lines, not the curb. A gate across the driveway is between its triangles, so their limit doesn't apply to it.
- Each zone has one height for a solid fence and one for an open fence. A fence is open if it's at least as open as the village's percentage.
- A fence is inside a zone on a lot line or the driveway's edge. It's outside on the back line of a front yard or the long side of a triangle.
- Measurements are whole inches, and bearings are whole degrees. Anything finer is refused. So is anything over 99,999 feet, which keeps the arithmetic exact.
- A height over 12' that's already in the limits file or a record keeps its figure, and its box shows it with a unit.
- Each inch of a run is in the zones that its middle is in. That's exact for a run parallel to a lot line, and puts a slanted run's cuts at the nearest inch.
- A run is on the lot if its end is, to the nearest inch. A run that isn't is refused, and so is a change to the lot that would leave one off it.
- The whole lot's limit applies everywhere, so it also caps a front yard or a corner. If two limits tie, the more specific zone is named.
- A run is cut where the kinds of zone that it's in change. Going from one front yard straight into another makes no cut.
- A zone whose size is 0 doesn't exist. A height limit of 0 allows no fence.
- Each run is judged by itself, so a fence that's entered twice is listed twice.
- Street sides and the driveway's side can't be left blank. The clerk types "none".
- A new run starts where the last one ended, with its height and openness, unless the clerk types over those.
- At 80 by 24, for runs under 10,000' and heights under 100', the columns line up and every figure is whole. Where room is short, a corner is just "street" or "driveway", the zones' heading is "Zone", and a run's ends go below the table's title.
- A fence that needs no variance can be saved too, as a record with nothing to sign.
- A form's first save is revision 1 of the next application number, which is one past the highest of any record or text. A save after a change is the next revision. If nothing has changed, `s` makes no revision, and writes the text again only if it has gone. A text that has been altered is left alone, and `s` says so.
- `s` asks first if the name or the address differs at all from the form's revision, even in case, or if one of the two is blank. The question gives the saved ones, up to five rows of each, and every answer goes back to the form or the draft that it covered.
- At that question, `a` is refused whenever a new form's save would be, and `k` whenever a revision would be. Both are refused if the limits have changed since `s` was pressed. A refusal leaves the form's number as it was.
- A revision counts once its record is written. If its text then can't be, the screen says so, and `s` writes it later. If the disk reports a failure for a record that it did keep, the form is unsaved, and that revision can be opened from the list. Pressing `s` again on an unnumbered form then makes a second application.
- No new revision is saved if the machine's time zone is unknown, or if the record that the form came from is damaged, removed or replaced.
- Under its title, a saved text gives its number, its revision and the office's local date. From revision 2 on it also gives the revision that it replaces, which of the resident, lot, fence and limits differ, and the summary that was saved before. If the one that it replaces used the samples, it says so, whatever limits it uses itself. The draft of a form that has changed says "Not yet saved" there.
- Going from the samples to the village's limits is a change, even with equal figures. Naming the same street sides in another order isn't one.
- A form whose limits differ from its revision's says so, and counts as unsaved. Opening changes no limits and no file. A counter that's using the samples can open an application that was last saved under the village's limits, but can't revise it.
- If a later revision has been saved than the one that a form came from, `s` saves nothing and names it, and the form counts as unsaved.
- The list of applications is read when `o` is pressed, highest number first, and gives each one's result as it was saved, or "samples" if its latest revision used them. It fits 80 by 24, and 2,000 applications take under a second. Enter opens whichever revision is the latest by then, but if the number has been used again for another resident, it says that the chosen application's files have gone.
- A search that's exactly an application's number, with no space or leading zero, puts that one first and chooses it, even if it's damaged or text only. The other matches follow, highest number first.
- If an application fails to open, the list is read again, the search stays as typed, and the reason stays until the clerk changes the search or chooses another row. Unless it's still among the matches, as "damaged" or "text only", the highlight is on a blank row at the top, where Enter does nothing. Up, Down, Page Up, Page Down or the mouse leaves that row. Home and End only move in the search.
- "The applications can't be listed" stays until the clerk leaves the list.
- A text with no record, from before records were kept, is listed as "text only", and holds its number while it's in the folder. An application whose latest revision can't be read is listed as "damaged", and keeps its number. Neither can be opened.
- Deleting a run always asks first. `n`, `q` and opening an application ask if the form isn't saved, and No goes back to the form.
- A change that `u` takes back is a deleted run, or a finished `r`, `l`, `a` or `e` dialog that altered something. Naming the street sides in another order counts here, since the screen shows it. The run that was chosen just before the change is chosen again.
- An edit of the limits is never taken back, and what comes back is judged by today's limits.
- A form that's taken back past a save keeps its number and revision, and is unsaved while it differs from that revision, even if it's blank.
- "Undone: …" or "Nothing to undo" stays until the next change or save. It goes beside what the screen says of saving or of changed limits, and isn't shown with the draft.
- The key help shows `u` just when it would take something back, and takes two rows of 80 columns if all twelve commands are on offer.
- Ctrl-C asks `q`'s question if the form isn't saved, also over a dialog, the draft or another question. A dialog whose boxes have been changed counts as unsaved, even on a blank or a saved form. Yes, or a second Ctrl-C, ends the program with status 130, as the first does if there's nothing to lose. No, or Esc, goes back to just where the clerk was.
- The limits are read again every second, except while this counter is editing them, and the title bar says if they can't be read, or else if they've changed since the last save, new form or opening. They're also read before each save. If that finds a change, nothing is saved until the clerk presses `s` once more. Nothing is saved while they can't be read. If their file is removed, a running counter keeps the limits that it has.
- A damaged limits file stops the program from starting. An edit takes effect once it's saved, and is refused if another counter has saved different limits since its dialog was opened.
