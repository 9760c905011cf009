# Fence Variance Application
This is a full-screen terminal program for a village clerk's counter. A resident brings a sketch of a fence, and the clerk enters the lot and each straight run of the fence. The program cuts each run wherever it enters a front yard or a corner that's kept clear for drivers, and checks each piece against the village's limits. It then drafts an application for a variance, meaning an exception, which lists each stretch that's too high, and by how much.

## Your first application
Build the program, and start it in a terminal of at least 80 by 24. Always start it in the same folder, since it keeps its files there.

    stet build
    tmp/main

Each of the first four steps opens a dialog. Press Enter after each answer.

1. **Enter the village's limits.** Press `v`, and answer `50`, `6`, `6`, `25`, `3'6`, `4`, `30`, `2'6`, `3`, `10`, `2'6` and `3`. These say when a fence counts as open, how large each zone is, and how high a solid or an open fence may be there. They're kept for every later form, so at a real counter, type your own village's figures.
2. **Enter the resident.** Press `r`, and answer `Village Library` and `12 Elm Street`.
3. **Enter the lot.** Hold the sketch with north at the top. Press `l`, and answer `100`, `150`, `S W`, `S`, `60` and `12`. That's a corner lot of 100' by 150', with a 12' driveway on its south side, 60' from the west lot line.
4. **Add a run of fence.** Press `a`, and answer `0`, `0`, `E`, `100`, `3'6` and `0`. That's a solid fence, 3'6" high, which starts at the southwest corner and heads east for 100'. The screen shows its pieces:

   ```
      From      To  Length Limit Excess Strictest zone
        0'     30'     30'  2'6"     1' street corner
       30'     50'     20'  3'6"     ok front yard
       50'     60'     10'  2'6"     1' driveway corner
       60'     72'     12'  3'6"     ok front yard
       72'     82'     10'  2'6"     1' driveway corner
       82'    100'     18'  3'6"     ok front yard

   A variance is needed for 3 stretches, 50' in all.
   ```

5. **Read the draft, and save it.** Press `p` and then `s`. The screen says "Saved as fence-applications/application-1.txt".
6. **Print that file,** which is plain text, for the resident to sign. Press Esc to leave the draft, and then `n` for the next resident or `q` to quit.

Until the village's limits have been entered, the program uses sample ones, says so on the screen, and marks each draft "NOT FOR FILING".

## Keys
| Key | What it does |
|-|-|
| `r` | Enters the resident's name and address. |
| `l` | Enters the lot's size, street sides and driveway. |
| `a`, `e`, `d` | Adds, edits or deletes a run. Up and Down choose one, and deleting asks first. |
| `u` | Takes back the last change to the resident, lot or runs, with no question. Each further `u` takes back the one before, as far as where the form was begun or opened. |
| `p` | Shows the draft application. Esc goes back. |
| `s` | Saves the form as a new application, or as its next revision if it has changed. |
| `o` | Lists the applications. Type part of a number, name or address to narrow the list. Up and Down choose, Enter opens and Esc goes back. |
| `v` | Edits the village's limits. |
| `n`, `q` | Starts a new form, or quits. Both ask first if the form isn't saved, as opening does. |
| Ctrl-C | Quits from anywhere. If anything typed isn't saved, even in an open dialog, it asks first, and a second Ctrl-C means yes. |

Command letters, and the answers to a question, work in either case. Text in a box keeps the case that it's typed in.

In a dialog, typing replaces what a box holds. To change just part of it, begin with Left, Right or Backspace. Enter goes to the next box and finishes after the last, Ctrl-S finishes at once, and Esc cancels.

Type a length as `6`, `6.5`, `6'6"` or `78"`. A bare number means feet, but a height over 12 is refused unless it has a unit, so type `42"` for inches or `42'` for feet. A run starts some distance from the west and south lot lines, and heads toward a compass point, or at a bearing in degrees.

## Revising an application
A form's first save is revision 1 of the next application number, as in `application-7.txt`. To revise it later, open it with `o`, make the change and press `s`. That writes `application-7-rev-2.txt`, which says what it replaces and what changed. A reopened form is judged by today's limits.

If the name or the address has changed, `s` says whose application it is, and asks first. `a` saves the form as another application with the next number, and leaves the earlier one alone. `k` keeps the number and saves the next revision, as for a misspelled name. `n` or Esc saves nothing.

Counters that are started in the same folder share the limits and the applications. If another counter has saved a later revision meanwhile, `s` is refused and names it. Press `o` to open that one, and make the change again.

An application that was last saved under the sample limits is listed as "samples", and its next revision says that they were used.

## Which files must stay
**Keep `fence-limits.json` and everything in `fence-records/`,** unedited, and back them up. Applications are reopened from those records, which also hold their numbers. An application whose latest record can't be read is listed as "damaged". It keeps its number, but can't be opened.

The texts in `fence-applications/` can be moved away once they're printed. To get the latest one back, open the application and press `s`, which works so long as the limits haven't changed. An earlier revision's text can't be written again.

Texts from before there were records are listed as "text only", and can't be opened. Leave the highest-numbered one in place until a new application has been saved, so that its number isn't used again.

## What to watch for
- Closing the terminal loses an unsaved form, with no question. Holding `u` down does too, since there's no redo.
- Each run is judged by itself, so a fence that's entered twice is counted twice.
- A fence on the driveway's edge is in its corner, but a gate, or a fence just an inch inside the driveway, is outside both corners.
- A search takes spaces and apostrophes literally. `hall` with a space after it doesn't find "Grange Hall", and `o'brien` doesn't find a pasted "O’Brien".
- Nothing warns that the limits file has gone. A running counter keeps its limits, but the next one starts with the samples. To write the file again, press `v` and Ctrl-S at a counter that still has them.
- Renaming or copying a text inside its folder can upset the numbers. A text named `application-20270108.txt` makes the next number 20270109, and a copy that's named as a later revision makes its application "damaged" while it's there.
- If a revision's record and text are both removed, the program can't tell that it ever existed, and may use its number again.
- If the record of an open application is damaged, `s` can't save its next revision. Enter it again as a new form.
- After "NO TEXT TO PRINT", the form is on record, so `q` asks nothing. Press `s` again to get the text before you quit.
- At 80 by 24, the message from an undo can cut off the end of a file's name, and a long message can crowd out the table of runs.

## What's proved, and what's only tested
What's proved holds for every input, and what's tested has been tried on examples or on random cases. The proofs are about what the program works out, and they don't rule out a crash. What each key does, what the screen shows, and the naming, reading and writing of files are only tested.

### The form holds what you typed
**Proved.** A length that's accepted is exactly what its box says, and a height over 12' is only accepted with a unit. Each length and percentage goes to the right part of the lot, run or limits. A run is kept just if all of it is on the lot, to the nearest inch. Adding, editing or deleting a run leaves the lot and the other runs as they were, and changing the lot or the limits loses no run. A dialog that's refused changes nothing.

**Only tested.** The name, address, sides and heading are read correctly, and a dialog with no mistake is accepted. The name and address are kept through other changes. A driveway fits on its street side, which the program also checks as it runs.

### The application lists the right stretches
**Proved.** The zones lie where NOTES.md says, and a run that's parallel to a lot line is placed exactly. The pieces of a run add up to its length, with no inch counted twice, and they always follow this counter's lot, runs and limits. Each inch is judged at its middle, by the strictest limit there for a fence of its openness. Every inch that's too high is in exactly one stretch of its run, with the right excess, and no other inch is in any. So a fence exactly at the allowed height needs no variance. The draft has one paragraph for each stretch, and its summary is made from their count and total length. It says that no variance is needed exactly when there are none.

**Only tested.** A slanted run is placed correctly, and the right zone is named in a tie. The words and figures in the printed text and in the screen's tables agree with a separate model, which surveys a fence inch by inch. The tables fit at 80 by 24.

### The limits are the village's
**Proved.** A counter starts with the samples just if it finds no limits file. Its limits then only change to agree with what it has read from that file or saved there. Under the samples, the limits' dialog opens blank, and the draft has a paragraph that says "NOT FOR FILING". A blank box is never read as a figure. The limits file is read just before each save, and nothing is saved if it can't be read or holds other limits, or if the limits have changed since `s` asked its question. Another counter can still edit them between that reading and the save.

**Only tested.** The screen follows another counter's edit within a second, unless the limits' own dialog is open. That dialog holds the village's figures once there are some. The limits survive a full disk, a power cut and two counters' edits. A result from the samples is marked in the list and in the next revision. A damaged limits file is refused, since its figures are checked whenever it's read.

### What's saved stays saved
**Proved.** No save of an application uses a call that replaces a file. A saved revision has the form's resident, lot, runs and limits. It's revision 1 for a new application, the same revision if nothing has changed, and otherwise the next one. Comparing two revisions finds exactly which of those four parts differ. A save is only reported as saved if neither its record nor its text failed, and a new revision only if this save created its record. An application's name and address only change if the clerk was asked, and chose to keep its number. A revision under the village's limits is never followed by one under the samples.

**Only tested.** A good save isn't refused, and it gets the right number and date. Its text, and its result in the list, belong to the form that was saved, and an altered text is pointed out. Counters that save at the same time each get a number of their own, and their revisions follow one another with no gap. A full disk or a power cut leaves the previous revision or the whole new one, and loses none that was called saved.

### The application that you chose is the one that opens
**Proved.** A search that's exactly a listed application's number puts that one first. Opening a row that was listed as whole gives the application with that number, or else leaves the form alone and goes back to the list with a reason. A reopened form has exactly the resident, lot and runs of the record that was read, and an undamaged record never reads back as anything but what was saved. Listing and opening write no file, and keep the counter's limits.

**Only tested.** A whole application does open, and at its latest revision. One that's "damaged" or "text only" is refused, and so is one whose number has gone to another resident. Damage is noticed, since each record's checksum, name and runs are checked whenever it's read. The list has the right rows in the right order, and shows 2,000 applications within a second.

### A slip doesn't lose your work
**Proved.** Each change to the resident, lot or runs can be undone, and a dialog that alters none of them isn't a change. Undo gives back exactly the resident, lot and runs from before, with the same run chosen. It keeps today's limits and the form's number, and uses no file. A form that's just been cleared or opened has nothing to undo. A form only counts as saved if its revision has its resident, lot, runs and limits.

**Only tested.** No single key loses an unsaved form without a question, except that `u` takes back its last change. Answering no to Ctrl-C changes nothing. A form counts as saved again once it's back at its last save.

## For programmers
AGENTS.md has a map of the source, and NOTES.md has the rules that must always hold and the finer points of behavior. To check a change, run `stet prove --thorough` and then `stet test --thorough --scripts`.
