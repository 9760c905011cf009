# Fence Variance Application
A full-screen form for a village clerk's counter. Enter a lot and a proposed fence, and it cuts each run wherever it enters a front yard or a corner that's kept clear for drivers. It then drafts an application for a variance, which lists each stretch that's too high, and by how much. A saved application can be reopened, and its changes saved as dated revisions.

    stet build
    tmp/main

It needs a terminal of 80 by 24. Always start it in the same folder, since it keeps the village's limits there in `fence-limits.json`, its applications in `fence-records/`, and their texts for printing in `fence-applications/`. **Press `v` and enter all twelve of the village's limits first.** Until then it uses sample ones, and marks each draft "not for filing". An application that was last saved under them is listed as "samples", and its next revision says that they were used. Counters that are started in the same folder share the limits and the applications, and take up each other's edits.

## Keys
| Key | What it does |
|-|-|
| `r` | Enters the resident's name and address |
| `l` | Enters the lot's size, street sides and driveway |
| `a`, `e`, `d` | Adds, edits or deletes a run. Up and Down choose one |
| `u` | Takes back the last change to the resident, lot or runs, with no question. Each further `u` takes back the one before, as far as where the form was begun or opened. There's no redo |
| `p` | Shows the draft application. Esc goes back |
| `s` | Saves the form as a new application, or as its next revision if it has changed. If the name or address has changed, it asks which |
| `o` | Lists the applications. Type to narrow the list, Up and Down choose, Enter opens and Esc goes back. Typing just an application's number chooses that one |
| `v` | Edits the village's limits |
| `n`, `q` | Starts a new, unnumbered form, or quits. Both ask first if the form isn't saved, as opening does |
| Ctrl-C | Quits from anywhere. If anything typed isn't saved, it asks first, and a second Ctrl-C means yes |

Command letters, and the answers to a question, work in either case. Text in a box keeps the case that it's typed in.

In a dialog, typing replaces what a box holds. To change just part of it, begin with Left, Right or Backspace. Enter goes to the next box and finishes after the last, Ctrl-S finishes at once, and Esc cancels.

**Closing the terminal loses an unsaved form,** with no question.

Hold the sketch with north at the top. A run starts some distance from the west and south lot lines, and heads toward a compass point, or at a bearing in degrees. Type a length as `6`, `6.5`, `6'6"` or `78"`.

In a height's box, a bare 12 or less still means feet. A larger number is refused unless it has a unit: type `42"` for inches or `42'` for feet.

## Revisions, and which files must stay
A form's first save is revision 1 of the next application number, as in `application-7.txt`. Saving after a change writes `application-7-rev-2.txt`, which says what it replaces and what changed. A reopened form is judged by today's limits. `u` can take back a change that has been saved: the form keeps its number, and `s` then writes the next revision. If another counter has saved a later revision meanwhile, `s` is refused: press `o` to open that one, and make the change again.

If the name or the address differs from the form's revision, `s` says whose application it is, and asks first. `a` saves the form as another application with the next number, and leaves the earlier one alone. `k` keeps the number and saves the next revision, as for a misspelled name. `n` or Esc saves nothing.

**Keep `fence-limits.json` and everything in `fence-records/`,** unedited, and back them up. Applications are reopened from those records, which also hold their numbers. If a record is removed and its text has gone too, the program can't tell that the revision ever existed.

The texts in `fence-applications/` can be moved away once they're printed. To get the latest one back, open the application and press `s`, which works so long as the limits haven't changed.

Texts from before there were records are listed as "text only", and can't be opened. Leave the highest-numbered one in place until a new application has been saved, so that its number isn't used again.

## An example
With the sample limits, press Enter after each answer:
1. Press `l`, and answer `100`, `150`, `S W`, `S`, `60` and `12`. That's a corner lot with a driveway on its south side.
2. Press `a`, and answer `0`, `0`, `E`, `100`, `3'6` and `0`. That's a solid fence along the south lot line.

```
   From      To  Length Limit Excess Strictest zone
     0'     30'     30'  2'6"     1' street corner
    30'     50'     20'  3'6"     ok front yard
    50'     60'     10'  2'6"     1' driveway corner
    60'     72'     12'  3'6"     ok front yard
    72'     82'     10'  2'6"     1' driveway corner
    82'    100'     18'  3'6"     ok front yard

A variance is needed for 3 stretches, 50' in all.
```

## What's proved
The proofs are about what the program works out. They don't rule out a crash, and they leave three jobs that are only tested:
- **Keys and the screen:** what each key does, typing into a box, and showing the labels, tables, map and messages.
- **The printed text:** the words and figures in each paragraph, and that a saved text, and its result in the list, belong to the form that was saved.
- **Files:** their names, reading and writing the limits, and telling a damaged record from a whole one.

| Proved | Where else the proof stops |
|-|-|
| A length is exactly what its box says. One that's typed as shown under Keys is always understood, if it comes to whole inches and at most 99,999 feet, except that a height over 12' is only taken if it has a unit. Each length and percentage goes to the right part of the lot, run or limits. | Reading the name, address, sides and heading, and accepting a dialog that has no mistake, are only tested. |
| A run that's parallel to a lot line is placed exactly. A run is accepted if all of it is on the lot, to the nearest inch, and otherwise refused. | Placing a slanted run is only tested. |
| Front yards, street corners and driveway corners lie where NOTES.md says, edges included. | An inch of fence counts as being where its middle is. |
| A fence is judged by a zone's open height if it's at least as open as the village's percentage, and otherwise by its solid height. Where zones overlap, the strictest limit applies. A stretch's excess is its height less that limit. | Which zone is named in a tie is only tested. |
| The pieces of a run add up to its entered length, and each inch is in exactly one of them. They're always up to date with this counter's lot, runs and limits. | |
| Every inch that's too high is in exactly one stretch of its run, and no other inch is in any. So a fence exactly at the allowed height needs no variance, and one along a street's lot line can't escape the front yard. | Each run is judged by itself, so a fence that's entered twice counts twice. |
| The draft has one paragraph for each of those stretches. Its summary is made from their count and total length, and says that no variance is needed exactly when there are none. Under the sample limits, it has a paragraph that says "not for filing". | Joining the paragraphs into a text is only tested. |
| Adding, editing or deleting a run leaves the lot and the other runs as they were. Changing the lot or the limits loses no run. A dialog that's refused changes nothing. | That the name and address are kept through those changes is only tested. |
| Each change to the resident, lot or runs can be undone, and a dialog that alters none of them isn't a change. Undo gives back exactly the resident, lot and runs from before, in the same order, with the same run chosen. It keeps today's limits, and the form's number and revision. A form that's just been cleared or opened has nothing to undo. | That a form counts as saved again, once it's back at its last save, is only tested. |
| The limits file is read just before each save. The save goes ahead if the file holds the form's limits or doesn't exist, and otherwise nothing is saved. Nor is anything saved if the limits differ from when `s` asked its question. | Another counter can still edit the limits between that reading and the save. |
| A save is reported as "Saved" or "Already saved" exactly when neither its record nor its text failed. A new revision is only reported once this save has created its record. | That a good save isn't refused, and the warning that a text has been altered, are only tested. |
| A saved revision has the form's resident, lot, runs and limits. It's revision 1 for a new form or another application, the same revision if nothing has changed, and otherwise the next one. A revision under the village's limits is never followed by one under the samples. | Choosing the application's number and the date, and refusing a save after another counter's later revision, are only tested. |
| If the name or address differs from the form's revision, a save waits for the clerk's answer. A revision only has another name or address than the one that it follows if the answer was to keep the number. | Showing the question, and which key gives which answer, are only tested. |
| Comparing two revisions finds exactly which of the resident, lot, fence and limits differ. The order of the street sides doesn't count. | |
| A reopened form has exactly the resident, lot and runs of the record that was read. An undamaged record never reads back as anything but what was saved. Opening keeps the counter's limits, and if it's refused, it changes nothing. | Finding which revision is the latest is only tested. |
| A search that's exactly a listed application's number puts that one first. | Choosing it, and the other matches and their order, are only tested. |
| Opening a listed application gives the one with that number, or else goes back to the list with a reason and the same search, and with no row chosen that could open. | That a whole application isn't refused, showing the reason, refusing a row that's already "damaged" or "text only", and noticing that the number has gone to another resident, are only tested. |
| A counter's limits only change, or stop counting as samples, to agree with what it has read from the limits file or saved there. | |
| The limits' dialog opens blank at a counter that's using the samples, and a blank box is never read as a figure. | That it otherwise holds the village's figures is only tested. |

## What the compiler checks
- No save of an application can skip the reading of the limits file, or use a call that replaces a file.
- Listing and opening applications write no file, and taking back a change uses none.
- The limits are only saved by finishing a dialog, and no key starts a counter afresh with the samples.

## What's checked as it runs
- A driveway fits on a street side, and the figures in the limits file are in range.
- A record matches its checksum and its name, and its runs are on its lot.

## What's only tested
- The text of the application and the tables on the screen. Both are compared with a separate model, which draws the zones as shapes and surveys a fence inch by inch. Its fences go at any bearing, and often stand on a lot line or a zone's edge.
- At 80 by 24, the table's columns line up and every figure is whole, for runs under 10,000' and heights under 100'. Beyond those, a zone's name may be cut off.
- The screen follows another counter's edit of the limits within a second, except while the limits' own dialog is open.
- No single key loses an unsaved form without a question, except that `u` takes back its last change. Answering no to Ctrl-C changes nothing.
- Counters that save new applications at the same time each get a number of their own. When they revise one at the same time, its revisions have no gap, and each is made from the one before.
- A full disk or a power cut during a save leaves the previous revision or the whole new one, and loses none that was called saved.
- The list of applications: its rows, its search and its fit at 80 by 24. The built program lists 2,000 within a second.
- A result from the samples is marked as such in the list, and in the next revision's text.
- The limits survive a full disk, a power cut and a second counter's edit.
- The other jobs that are called only tested above, mostly by examples.

NOTES.md has the choices that were made where the specification is silent.
