# Fence Variance Application
A full-screen form for a village clerk's counter. Enter a lot and a proposed fence, and it cuts each run wherever it enters a front yard or a corner that's kept clear for drivers. It then drafts an application for a variance, which lists each stretch that's too high, and by how much.

    stet build
    tmp/main

It needs a terminal of 80 by 24. Always start it in the same folder, since it keeps the village's limits there in `fence-limits.json`, and saves applications for printing in `fence-applications/`. **Press `v` and enter the village's limits first.** Until then it uses sample ones, and marks each draft "not for filing".

## Keys
| Key | What it does |
|-|-|
| `r` | Enters the resident's name and address |
| `l` | Enters the lot's size, street sides and driveway |
| `a`, `e`, `d` | Adds, edits or deletes a run. Up and Down choose one |
| `p` | Shows the draft application. Esc goes back |
| `s` | Saves the draft, as a new numbered text file |
| `v` | Edits the village's limits |
| `n`, `q` | Starts a new form, or quits |

In a dialog, typing replaces what a box holds. Enter goes to the next box and finishes after the last, Ctrl-S finishes at once, and Esc cancels.

Hold the sketch with north at the top. A run starts some distance from the west and south lot lines, and heads toward a compass point, or at a bearing in degrees. Type a length as `6`, `6.5`, `6'6"` or `78"`.

## An example
With the sample limits, press Enter after each answer:
1. Press `l`, and answer `100`, `150`, `S W`, `S`, `60` and `12`. That's a corner lot with a driveway on its south side.
2. Press `a`, and answer `0`, `0`, `E`, `100`, `3'6` and `0`. That's a solid fence along the south lot line.

```
   From      To  Length Limit Excess Strictest zone
     0'     30'     30'  2'6"     1' street corner
    30'     50'     20'  3'6"     ok front yard
    50'     60'     10'  2'6"     1' driveway corner
    60'     72'     12'  3'6"     ok front yard
    72'     82'     10'  2'6"     1' driveway corner
    82'    100'     18'  3'6"     ok front yard

A variance is needed for 3 stretches, 50' in all.
```

## What's proved
- The pieces of a run add up to its entered length, and each inch is in exactly one of them.
- Where zones overlap, the strictest limit applies. A stretch's excess is just what would bring it down to that limit.
- Every inch that's higher than one of its zones allows is in exactly one of the stretches that are found, and no other inch is in any. So a fence exactly at the allowed height needs no variance.
- The pieces are always those of the lot, the runs and the limits as they are now.

## What's only tested
- Which zones an inch of fence is in, and whether a run is on the lot. The zones are compared with a separate model that draws them as shapes, and their edges are tried by hand.
- Picking a zone's solid or open height by the fence's openness.
- Reading what the clerk types, and writing the stretches on the screen and in the application.
- Saving: an application never replaces another, and the limits survive a full disk, a power cut and a second counter.

NOTES.md has the choices that were made where the specification is silent.
