# Reviews
Each describes the program as it was then. The second review's bug has since been fixed, and so have gaps 1, 10, 11 and 12, and the cleared warning in 13.

## 2027-01-08, at 27aa7ef
**No bug found.**

### What was tried
All of it was typed into the built program, on a terminal.
- 5,000 random steps of editing, deleting, undoing, saving, reopening and changing the limits. The summaries, undo messages, chosen runs and the stretches in about 300 saves matched a separate calculation. The runs went at any bearing, and often along lot lines and zone edges or exactly at a limit.
- 30,000 random keys, pastes and clicks, and screens from 1 by 1 to 300 by 100, with no panic. Names with quotes, accents, Chinese, emoji or 5,000 letters were saved and reopened. Ctrl-C and then No kept a half-typed box.
- Four counters saving new applications at once, and then revising the same one. The program was also killed 40 times just after `s`, and the application always reopened.
- Records and the limits file cut short or removed, an edited record, files reached through good and broken links, the texts' folder moved while in use, and other time zones.
- 50 runs of 99,999'. A limits edit, a save, an undo and reopening each took under a second.

### For the owner to decide
Each of these was seen, and follows README.md or NOTES.md, but could hurt a user. The worst is first.
1. **The next resident can take over the last one's application.** Save Village Library, then enter Bob without pressing `n`, and save. Bob becomes application 1's next revision, with no question. Village Library is no longer in the list and can't be reopened, though its files remain. The same happens after pressing `u` until the form is blank, when the screen shows a new form's instructions, and only the title bar has the old number. Should `s` ask when both the name and the address have changed?
2. **Extra presses of `u` lose a form for good.** Enter a resident, a lot and a run, and press `u` three times, as a held key would. Nothing is left, and there's no redo. Closing the terminal also loses an unsaved form.
3. **Nothing warns that the limits file has gone.** Remove it, and a running counter goes on saving applications, and doesn't write it again. The next start has the samples, and all twelve limits have to be typed again. Should the title bar say so while the figures can still be saved?
4. **A text's name can upset the records.** Rename `application-1.txt` to `application-20270108.txt` in its folder, and the next application is number 20270109. The numbers go on from there even after that text is removed. Or copy it to `application-1-rev-2.txt`, and application 1 is "damaged" while the copy is there, though its record is whole.
5. **A damaged record strands the form.** Cut an application's latest record short while it's open. `s` is refused, and no key saves the form under a new number or opens an earlier revision, so it has to be typed again.
6. **Some texts can't be printed again.** Move revision 1's text away and change a limit. `s` writes only revision 2, though revision 1's record still holds its text. Also, `q` asks nothing after "NO TEXT TO PRINT".
7. **A number can be used twice.** Remove revision 2's record and text, and revision 1 opens with no warning, so the next save is a different revision 2. Moving the highest "text only" application away frees its number too.
8. **A fence that's entered twice is counted twice.** Add README.md's example run again, and the summary goes from 3 stretches and 50' to 6 and 100', with no warning.
9. **A fence an inch inside the driveway escapes its corner.** On the example's lot, the run `60`, `0`, `N`, `10`, `3'6`, `0` needs a variance for all 10'. From `60'1` it needs none, though it blocks the same view.

One blemish: at 80 columns, "Undone: edited run 1" cuts off the end of the file's name in "Already saved as fence-applications/application-1-rev-2.t…".

## 2027-01-08, second review, at 7c29cff
**One bug found,** in the list of applications. No wrong figure or lost data was seen.

### The bug: after a search, an application that can't be opened gives no message
**Input.** In a new folder, enter the limits, resident, lot and run of TICKET.md's cases, which are for `Village Library`, and save. Press `n`, and save a second application for `Bob`, `9 Oak`. Press `n` and `o`, and type `library`, which leaves application 1. From another terminal, run `truncate -s 100 fence-records/application-1.record`. Press Enter.

**The right answer** is "NOT OPENED: application 1 is damaged: revision 1 can't be read." The clerk asked for an application and didn't get it, and the program knows why. It gives just that message if the row was chosen with Down and no search, or if it first had to ask about an unsaved form.

**What it did.** It showed no message, emptied the search, and highlighted Bob's application 2. Application 1's row did say "damaged", but in a longer list that row is off the screen. A second Enter opened Bob's, and a change of height was then saved as `application-2-rev-2.txt`.

It's as silent in two other cases, each in place of the `truncate`:
- Remove application 1's record and text. Its row just disappears.
- Move `fence-records` away and put a plain file there, so that it can't be listed. The list is then empty, like a new office's. With no search, it says "The applications can't be listed: …".

It's rare, since the files have to go bad while the list is on the screen.

### What was tried
All of it was typed into the built program, on a terminal, and aimed at what the first review doesn't list.
- The list: files that change while it's open, odd searches, and paging. With 20,000 applications, it came up in about a quarter of a second.
- 24 odd ways to type or paste a height, such as tabs, line breaks, curly quotes, fractions and editing keys. Control keys, and other terminals' function and mouse codes, on an unsaved form.
- Ctrl-Z in a half-typed box, a change of the limits at another counter meanwhile, and `fg`.
- 13 hand edits of the limits file, six ways of setting `TZ`, the C locale, and a record that's too large to write.
- A folder shared with the builds from before revisions (b4b43d2) and before undo (4bbccd1). Their limits, numbers and record carried over.
- 3,000 edits and then 3,000 undos, a name of 200,000 characters, and 13 runs with a nine-piece table and long warnings at 80 by 24.

### For the owner to decide
Each of these was seen, and breaks no rule in README.md or NOTES.md, but could hurt a user. The worst is first, and the numbers go on from the first review's.

10. **Limits that are typed in inches with no mark let any fence through.** Enter the limits `50`, `72`, `72`, `25`, `42`, `48`, `30`, `30`, `36`, `10`, `30`, `36`. As the hint says, they're taken as feet, and there's no question. An 8' solid fence across the street corner is then saved as "No variance is needed". Should a height limit of 30' be queried?
11. **The list doesn't mark a result that came from the sample limits.** Under the samples, save the lot `100`, `150`, `S`, `none` with the run `0`, `0`, `E`, `100`, `3'6`, `0`. Then enter the village's limits, with 3' for a solid fence in the front yard. The list says "no variance", though all 100' needs one. Revision 2, which is for filing, says "Before: No variance is needed" and doesn't mention the samples.
12. **Typing an application's number can open someone else's.** With application 3 at `21 Ash`, `o`, `1` and Enter open 3 and not 1. In a long list, a low number is below every other row that contains it, and End doesn't go there. Should the exact number come first?
13. **A search can miss an application that's there,** and the clerk may then make a second one. `o'brien` doesn't find a name with a curly apostrophe, as a pasted `O’Brien` has. `ann lee` with a space after it doesn't find `Ann Lee`. And if the applications can't be listed, typing a search clears that warning, and leaves what looks like no match.

One blemish: at 80 by 24, a nine-piece table and a three-row message leave no room for any row of the Runs table. That took "Undone: deleted run 2" beside the warning about an altered text.
