# Reviews

## 2027-01-08, at 27aa7ef
**No bug found.**

### What was tried
All of it was typed into the built program, on a terminal.
- 5,000 random steps of editing, deleting, undoing, saving, reopening and changing the limits. The summaries, undo messages, chosen runs and the stretches in about 300 saves matched a separate calculation. The runs went at any bearing, and often along lot lines and zone edges or exactly at a limit.
- 30,000 random keys, pastes and clicks, and screens from 1 by 1 to 300 by 100, with no panic. Names with quotes, accents, Chinese, emoji or 5,000 letters were saved and reopened. Ctrl-C and then No kept a half-typed box.
- Four counters saving new applications at once, and then revising the same one. The program was also killed 40 times just after `s`, and the application always reopened.
- Records and the limits file cut short or removed, an edited record, files reached through good and broken links, the texts' folder moved while in use, and other time zones.
- 50 runs of 99,999'. A limits edit, a save, an undo and reopening each took under a second.

### For the owner to decide
Each of these was seen, and follows README.md or NOTES.md, but could hurt a user. The worst is first.
1. **The next resident can take over the last one's application.** Save Village Library, then enter Bob without pressing `n`, and save. Bob becomes application 1's next revision, with no question. Village Library is no longer in the list and can't be reopened, though its files remain. The same happens after pressing `u` until the form is blank, when the screen shows a new form's instructions, and only the title bar has the old number. Should `s` ask when both the name and the address have changed?
2. **Extra presses of `u` lose a form for good.** Enter a resident, a lot and a run, and press `u` three times, as a held key would. Nothing is left, and there's no redo. Closing the terminal also loses an unsaved form.
3. **Nothing warns that the limits file has gone.** Remove it, and a running counter goes on saving applications, and doesn't write it again. The next start has the samples, and all twelve limits have to be typed again. Should the title bar say so while the figures can still be saved?
4. **A text's name can upset the records.** Rename `application-1.txt` to `application-20270108.txt` in its folder, and the next application is number 20270109. The numbers go on from there even after that text is removed. Or copy it to `application-1-rev-2.txt`, and application 1 is "damaged" while the copy is there, though its record is whole.
5. **A damaged record strands the form.** Cut an application's latest record short while it's open. `s` is refused, and no key saves the form under a new number or opens an earlier revision, so it has to be typed again.
6. **Some texts can't be printed again.** Move revision 1's text away and change a limit. `s` writes only revision 2, though revision 1's record still holds its text. Also, `q` asks nothing after "NO TEXT TO PRINT".
7. **A number can be used twice.** Remove revision 2's record and text, and revision 1 opens with no warning, so the next save is a different revision 2. Moving the highest "text only" application away frees its number too.
8. **A fence that's entered twice is counted twice.** Add README.md's example run again, and the summary goes from 3 stretches and 50' to 6 and 100', with no warning.
9. **A fence an inch inside the driveway escapes its corner.** On the example's lot, the run `60`, `0`, `N`, `10`, `3'6`, `0` needs a variance for all 10'. From `60'1` it needs none, though it blocks the same view.

One blemish: at 80 columns, "Undone: edited run 1" cuts off the end of the file's name in "Already saved as fence-applications/application-1-rev-2.t…".
