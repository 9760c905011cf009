// Reading the draft, and saving it as an application or its next revision.
import system { FakeDisk, FakeEnv }
import tasks
import ./helpers/clerk { Counter, counter_after_elm_and_oak, screen_after }
import ./helpers/reading {
  first_text, listed, no_variance, quit_question, saved_applications, second_text,
}
import ./helpers/typing {
  along_the_street, backspace, done, down, elm, elm_lot, escape, fence_at_the_limit, oak,
  our_limits, page_down, set_height, up_the_east_side,
}

with Env = FakeEnv.new(), Fs, Disk, FileInfo, FileControl = FakeDisk.new()

test "the example in README.md runs as shown" {
  var counter = Counter.start()
  _ = counter.press("v50\r6\r6\r25\r3'6\r4\r30\r2'6\r3\r10\r2'6\r3\r")
  _ = counter.press("rVillage Library\r12 Elm Street\r")
  _ = counter.press("l100\r150\rS W\rS\r60\r12\r")
  expect counter.press("a0\r0\rE\r100\r3'6\r0\r").contains("3 stretches, 50' in all.")
  expect counter.press("ps").contains("Saved as fence-applications/application-1.txt")
  expect not Fs.files[first_text].contains("NOT FOR FILING")
  _ = counter.press(escape)
  _ = counter.press("q")
  expect counter.session.has_quit()
}

test "the application can be previewed, with the resident's name" {
  var counter = Counter.start()
  expect counter.press("rAnn Lee\r12 Elm Street\r" + elm_lot + along_the_street).contains("Ann Lee")
  expect counter.press("p").contains("Address:   12 Elm Street")
  expect counter.press(page_down).contains("Stretch 3: 10' of run 1, 1' too high")
  expect counter.press(escape).contains("Strictest zone")
}

test "the draft isn't numbered or dated until it's saved" {
  var counter = Counter.start()
  expect counter.press(elm_lot + along_the_street + "p").contains("│Not yet saved ")
  expect counter.press("s").contains("│Application 1, revision 1, saved 2027-03-01 ")
  _ = counter.press(escape)
  expect counter.press(up_the_east_side + "p").contains("│Not yet saved ")
}

test "s saves the form, and says where until it's changed" {
  var counter = Counter.start()
  expect counter.press(elm_lot + along_the_street + "s").contains("Saved as {first_text}")
  expect Fs.files[first_text].utf8() == counter.state.draft_text()
  expect not counter.press(up_the_east_side).contains("Saved")
}

test "saving moves nothing" {
  before = screen_after([elm_lot, along_the_street]).lines().map(line => Text(line))
  after = screen_after([elm_lot, along_the_street, "s"]).lines().map(line => Text(line))
  expect after[0].starts_with("Fence Variance Application 1, revision 1 ")
  expect before[1..21] == after[1..21] and before[22..] == after[22..]
}

test "a change is saved as the next revision, and no change isn't" {
  var counter = Counter.start()
  _ = counter.press(elm_lot + along_the_street + "s")
  files = copy Fs.files
  expect counter.press(each("", "e{done}", "l\r\rw s{done}", "rAnn{done}rx{backspace}{done}") + "s")
    .contains("Already saved as {first_text}\n")
  expect Fs.files == files

  screen = counter.press(up_the_east_side + "s")
  expect screen.contains("Saved as {second_text}") and screen.contains("Application 1, revision 2")
  expect Fs.files[second_text].utf8() == counter.state.draft_text()
  expect Fs.files[first_text] == files[first_text]
  expect counter.press("n" + fence_at_the_limit + "s").contains("application-2.txt")
}

test "an application is saved, and reopened and revised the next day" {
  var counter = Counter.start()
  expect counter.press(our_limits + elm + "p").contains("Not yet saved")
  _ = counter.press("s")
  first = copy Fs.files[first_text]
  expect first.contains("\nApplication 1, revision 1, saved 2027-03-01\n")
  expect first.contains("3 stretches, 50' in all") and not first.contains("Replaces")
  expect counter.press("s").contains("Already saved as") and saved_applications().size == 1

  _ = tasks.sleep(24h)
  counter = Counter.start()
  screen = counter.press("o\r")
  expect screen.starts_with("Fence Variance Application 1, revision 1  Village Library")
  expect screen.contains("3 stretches") and counter.state.draft_text() == first.utf8()
  expect counter.press("s").contains("Already saved as {first_text}")
  expect counter.press(set_height("2'6") + "s").contains("Saved as {second_text}")
  expect Fs.files[second_text].contains("""
    Application 1, revision 2, saved 2027-03-02
    Replaces revision 1 of 2027-03-01.
    Changed: fence
    Before: A variance is needed for 3 stretches, 50' in all.
    """)
  expect Fs.files[second_text].contains(no_variance) and Fs.files[first_text] == first
}

test "a text that has gone is written again as it was, and an altered one is left alone" {
  var counter = Counter.start()
  _ = counter.press(elm_lot + along_the_street + "s")
  moved = Fs.files.swap_remove(first_text)
  expect counter.press("s").contains("Already saved as {first_text} (written again)")
  expect Fs.files[first_text] == moved and saved_applications().size == 1

  Fs.files[first_text] = copy "a clerk's notes".bytes
  expect counter.press("s").contains("Already saved as {first_text}, but that file")
  expect saved_applications() == ["a clerk's notes"]
}

test "an older text keeps its number, and a text that's moved away can be written again" {
  Fs.files["fence-applications/application-4.txt"] = copy "from before".bytes
  var counter = Counter.start()
  screen = counter.press("o\r")
  expect listed(screen) == ["4 text only"] and screen.contains("NOT OPENED: application 4")
  _ = counter.press(escape)

  path = "fence-applications/application-5.txt"
  expect counter.press(our_limits + elm + "s").contains("Saved as {path}")
  moved = Fs.files.swap_remove(path)
  expect counter.press("n" + oak + "s").contains("application-6.txt")
  _ = tasks.sleep(24h)
  expect counter.press("o{down}\rs").contains("Already saved as {path}")
  expect Fs.files[path] == moved and saved_applications().size == 3
}

test "a save that fails says so, and can be tried again" {
  var counter = Counter.start()
  Fs.free_bytes = 0
  expect counter.press(elm_lot + along_the_street + "ps").contains("NOT SAVED")
  Fs.free_bytes = 100_000
  expect counter.press("s").contains("Saved as")
}

test "if there's room for the record and not the text, s writes the text later" {
  var counter = Counter.start()
  Fs.free_bytes = 4500
  screen = counter.press(elm_lot + along_the_street + "s")
  expect screen.contains("NO TEXT TO PRINT") and not screen.contains("aved as")
  expect saved_applications().is_empty()
  Fs.free_bytes = 100_000
  expect counter.press("s").contains(first_text) and saved_applications().size == 1
  expect Fs.files[first_text].utf8() == counter.state.draft_text()
}

test "a form that's behind another counter's revision isn't saved, changed or not" {
  var first = Counter.start()
  _ = first.press(elm_lot + along_the_street + "s")
  var second = copy first
  _ = first.press("rAnn{done}skrBob{done}sk")
  files = copy Fs.files
  expect second.press(each("", up_the_east_side) + "s")
    .contains("NOT SAVED: revision 3 has been saved")
  expect Fs.files == files and second.press("q").contains(quit_question)
}

test "the second of two counters to revise an application is refused, and can open the first's" {
  _ = counter_after_elm_and_oak().press("nv\r\r\r\r3{done}")
  var first = Counter.start(), second = Counter.start()
  _ = (first.press("o{down}\r"), second.press("o{down}\r"))
  _ = first.press("r\r14 Elm Street\rsk")
  expect Fs.files["fence-applications/application-1-rev-3.txt"].contains(
    "Changed: resident, limits\n"
  )

  files = copy Fs.files
  expect second.press(set_height("3") + "s").contains("NOT SAVED: revision 3 has been saved")
  expect Fs.files == files and second.height() == 36
  expect second.press("o{down}\r").contains("This form isn't saved. Open application 1")
  expect second.press("n").contains("NOT SAVED") and second.height() == 36
  expect second.press("o{down}\ry").contains("Application 1, revision 3")
  expect second.state.applicant.address == "14 Elm Street" and second.height() == 30
}
