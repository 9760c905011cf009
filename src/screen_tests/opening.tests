// Opening an application from the list, and refusing to.
import io
import random
import system { FakeDisk, FakeEnv }
import /src/fixtures
import /src/office
import ./helpers/clerk { Counter, counter_after_elm_and_oak, counter_with_elm }
import ./helpers/reading {
  boxes, changed_since_first, listed, listed_numbers, quit_question, rows, six_inches_too_high,
}
import ./helpers/typing {
  any_of, backspace, done, down, elm, escape, home, left, oak, our_limits, page_down, page_up,
  redraw, set_height, up,
}

with Env = FakeEnv.new(), Fs, Disk, FileInfo, FileControl = FakeDisk.new()

// What can happen to an application's files while the list is on the screen.
type Mishap = cut_short | record_removed | all_removed | folder_replaced

// Returns what the screen should then say at Enter.
fn Mishap.befall(self, number: Int) -> Text {
  record: Text = "fence-records/application-{number}.record"
  match self {
    :cut_short => {
      Fs.files[record].truncate(100)
      "NOT OPENED: application {number} is damaged: revision 1 can't be read."
    }
    :record_removed => {
      _ = Fs.files.swap_remove(record)
      "NOT OPENED: application {number} was saved as text only."
    }
    :all_removed => {
      Fs.files.retain((path, _) => not path.contains("/application-{number}."))
      "NOT OPENED: application {number}'s files have gone."
    }
    :folder_replaced => {
      io.remove_tree("fence-records")
      Fs.files["fence-records"] = []
      "The applications can't be listed"
    }
  }
}

// Answers yes if it asks about an unsaved form.
fn press_enter(edit counter: Counter) -> Text {
  screen = counter.press("\r")
  if screen.contains("This form isn't saved.") { counter.press("y") } else { screen }
}

test "every figure comes back, and a damaged application stops no other" {
  var counter = Counter.start()
  _ = counter.press(our_limits + oak + "sn")
  _ = counter.press("l100'7\r150\rN E\rE\r20'3\r11'11\ra10'1\r5'5\r37\r138'3\r4'1\r49\rs")
  counter = Counter.start()
  var screen = counter.press("o\r")
  expect screen.contains(`1 stretch, 29'5" in all`) and screen.contains(` 7" front yard`)
  boxes_hold: List<(Str, List<Text>)> = [
    ("r", ["", ""]),
    ("l", [`100'7"`, "150'", "north, east", "east", `20'3"`, `11'11"`]),
    ("e", [`10'1"`, `5'5"`, "37°", `138'3"`, `4'1"`, "49%"]),
  ]
  for (key, answers) in boxes_hold {
    _ = counter.press(key)
    expect counter.answers() == answers
    _ = counter.press(escape)
  }

  _ = counter.press("e\r\r\r\r\r50\rs")
  expect Fs.files["fence-applications/application-2-rev-2.txt"].contains(`run 1, 1" too high`)
  record = "fence-records/application-2-rev-2.record"
  Fs.files[record].truncate(Fs.files[record].size / 2)
  screen = counter.press("no\r")
  expect listed(screen)[0] == "2 2 damaged" and counter.state.proposal is none
  expect screen.contains("NOT OPENED: application 2 is damaged: revision 2 can't be read.")
  expect counter.press("{down}\r").contains("Application 1, revision 1  Grange Hall")
  expect counter.press("n" + elm + "s").contains("application-3.txt")
}

test "an application that's opened under new limits is judged by them, and is unsaved" {
  var counter = counter_after_elm_and_oak()
  expect not counter.press("no\r").contains("limits have changed")
  screen = counter.press("nv\r\r\r\r3{done}o")
  expect listed(screen)[0].ends_with("Oak Lane no variance")

  files = copy Fs.files
  opened = counter.press("\r")
  expect opened.contains("1 stretch, 100' in all") and rows(opened).has(six_inches_too_high)
  expect opened.contains(changed_since_first) and Fs.files == files
  expect boxes(counter.press("v")).has("solid height 3'")
  _ = counter.press(escape)
  expect counter.press("q").contains(quit_question)
  expect counter.press("np").contains("Not yet saved")

  expect not counter.press("s").contains("limits have changed")
  expect Fs.files["fence-applications/application-2-rev-2.txt"].contains(
    "Changed: limits\nBefore: No variance is needed: the whole fence is within the limits.\n"
  )
}

test "Enter opens what's on file by then, and not what was listed" {
  var first = counter_after_elm_and_oak(), second = Counter.start()
  _ = second.press("o")
  _ = first.press(set_height("3") + "s")
  expect second.press("\r").contains("Application 2, revision 2")

  _ = second.press(set_height("4") + "o\r")
  Fs.files["fence-records/application-2-rev-2.record"] = []
  expect second.press("y").contains("NOT OPENED: application 2 is damaged")
  expect second.height() == 48 and second.state.has_unsaved_work()
}

test "Enter opens an application whose name was corrected after it was listed" {
  var first = counter_with_elm(), second = Counter.start()
  _ = (first.press("s"), second.press("olibrary"), first.press("rReading Room{done}sk"))
  expect second.press("\r").contains("Application 1, revision 2  Reading Room")
}

test "a row that's listed as unopenable is refused as it stands, with no question" {
  var counter = counter_with_elm()
  _ = counter.press("sn" + oak)
  files = copy Fs.files
  refusal = each(Mishap.cut_short, Mishap.record_removed).befall(1)
  before = counter.press("o")
  Fs.files = files
  screen = counter.press("\r")
  expect screen.contains(refusal) and listed(screen) == listed(before)
}

test "after a search, a refusal to open says why, and a second Enter opens nothing" {
  var counter = counter_with_elm()
  _ = counter.press("sn" + oak + "snolibrary")
  mishap = each(Mishap.all)
  refusal = mishap.befall(1)
  screen = counter.press("\r")
  expect screen.contains("\n{refusal}") and screen.contains("Find: library")
  expect counter.press("\r") == screen
  expect counter.press("x").contains(refusal) == (mishap is :folder_replaced)
}

test "after a refusal to open with no search, Enter opens nothing until the clerk moves" {
  var counter = counter_with_elm()
  _ = counter.press("sn" + oak + "sno{down}")
  refusal = Mishap.all_removed.befall(1)
  screen = counter.press("\r")
  expect screen.contains(refusal) and listed_numbers(screen) == [2]
  again = counter.press("\r")
  expect counter.state.applicant.name == "" and again == screen
  click_its_row = "\x1b[<0;30;6M\x1b[<0;30;6m"
  expect counter.press(each(up, down, page_up, page_down, click_its_row, "g") + "\r")
    .contains("Application 2, revision 1")
}

test "Enter doesn't open another resident's application that has taken the chosen one's number" {
  var counter = counter_with_elm()
  revisions: List<Text> = ["s", "s" + set_height("3") + "s"]
  _ = counter.press(each(revisions) + "n" + each("", "rAnn{done}") + "o" + each("", "1", "library"))
  refusal = Mishap.all_removed.befall(1)
  Fs.files.retain((path, _) => not path.contains("-rev-"))
  expect Counter.start().press(oak + each(revisions)).contains("Application 1,")
  for _ in 0..2 {
    screen = press_enter(edit counter)
    expect counter.state.applicant.name != "Grange Hall" and screen.contains(refusal)
  }

  _ = counter.press("{backspace.repeat(7)}g")
  expect press_enter(edit counter).contains("Application 1,")
}

test "Enter opens the application that the clerk chose, or says why, and never another" (
  seed: u64,
) {
  set_time_limit(120s)
  var rng = random.new(seed), counter = Counter.start()
  for name in ["Hall 3", "Lodge 1", "Hall 1", "Lodge 2"] {
    _ = office.write_text(office.save_application(fixtures.form_for(name), none))
  }

  search = any_of(edit rng, ["", "", "hall", "L", "1", "2", "4"])
  _ = counter.press(any_of(edit rng, ["", "rAnn{done}"]) + "o{search}{down.repeat(rng.below(4))}")
  var spoiled = Map<Int, Text>()
  for _ in 0..3 {
    [chosen] = listed_numbers(counter.highlighted()) else panic("one row is chosen")
    if not spoiled.has(chosen) and rng.below(4) > 0 {
      spoiled[chosen] = Mishap.all[rng.below(Mishap.all.size)].befall(chosen)
    }

    refusal = spoiled.get(chosen) else {
      expect press_enter(edit counter).contains("Application {chosen}, revision 1")
      return
    }

    // None of these keys changes the search or moves in the list.
    for key in ["", "", any_of(edit rng, [left, home, redraw, "\t"])] {
      _ = counter.press(key)
      screen = press_enter(edit counter)
      expect counter.state.base is none and screen.contains("\n{refusal}")
      expect screen.contains("Find: {search}") and counter.wait(1s) == screen
      expect listed_numbers(counter.highlighted()).all(number => number == chosen)
    }

    screen = counter.press(any_of(edit rng, [up, down, page_up, page_down]))
    if listed(screen).is_empty() {
      expect press_enter(edit counter).contains("\n{refusal}")
      return
    }
  }
}
