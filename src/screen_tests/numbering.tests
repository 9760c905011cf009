// The question that s asks when a saved form's name or address has changed.
import random
import system { FakeDisk, FakeEnv }
import /src/application { Applicant }
import /src/finder
import /src/office
import ./helpers/clerk { Counter, counter_with_elm }
import ./helpers/reading {
  first_text, listed, no_variance, quit_question, saved_applications, second_text, whose_question,
}
import ./helpers/typing {
  any_of, backspace, ctrl_c, done, down, elm, escape, fence_at_the_limit, lower_front_yard, oak,
  our_limits, set_height,
}

with Env = FakeEnv.new(), Fs, Disk, FileInfo, FileControl = FakeDisk.new()

// Whether the screen asks about this application, and gives its saved name and address.
fn asks_about(screen: Str, number: Int, name: Str, address: Str) -> Bool {
  screen.contains("{whose_question} Application {number} was saved for:")
    and screen.contains("Name:    {name} ")
    and screen.contains("Address: {address} ")
}

fn asks_about_elm(screen: Str) -> Bool { asks_about(screen, 1, "Village Library", "12 Elm Street") }

// Elm is application 1, and s has been pressed with another name on its form.
fn counter_at_the_question() -> Counter {
  var counter = counter_with_elm()
  expect asks_about_elm(counter.press("srGrange Hall{done}s"))
  counter
}

test "the next resident doesn't take over the last one's application" {
  var counter = counter_with_elm()
  before = counter.press("srGrange Hall\r7 Oak Lane\rl\r\rS\rnone{done}")
  files = copy Fs.files
  screen = counter.press("s")
  expect Fs.files.keys() == files.keys() and asks_about_elm(screen)
  expect counter.press(escape) == before and Fs.files == files

  path = "fence-applications/application-2.txt"
  expect counter.press("sA").contains("Saved as {path}")
  expect Fs.files[path].contains(no_variance) and not Fs.files[path].contains("Replaces")
  expect counter.press("s").contains("Already saved as {path}")
  expect listed(counter.press("o")) == [
    "2 1 2027-03-01 Grange Hall 7 Oak Lane no variance",
    "1 1 2027-03-01 Village Library 12 Elm Street variance",
  ]
  opened = counter.press("{down}\r")
  expect opened.contains("Application 1, revision 1  Village Library")
  expect opened.contains("3 stretches, 50' in all")
}

test "s asks about a new resident after an undo to blank, and k corrects an address" {
  var counter = counter_with_elm()
  before = counter.press("suuu" + oak)
  files = copy Fs.files
  screen = counter.press("s")
  expect Fs.files.keys() == files.keys() and asks_about_elm(screen)
  expect counter.press(each("n", "N")) == before and Fs.files == files

  expect asks_about_elm(counter.press("o\ryr\r14 Elm Street\rs"))
  expect counter.press(each("k", "K")).contains("Saved as {second_text}")
  expect Fs.files[second_text].contains("Changed: resident\n")
  expect counter.press(set_height("2'6") + "s")
    .contains("Saved as fence-applications/application-1-rev-3.txt")
}

test "a form that's saved as another application keeps that number through an undo" {
  var counter = counter_at_the_question()
  first = copy Fs.files[first_text]
  screen = counter.press("au")
  expect screen.contains("Undone: resident")
  expect screen.contains("Application 2, revision 1  Village Library")
  expect asks_about(counter.press("s"), 2, "Grange Hall", "12 Elm Street")

  path = "fence-applications/application-2-rev-2.txt"
  expect counter.press("k").contains("Saved as {path}")
  expect Fs.files[path].contains("Changed: resident\n")
  expect Fs.files[first_text] == first and office.load_application(1).id.revision == 1
}

test "the question goes back to the draft that it covered, and Ctrl-C goes back to the question" {
  var counter = counter_with_elm()
  question = counter.press("srGrange Hall{done}ps")
  expect counter.press("ysuq\r") == question and asks_about_elm(question)
  expect counter.press(ctrl_c + "ak").contains(quit_question)
  expect counter.press(each("n", escape)) == question and saved_applications().size == 1
  screen = counter.press(each("a", "k", "n", escape))
  expect screen.contains("Applicant: Grange Hall") and not screen.contains(whose_question)
}

test "the question's choices are whole at 80 by 24, however long the name and address" {
  var counter = Counter.start()
  long = each("Wide 名前 ", "x").repeat(each(20, 1000))
  pasted = "\x1b[200~{long}end\x1b[201~\r"
  screen = counter.press("r{pasted}{pasted}" + fence_at_the_limit + "srAnn{done}s")
  expect screen.contains("Application 1 was saved for:") and screen.contains("Address: ")
  expect screen.contains("a  Save as another application, with the next number")
  expect screen.contains("k  Keep the number, and save the next revision")
  expect screen.contains("n  Go back, and save nothing (or Esc)")
  expect screen.count("end") == if long.size < 1000 { 2 } else { 0 }
}

test "a revision that's saved during the question stops k, but not a" {
  var counter = counter_at_the_question()
  expect Counter.start().press("o\r" + set_height("2'6") + "s").contains(second_text)
  files = copy Fs.files
  expect counter.press("k").contains("NOT SAVED: revision 2 has been saved") and Fs.files == files
  path = "fence-applications/application-2.txt"
  expect counter.press("sa").contains("Saved as {path}")
  expect Fs.files[path].contains("3 stretches, 50' in all")
}

test "limits that change during the question stop the save, even once the screen has them" {
  var counter = counter_at_the_question()
  _ = Counter.start().press(lower_front_yard)
  if each(false, true) { expect counter.wait(1s).contains("NEW LIMITS") }
  (files, answer) = (copy Fs.files, each("a", "k"))
  screen = counter.press(answer)
  expect screen.contains("NOT SAVED: another counter changed the limits") and Fs.files == files
  expect screen.contains("Application 1, revision 1") and screen.contains("6 stretches")
  expect counter.press("s{answer}").contains("Saved as")
}

test "leaving the samples during the question stops the save, even with equal figures" {
  var counter = Counter.start()
  expect asks_about_elm(counter.press(elm + "srGrange Hall{done}s"))
  _ = Counter.start().press(our_limits)
  expect counter.wait(1s).contains("NEW LIMITS")
  files = copy Fs.files
  expect counter.press("k").contains("NOT SAVED: another counter changed the limits")
  expect Fs.files == files

  expect counter.press("sk").contains("Saved as {second_text}")
  expect Fs.files[second_text].contains("which used sample limits.\nChanged: resident, limits\n")
  expect not Fs.files[second_text].contains("NOT FOR FILING")
}

test "if the application's files go during the question, a makes a new one" {
  var counter = counter_at_the_question()
  Fs.files.clear()
  expect counter.press("k").contains("NOT SAVED: the record that this form came from")
  expect counter.press("sa").contains("\nSaved as {first_text}")
}

type SaveMishap = damaged_limits | full_disk | unknown_time_zone

test "a mishap during the question stops the save, and the form keeps its number" {
  var counter = counter_at_the_question()
  match each(SaveMishap.all) {
    :damaged_limits => Fs.files["fence-limits.json"] = []
    :full_disk => Fs.free_bytes = 0
    :unknown_time_zone => Env.vars["TZ"] = "Nowhere/Special"
  }

  files = copy Fs.files
  expect counter.press(each("a", "k")).contains("NOT SAVED") and Fs.files == files
  expect asks_about_elm(counter.press("s"))
}

test "under the samples, the village's application can't be revised by k, but a makes another" {
  _ = counter_with_elm().press("s")
  _ = Fs.files.swap_remove("fence-limits.json")
  var counter = Counter.start()
  expect counter.press("o\rrGrange Hall{done}sk").contains("NOT SAVED: this was last saved under")
  path = "fence-applications/application-2.txt"
  expect counter.press("sa").contains("Saved as {path}")
  expect Fs.files[path].contains("NOT FOR FILING") and saved_applications().size == 2
}

// Whose each application is, by its number.
fn residents_on_file() -> Map<Int, Applicant> {
  Map.of(finder.list_applications(), listing => {
    (Int(listing.id.number), office.load_application(listing.id.number).contents.applicant)
  })
}

test "however a form came to differ, an application only changes hands at k" (seed: u64) {
  set_time_limit(120s)
  var rng = random.new(seed), counter = Counter.start(), expected = Map<Int, Applicant>()
  for _ in 0..8 {
    word = any_of(edit rng, ["Ann", "ann", "Bob", "x{backspace}"])
    changes: List<Text> = ["r{word}{done}", "r\r{word}\r", "u", "uuu", "dy", "ny"]
    _ = counter.press(any_of(edit rng, changes))
    if not expected.is_empty() and rng.below(5) == 0 {
      _ = counter.press("o{down.repeat(rng.below(expected.size))}\ry")
    }

    if counter.state.run_count() == 0 { _ = counter.press(fence_at_the_limit) }
    resident = copy counter.state.applicant
    next_number = expected.size + 1
    number = counter.state.base.map(saved => Int(saved.id.number)) else next_number
    holder = copy (expected.get(number) else resident)
    screen = counter.press("s")
    if holder == resident {
      expected[number] = resident
    } else {
      expect residents_on_file() == expected
      [name, address] = [holder.name, holder.address].map(text => if text == "" {
        "(blank)"
      } else {
        text
      }) else panic("there are two boxes")

      expect asks_about(screen, number, name, address)
      answer = any_of(edit rng, ["a", "A", "k", "K", "n", "N", escape])
      _ = counter.press(answer)
      if answer is "a" | "A" { expected[next_number] = resident }
      if answer is "k" | "K" { expected[number] = resident }
    }

    expect residents_on_file() == expected and not counter.press("").contains(whose_question)
  }
}
