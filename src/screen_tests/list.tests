// The list of applications, and its search.
import random
import system { FakeDisk, FakeEnv }
import /src/fixtures
import /src/office
import ./helpers/clerk { Counter, counter_after_elm_and_oak, counter_with_elm }
import ./helpers/reading { listed, listed_numbers }
import ./helpers/typing {
  ash, backspace, done, down, elm, escape, fence_at_the_limit, oak, our_limits, up,
}

with Env = FakeEnv.new(), Fs, Disk, FileInfo, FileControl = FakeDisk.new()

test "the list has each application's latest revision, highest number first" {
  var counter = counter_after_elm_and_oak(), other = Counter.start()
  _ = other.press((elm + "sn").repeat(8))
  before = counter.press("")
  shown = listed(counter.press("o"))
  expect shown.size == 10 and shown[0] == "10 1 2027-03-01 Village Library 12 Elm Street variance"
  expect shown[8..] == [
    "2 1 2027-03-01 Grange Hall 7 Oak Lane no variance",
    "1 2 2027-03-01 Village Library 12 Elm Street no variance",
  ]
  expect counter.press(escape) == before
  expect counter.press("o{down}{down}{up}\r").contains("Application 9, revision 1")
}

test "long names and numbers leave each row whole at 80 by 24" {
  var counter = Counter.start()
  Fs.files["fence-applications/application-99999.txt"] = []
  _ = counter.press(
    "r{"Wide 名前 ".repeat(20)}\r{"Long Lane ".repeat(20)}\r" + fence_at_the_limit + "s"
  )
  screen = counter.press("o")
  [row, _] = listed(screen) else panic("there are two applications")
  expect row.starts_with("100000 1 2027-03-01 Wide ") and row.ends_with("… samples")
  expect row.contains("Long Lane") and screen.lines()[23].ends_with("esc back")
  expect screen.contains("Application 100000, revision 1")
    and screen.contains("SAMPLE LIMITS: press v")

  _ = counter.press(escape)
  expect listed(counter.press(our_limits + "so"))[0].ends_with("… no variance")
}

test "a list that can't be read says so, and isn't taken for an empty one" {
  var counter = counter_after_elm_and_oak()
  Fs.denied = ["fence-records"]
  expect counter.press("o\r").contains("The applications can't be listed")
  _ = counter.press(escape)
  expect counter.press("n" + elm + "s").contains("NOT SAVED")
}

test "typing narrows the list by number, name or address, in either case" {
  var counter = counter_after_elm_and_oak()
  Fs.files["fence-applications/application-35.txt"] = []
  _ = counter.press("rÉmile Grange{done}sk")
  (typed, numbers) = each<(Str, List<Int>)>(
    ("ELM", [1]),
    ("éMILE", [2]),
    ("e", [2, 1]),
    ("2", [2, 1]),
    ("5", [35]),
    ("y 12", []),
    ("2027", []),
    ("variance", []),
    ("elmx{backspace}", [1]),
  )
  expect listed_numbers(counter.press("o{typed}")) == numbers
}

test "a search takes zeros and spaces literally" {
  var counter = counter_with_elm()
  _ = counter.press("sn" + oak + "sn" + ash + "sno")
  (typed, numbers) = each<(Str, List<Int>)>(("01", []), ("1 ", [3]), ("hall", [2]), ("hall ", []))
  expect listed_numbers(counter.press(typed)) == numbers
}

test "letters in the list aren't commands, and with no match Enter opens nothing" {
  var counter = counter_after_elm_and_oak()
  before = copy counter.state
  screen = counter.press("oqq\r")
  expect listed(screen).is_empty()
    and screen.contains("Find: qq")
    and not counter.session.has_quit()
  expect counter.press(escape).contains("Saved as") and counter.state == before
  expect not counter.state.has_unsaved_work()
}

test "Enter opens the highlighted match, which is the first until the clerk moves" {
  var counter = counter_after_elm_and_oak()
  _ = counter.press(("n" + elm + "s").repeat(2))
  expect counter.press("o{down}elm\r").contains("Application 4, revision 1")
  _ = counter.press("oelm{down}{down}{down}")
  expect listed(counter.highlighted())
    == ["1 2 2027-03-01 Village Library 12 Elm Street no variance"]
  expect counter.press("\r").contains("Application 1, revision 2")
}

test "typing an application's number opens that one" {
  var counter = counter_with_elm()
  expect listed_numbers(counter.press("sn" + oak + "sn" + ash + "sno")) == [3, 2, 1]
  expect listed_numbers(counter.press("1")) == [1, 3]
  expect counter.press("\r").contains("Application 1, revision 1  Village Library")
  expect listed_numbers(counter.press("o21")) == [3]
}

type RecordFate = emptied | removed | kept

test "any application's number chooses it, whole or not, and the other matches follow" (seed: u64) {
  set_time_limit(120s)
  var rng = random.new(seed), counter = Counter.start(), others = List<Int>()
  wanted = 1 + rng.below(12)
  for number in 1..=12 {
    name: Text = "Lodge {rng.below(130)}"
    _ = office.write_text(office.save_application(fixtures.form_for(name), none))
    record: Text = "fence-records/application-{number}.record"
    fate = [RecordFate.emptied, :removed, :kept, :kept][rng.below(4)]
    if fate is :emptied { Fs.files[record] = [] }
    if fate is :removed { _ = Fs.files.swap_remove(record) }
    is_match = "{number}".contains("{wanted}") or (fate is :kept and name.contains("{wanted}"))
    if is_match and number != wanted { others.insert(0, number) }
  }

  shown = listed_numbers(counter.press("o{down.repeat(rng.below(3))}{wanted}"))
  expect shown[0] == wanted and shown[1..] == others
  expect listed_numbers(counter.highlighted()) == [wanted]
  screen = counter.press("\r")
  expect screen.contains("Application {wanted}, revision 1")
    or screen.contains("NOT OPENED: application {wanted} ")
}
