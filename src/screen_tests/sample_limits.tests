// Applications that are saved or opened under the sample limits.
import random
import system { FakeDisk, FakeEnv }
import /src/office
import /src/revision
import ./helpers/clerk { Counter, counter_after_elm_and_oak }
import ./helpers/reading { changed_since_first, first_text, listed, no_variance, second_text }
import ./helpers/typing { escape, lower_front_yard, oak, our_limits, set_height }

with Env = FakeEnv.new(), Fs, Disk, FileInfo, FileControl = FakeDisk.new()

test "going from the samples to the village's limits is a change, even with equal figures" {
  var counter = Counter.start()
  _ = counter.press(oak + "s")
  expect Counter.start().press("o\rs").contains("Already saved as")
  expect counter.press(our_limits).contains(changed_since_first)
  _ = counter.press("s")
  expect Fs.files[second_text].contains("Changed: limits\n")
  expect Fs.files[first_text].contains("NOT FOR FILING")
    and not Fs.files[second_text].contains("NOT FOR FILING")
}

test "a counter that's using the samples can open the village's application, but not save it" {
  _ = counter_after_elm_and_oak()
  _ = Fs.files.swap_remove("fence-limits.json")
  files = copy Fs.files
  var counter = Counter.start()
  screen = counter.press("o\r" + each("", set_height("3")))
  expect screen.contains("SAMPLE LIMITS") and screen.contains(changed_since_first)
  expect counter.press("p").contains("NOT FOR FILING")
  expect counter.press("s").contains("NOT SAVED: this was last saved under the village's limits")
  expect Fs.files == files and counter.state.has_unsaved_work()
}

test "a result from the sample limits doesn't pass for the village's" {
  var counter = Counter.start()
  screen = counter.press(oak + "s" + lower_front_yard + "o")
  expect listed(screen) == ["1 1 2027-03-01 Grange Hall 7 Oak Lane samples"]

  _ = counter.press(escape)
  expect listed(counter.press("so")) == ["1 2 2027-03-01 Grange Hall 7 Oak Lane variance"]
  expect Fs.files[second_text].contains(`Stretch 1: 100' of run 1, 6" too high`)
  expect Fs.files[second_text].contains("""
    Replaces revision 1 of 2027-03-01, which used sample limits.
    Changed: limits
    Before: No variance is needed: the whole fence is within the limits.
    """)

  _ = counter.press(escape)
  _ = counter.press(set_height("3") + "s")
  third = Fs.files["fence-applications/application-1-rev-3.txt"]
  expect third.contains(no_variance) and not third.contains("sample")
}

test "wherever a saved result is given, it's marked just if it came from the samples" (seed: u64) {
  set_time_limit(120s)
  var rng = random.new(seed), counter = Counter.start()
  _ = counter.press(oak)
  saves_under_samples = rng.below(5)
  for at in 0..4 {
    if at == saves_under_samples { _ = counter.press(our_limits) }
    height = [30, 50][rng.below(2)] + at
    _ = counter.press(set_height("{height}in") + "s")
    text = Fs.files[office.text_path(revision.Id { number: 1, revision: at + 1 })].utf8_lossy()
    expect text.contains("NOT FOR FILING") == (at < saves_under_samples)
    mark = if at <= saves_under_samples { ", which used sample limits" } else { "" }
    expect text.contains("\nReplaces revision {at} of 2027-03-01{mark}.\n") == (at > 0)

    // The next revision is made from the record alone.
    counter = Counter.start()
    result = if at < saves_under_samples {
      "samples"
    } else if height > 42 {
      "variance"
    } else {
      "no variance"
    }

    expect listed(counter.press("o")) == ["1 {at + 1} 2027-03-01 Grange Hall 7 Oak Lane {result}"]
    _ = counter.press("\r")
  }
}
