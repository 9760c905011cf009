// Following the limits file, which another counter may edit at any time.
import random
import system { FakeDisk, FakeEnv }
import /src/limits { LimitsInUse }
import /src/office
import ./helpers/clerk { Counter }
import ./helpers/reading { no_variance, saved_applications }
import ./helpers/typing { escape, fence_at_the_limit, lower_front_yard, our_limits }

with Env = FakeEnv.new(), Fs, Disk, FileInfo, FileControl = FakeDisk.new()

test "the screen follows another counter's edit within a second, and says so" {
  var first = Counter.start(), second = Counter.start()
  expect second.press(fence_at_the_limit + each("", "p", "r")).contains(no_variance)
  _ = first.press(lower_front_yard)
  expect second.wait(1s).contains("1 stretch, 100' in all")
  expect second.wait(5s).contains("NEW LIMITS") and not first.wait(5s).contains("NEW LIMITS")

  _ = second.press(escape)
  screen = second.press("s")
  expect screen.contains("Saved as") and not screen.contains("LIMITS:")
}

test "a form isn't saved against limits that another counter has changed" {
  var first = Counter.start(), second = Counter.start()
  if each(false, true) {
    _ = first.press(our_limits)
    second = Counter.start()
  }

  expect second.press(fence_at_the_limit).contains(no_variance)
  _ = first.press(lower_front_yard)
  screen = second.press("s")
  expect screen.contains("NOT SAVED: another counter changed the limits")
  expect screen.contains("1 stretch, 100' in all") and saved_applications().is_empty()

  expect second.press("s").contains("Saved as")
  [text] = saved_applications() else panic("one application is saved")
  expect text.contains(`Stretch 1: 100' of run 1, 6" too high`)
  expect not text.contains(no_variance) and not text.contains("NOT FOR FILING")
}

test "the screen warns for as long as the limits can't be read" {
  var counter = Counter.start()
  _ = counter.press(lower_front_yard + fence_at_the_limit)
  intact = replace(edit Fs.files["fence-limits.json"], [])
  screen = counter.wait(1s)
  expect screen.contains("CAN'T READ THE LIMITS") and screen.contains("1 stretch, 100' in all")
  Fs.files["fence-limits.json"] = intact
  expect not counter.wait(1s).contains("LIMITS")
}

test "a form isn't saved while the limits can't be read" {
  var counter = Counter.start()
  _ = counter.press(lower_front_yard + fence_at_the_limit)
  intact = replace(edit Fs.files["fence-limits.json"], copy "six feet".bytes)
  expect counter.press("s").contains("NOT SAVED: the village's limits can't be read")
  expect saved_applications().is_empty()
  Fs.files["fence-limits.json"] = intact
  expect counter.press("s").contains("Saved as")
}

test "the notice of new limits outlasts a moment when they can't be read" {
  var first = Counter.start(), second = Counter.start()
  _ = second.press(fence_at_the_limit)
  _ = first.press(lower_front_yard)
  expect second.wait(1s).contains("NEW LIMITS")
  intact = replace(edit Fs.files["fence-limits.json"], [])
  expect second.wait(1s).contains("CAN'T READ THE LIMITS")
  Fs.files["fence-limits.json"] = intact
  expect second.wait(1s).contains("NEW LIMITS")
}

test "a counter keeps the village's limits if their file is removed" {
  var counter = Counter.start()
  _ = counter.press(lower_front_yard + fence_at_the_limit)
  _ = Fs.files.swap_remove("fence-limits.json")
  screen = counter.press("s")
  expect screen.contains("Saved as") and screen.contains("1 stretch, 100' in all")
  expect not screen.contains("SAMPLE LIMITS")
}

type OfficeEvent =
  | edit_elsewhere(open_from: limits.Percent)
  | damage
  | repair
  | remove
  | wait
  | save
  | save_to_full_disk
  | new_form

// What the limits file holds, and what one counter should know of it.
type Office {
  on_file: limits.Limits? = none,
  is_damaged: Bool = false,
  known: limits.Limits? = none,
  is_news: Bool = false,
  saw_damage: Bool = false,
  saves: Int = 0,
  // The limits that the form was last saved under, if it has been saved.
  saved_under: List<limits.Limits?> = [],
}

// Returns whether the counter's limits were found to be the right ones.
fn Office.look(edit self) -> Bool {
  @saw_damage = @is_damaged
  if @is_damaged { return false }
  if @on_file is none or @on_file == @known { return true }
  (@known, @is_news) = (@on_file, true)
  false
}

fn Office.follow(edit self, event: OfficeEvent) {
  match event {
    :edit_elsewhere(open_from) => @on_file = limits.Limits { ..limits.sample, open_from }
    :damage => @is_damaged = true
    :repair => @is_damaged = false
    :remove => @on_file = none
    :wait => _ = @look()
    :save_to_full_disk => if @look() and @saved_under == [@known] { @is_news = false }
    :save => if @look() {
      if @saved_under != [@known] { @saves += 1 }
      (@is_news, @saved_under) = (false, [@known])
    }
    :new_form => (@is_news, @saved_under) = (false, [])
  }
}

fn Office.write_file(self) {
  _ = Fs.files.swap_remove("fence-limits.json")
  if @on_file is some(village) { office.save_limits(village, LimitsInUse.samples()) }
  if @is_damaged { Fs.files["fence-limits.json"] = [] }
}

test "whatever happens to the limits file, the screen and each application give the right warning" (
  seed: u64,
) {
  set_time_limit(120s)
  var rng = random.new(seed), counter = Counter.start(), expected = Office {}
  _ = counter.press(fence_at_the_limit)
  for _ in 0..20 {
    events: List<OfficeEvent> = [
      :edit_elsewhere(50 + rng.below(3)),
      :damage,
      :repair,
      :remove,
      :wait,
      :save,
      :save_to_full_disk,
      :new_form,
    ]
    event = events[rng.below(events.size)]
    expected.follow(event)
    Fs.free_bytes = 1_000_000
    expected.write_file()
    if event is :save_to_full_disk { Fs.free_bytes = 0 }
    screen = match event {
      :wait => counter.wait(1s)
      :save | :save_to_full_disk => counter.press("s")
      :new_form => counter.press("ny" + fence_at_the_limit)
      else => counter.press("")
    }

    expect screen.contains("CAN'T READ THE LIMITS") == expected.saw_damage
    expect screen.contains("NEW LIMITS") == (expected.is_news and not expected.saw_damage)
    expect screen.contains("SAMPLE LIMITS") == (expected.known is none and not expected.saw_damage)
    expect saved_applications().size == expected.saves
    if counter.state.save_outcome()
        is some(:saved(path) | :already_saved(path) | :written_again(path) | :text_altered(path)) {
      expect Fs.files[path].contains("NOT FOR FILING") == (expected.known is none)
      expect Fs.files[path].contains(
        "at least {(expected.known else limits.sample).open_from}% open"
      )
    }
  }
}
