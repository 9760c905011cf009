// Entering the village's limits, in place of the samples or of earlier ones.
import random
import system { FakeDisk, FakeEnv }
import /src/limits
import /src/office
import ./helpers/clerk { Counter }
import ./helpers/reading { no_variance, rows, saved_applications, six_inches_too_high }
import ./helpers/typing {
  along_the_street, done, elm_lot, escape, fence_at_the_limit, lower_front_yard, our_limits,
}

with Env = FakeEnv.new(), Fs, Disk, FileInfo, FileControl = FakeDisk.new()

// These differ from the samples in allowing only 3' in a front yard, and 2' in a corner.
const strict_figures: List<Text> = ["50", "6", "6", "25", "3", "3", "30", "2", "2", "10", "2", "2"]

test "edited limits are saved, and apply to the runs that are already entered" {
  var counter = Counter.start()
  expect counter.press(elm_lot + along_the_street).contains("SAMPLE LIMITS")
  screen = counter.press(lower_front_yard)
  expect screen.contains("6 stretches, 100' in all") and not screen.contains("SAMPLE LIMITS")
  expect office.load_limits()
    == limits.Limits { ..limits.sample, front_yard: limits.Heights { solid: 36, open: 48 } }
}

test "limits that can't be saved don't take effect" {
  Fs.free_bytes = 0
  var counter = Counter.start()
  expect counter.press(lower_front_yard).contains("can't be saved")
  expect counter.state.limits.figures == limits.sample and counter.state.limits.are_samples
}

test "limits with the last box blank are refused there, and the others are kept" {
  var counter = Counter.start()
  _ = counter.press(fence_at_the_limit + "v" + strict_figures[..11].join("\r") + done)
  expect office.load_limits() is none
  expect counter.session.focused_name() == "driveway_corner_open"
  expect counter.answers()[..11] == strict_figures[..11]

  screen = counter.press("2\r")
  expect screen.contains("1 stretch, 100' in all") and rows(screen).has(six_inches_too_high)
}

test "the samples can't be made the village's limits without typing them" {
  var counter = Counter.start()
  _ = counter.press(fence_at_the_limit + "v" + each(done, "\r".repeat(12)))
  expect office.load_limits() is none
  expect counter.answers() == List.filled(12, Text())
  expect counter.session.focused_name() == "open_from"

  expect counter.press(escape).contains("SAMPLE LIMITS")
  _ = counter.press("s")
  expect office.load_limits() is none and saved_applications()[0].contains("NOT FOR FILING")
}

test "figures that a clerk types count, even if they equal the samples" {
  var counter = Counter.start()
  screen = counter.press(fence_at_the_limit + our_limits + "s")
  expect office.load_limits() == limits.sample
  expect screen.contains(no_variance) and not screen.contains("SAMPLE LIMITS")
  expect not saved_applications()[0].contains("NOT FOR FILING")
}

test "a counter that still has sample limits can't replace the village's" {
  var first = Counter.start(), second = Counter.start()
  _ = second.press(our_limits.trim_suffix("\r"))
  _ = first.press(lower_front_yard)
  expect not first.press("v65{done}").contains("can't be saved")
  _ = second.wait(2s)
  expect second.press(done).contains("another counter has changed them")
  expect office.load_limits() == first.state.limits.figures
    and first.state.limits.figures.open_from == 65

  _ = second.press(escape)
  expect second.press("v").contains("65%")
  expect not second.press("70{done}").contains("can't be saved")
  expect office.load_limits() == limits.Limits { ..first.state.limits.figures, open_from: 70 }
}

test "once the limits file has gone, a new counter can't put the samples in their place" {
  var first = Counter.start(), second = Counter.start()
  _ = first.press(fence_at_the_limit + "v" + strict_figures.join("\r") + done)
  _ = Fs.files.swap_remove("fence-limits.json")
  screen = second.press("v{done}")
  expect rows(first.wait(1s)).has(six_inches_too_high)
  expect screen.contains("Type a whole number") and office.load_limits() is none

  _ = first.press("v")
  expect first.answers().join(" ") == "50% 6' 6' 25' 3' 3' 30' 2' 2' 10' 2' 2'"
}

test "a counter that's still running can write the limits again once their file has gone" {
  var counter = Counter.start()
  _ = counter.press(our_limits)
  removed = Fs.files.swap_remove("fence-limits.json")
  _ = counter.press("v{done}")
  expect Fs.files["fence-limits.json"] == removed
  expect not Counter.start().press("").contains("SAMPLE LIMITS")
}

// In the order of the dialog's boxes.
fn figures(village: limits.Limits) -> List<Int> {
  [
    (Int(village.open_from), village.whole_lot),
    (Int(village.front_yard_depth), village.front_yard),
    (Int(village.street_corner_size), village.street_corner),
    (Int(village.driveway_corner_size), village.driveway_corner),
  ].flat_map(((first, heights)) => [first, heights.solid, heights.open])
}

test "each figure that's saved as a limit was typed, or was read from the file" (seed: u64) {
  set_time_limit(120s)
  var rng = random.new(seed), counters = [Counter.start(), Counter.start()]
  var on_file: List<Int>? = none, known: List<List<Int>?> = [none, none]
  for _ in 0..5 {
    if rng.below(2) == 0 {
      _ = Fs.files.swap_remove("fence-limits.json")
      on_file = none
    }

    at = rng.below(counters.size)
    known[at] = on_file else known[at]
    percent_skipped = [0, 10, 50, 100][rng.below(4)]
    var typed = List<Text>(), expected = List<Int?>()
    for box in 0..12 {
      if rng.below(100) < percent_skipped {
        typed.push("")
        expected.push(known[at].map(village => village[box]))
      } else {
        figure = rng.below(101)
        typed.push(if box == 0 { "{figure}" } else { "{figure}\"" })
        expected.push(figure)
      }
    }

    edit counter = counters[at]
    _ = counter.press("v" + typed.join("\r") + ["\r", done][rng.below(2)])
    if expected.find(none) is some(blank) {
      :filling(_, answers) = counter.state.mode else panic("box {blank + 1} wasn't typed")
      expect counter.session.focused_name() == answers.entries[blank].field.name
      _ = counter.press(escape)
    } else {
      on_file = expected.filter_map(figure => figure)
      known[at] = on_file
    }

    expect office.load_limits().map(village => figures(village)) == on_file
    expect counter.state.limits.are_samples == (known[at] is none)
    expect figures(counter.state.limits.figures) == (known[at] else figures(limits.sample))
  }
}
