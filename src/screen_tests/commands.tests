// Which commands are on offer, in either case and on a screen of any size.
import system { FakeDisk, FakeEnv }
import ./helpers/clerk { Counter, screen_after }
import ./helpers/reading { no_variance }
import ./helpers/typing {
  along_the_street, ctrl_c, done, elm_lot, escape, fence_at_the_limit, up, up_the_east_side,
}

with Env = FakeEnv.new(), Fs, Disk, FileInfo, FileControl = FakeDisk.new()

test "there are no runs to add, edit or apply for before there's a lot" {
  expect screen_after(["aedps"]) == screen_after([""])
}

test "with nothing to undo, the commands fit on one row of 80 columns" {
  expect screen_after([elm_lot, along_the_street, "so\r"]).lines()[22..]
    == ["", "r name l lot a add e edit d delete p draft v limits o open n new s save q quit"]
}

test "the form works with Caps Lock on" {
  var counter = Counter.start()
  expect counter.press(fence_at_the_limit.upper_ascii()).contains(no_variance)
  expect counter.press("D").contains("Delete run 1?")
  expect not counter.press("N").contains("Delete run 1?") and counter.state.run_count() == 1
  expect counter.press("P").contains("(DRAFT)")
  _ = counter.press(escape)
  expect counter.press("S").contains("Saved as")
  expect counter.press("DY").contains("Press a to add")
  expect counter.press("RAnn McKAY{done}").contains("Ann McKAY")
}

test "outside a box, every letter does the same in either case" {
  set_time_limit(120s)
  var before = Counter.start()
  _ = before.press(each("", fence_at_the_limit + up_the_east_side + up))
  _ = before.press(each("", "p", "d", "n", "q", ctrl_c))
  for letter in "abcdefghijklmnopqrstuvwxyz".chars {
    [lower, upper] = ["{letter}", "{letter}".upper_ascii()].map(key => {
      Fs.files.clear()
      var counter = copy before
      screen = counter.press(key)
      (screen, counter.session.has_quit(), counter.state)
    }) else panic("there are two cases")

    expect lower == upper
  }
}

test "a screen of any size can be drawn" (columns: u8, rows: u8) {
  set_time_limit(120s)
  var counter = Counter.start()
  _ = counter.press(elm_lot + along_the_street)
  counter.session.resize((columns, rows))
  for keys in ["", "v", escape, "so", escape, "rAnn{done}", "s", "n", "p", "q"] {
    expect counter.press(keys).lines().size <= rows
  }
}
