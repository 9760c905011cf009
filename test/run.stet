// Types into the built program, PROGRAM, on a terminal of its own, and checks what it draws and
// saves.
import exec
import io
import net
import settings
import tasks
import extra/tui
import /src/office
import /src/plan { Plan }
import /src/revision { Form }

// `screen` is a terminal emulator, on which the program's output is played.
type Counter { child: exec.Child, terminal: net.ConnId, screen: tui.Pane }

fn Counter.press(edit self, keys: Str, expected: Str) {
  @terminal.add(keys.bytes)
  while not @screen.frame(0).text().contains(expected) {
    output = tasks.limit_waits(30s, () => @terminal.next()) catch _ { none }
    _ = @screen.push(output else panic("it didn't show {expected}, but {@screen.frame(0).text()}"))
  }
}

fn check_file(path: Path, expected: Str) {
  text = io.read_text(path)
  if not text.contains(expected) { panic("the file doesn't have {expected}, but {text}") }
}

// Nobody has entered the village's limits yet, so this is saved under the samples.
fn serve_a_corner_lot(edit counter: Counter) {
  counter.press("rAnn Lee\r12 Elm Street\rl100\r150\rS W\rS\r60\r12\r", "Lot: 100' by 150'")
  counter.press("a0\r0\rE\r100\r3'6\r0\r", "3 stretches, 50' in all")
  counter.press("s", "Saved as fence-applications/application-1.txt")
  check_file("fence-applications/application-1.txt", "Stretch 3: 10' of run 1, 1' too high")
}

fn serve_the_largest_lot(edit counter: Counter) {
  counter.press("nl99999\r99999\rN E S W\rS\r50000\r12\r", "Lot: 99999' by 99999'")
  for number in 1..=20 {
    counter.press("a0\r0\rE\r99999\r99999'\r0\r", "Run {number}: 0' E")
  }

  counter.press("", "140 stretches, 1999980' in all")

  // Lifting the whole lot's limit changes nothing, since these runs are all in the front yard.
  counter.press("v\r99999'\x13s", "application-3.txt")
  check_file("fence-limits.json", "1199988")
  check_file(
    "fence-applications/application-3.txt",
    "Stretch 140: 30' of run 20, 99996'6\" too high",
  )
}

// This is the slowest undo, since the limits have been edited and every run has to be cut again.
fn undo_on_the_largest_lot(edit counter: Counter) {
  counter.press("u", "Undone: added run 20")
  counter.press("", "133 stretches, 1899981' in all")
}

// The fence is within the sample limits, until the first counter lowers the front yard's.
fn lower_a_limit_at_another_counter(edit first: Counter, edit second: Counter) {
  second.press("nl100\r150\rS\rnone\x13a0\r0\rE\r100\r3'6\r0\r", "No variance is needed")
  first.press("v50\r6\r6\r25\r3\r4\r30\r2'6\r3\r10\r2'6\r3\r", "6 stretches, 100' in all")
  second.press("", "1 stretch, 100' in all")
  second.press("s", "application-2.txt")
  check_file("fence-applications/application-2.txt", "Stretch 1: 100' of run 1, 6\" too high")
  first.press("s", "application-1-rev-2.txt")
}

fn reopen_the_largest_lot(edit counter: Counter) {
  counter.press("o3\r", "Application 3, revision 1")
  counter.press("", "140 stretches, 1999980' in all")
  counter.press("s", "Already saved as fence-applications/application-3.txt")
  counter.press("dys", "application-3-rev-2.txt")
  check_file(
    "fence-applications/application-3-rev-2.txt",
    "Before: A variance is needed for 140 stretches",
  )
}

// The rest of them are copies of application 1, for other residents.
fn list_two_thousand(edit counter: Counter) {
  elm = office.load_application(1).contents
  var form = Form { applicant: elm.applicant, proposal: Plan.of(elm.site, elm.runs, elm.limits()) }
  for number in 4..=2000 {
    form.applicant.name = "Resident {number}"
    _ = office.save_application(form, none)
  }

  start = Clock.monotonic()
  counter.press("o", "Resident 2000")
  taken = Clock.monotonic() - start
  if taken > 1s { panic("the list took {taken}") }
  counter.press("ANN\r", "Application 1, revision 2  Ann Lee")
}

// Hundreds of the 2,000 have a 3 in their number.
fn save_the_largest_lot_for_another_resident(edit counter: Counter) {
  counter.press("o3\ry", "Application 3, revision 2")
  counter.press("rGrange Hall\x13s", "Application 3 was saved for:")
  counter.press("a", "Saved as fence-applications/application-2001.txt")
  check_file("fence-applications/application-2001.txt", "133 stretches")
}

fn interrupt_a_dialog(edit counter: Counter) {
  counter.press("rAB\x03", "This form isn't saved. Quit anyway?")
  counter.press("nC", "ABC")
  counter.press("\x03", "Quit anyway?")
  counter.quit("\x03", 130)
}

fn Counter.start() -> Counter {
  program = settings.program("PROGRAM") else panic("PROGRAM isn't set")
  options = exec.Start {
    input: :terminal,
    output: :terminal,
    rows: 24,
    columns: 80,
    input_permit: exec.any_input(),
  }

  :started(child) = exec.start(program, options) else panic("it didn't start")
  terminal = Exec.stream(child, :input) else panic("it has no terminal")
  var counter = Counter { child, terminal, screen: tui.Pane.new(80, 24, 0) }
  counter.press("", "Fence Variance Application")
  counter
}

fn Counter.quit(edit self, key: Str, status: Int) {
  @terminal.add(key.bytes)

  // Read to the end, since it can't end while the terminal's buffer is full.
  while tasks.limit_waits(10s, () => @terminal.next()) is not none {}
  :exited(code) = exec.wait_for_end(@child) else panic("it didn't end cleanly")
  if code != status { panic("it ended with {code}, not {status}") }
}

fn main() {
  var first = Counter.start(), second = Counter.start()
  serve_a_corner_lot(edit first)
  lower_a_limit_at_another_counter(edit first, edit second)
  interrupt_a_dialog(edit second)
  serve_the_largest_lot(edit first)
  undo_on_the_largest_lot(edit first)
  first.quit("qy", 0)

  var third = Counter.start()
  reopen_the_largest_lot(edit third)
  list_two_thousand(edit third)
  save_the_largest_lot_for_another_resident(edit third)
  third.quit("q", 0)
}
