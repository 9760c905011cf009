// Runs the view with no terminal, so that a test can sit at a counter as a clerk does.
import extra/term_ui as ui
import extra/tui
import /src/app { App }
import /src/model { Job }
import /src/office
import /src/view
import ./typing { elm, oak, our_limits, set_height, typed_limits, typed_lot, typed_run }

pub data Counter { state: App, session: ui.Session }

// Starts a counter as main does, so it uses the samples unless the folder has a limits file.
pub fn Counter.start() -> Counter {
  Counter { state: App.new(office.starting_limits()), session: ui.Session.new((80, 24)) }
}

// Returns the text on the screen after these keys are typed.
pub fn Counter.press(edit self, keys: Str) -> Text {
  @session.send_keys(keys)
  @render().text()
}

fn Counter.render(edit self) -> tui.Frame {
  @session.render((edit provider) => with ui.View = edit provider { view.show(edit @state) })
}

pub fn Counter.wait(edit self, time: Duration) -> Text {
  @session.advance(time)
  @press("")
}

pub fn Counter.enter(edit self, job: Job) {
  _ = @press(typed_lot(job.site))
  for run in job.runs { _ = @press("a" + typed_run(run)) }
  _ = @press(typed_limits(job.village))
}

// What's in each box of the open dialog.
pub fn Counter.answers(self) -> List<Text> {
  :filling(_, answers) = @state.mode else panic("no dialog is open")
  answers.entries.map(entry => entry.text)
}

// The first run's, in inches.
pub fn Counter.height(self) -> Int? { @state.proposal.map(proposal => proposal.runs[0].run.height) }

// The text of the highlighted row.
pub fn Counter.highlighted(edit self) -> Text { ui.highlighted_text(@render()) }

pub fn screen_after(groups: [Str]) -> Text {
  var counter = Counter.start(), screen = ""
  for keys in groups { screen = counter.press(keys) }
  screen
}

// A counter with the village's limits, at which Elm has been entered and not saved.
pub fn counter_with_elm() -> Counter {
  var counter = Counter.start()
  expect counter.press(our_limits + elm).contains("3 stretches, 50' in all")
  counter
}

// Elm is application 1, at revision 2, and Oak is application 2, which is still on the screen.
pub fn counter_after_elm_and_oak() -> Counter {
  var counter = Counter.start()
  _ = counter.press(our_limits + elm + "s" + set_height("2'6") + "sn" + oak + "s")
  counter
}
