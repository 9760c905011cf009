import random
import system { FakeDisk, FakeEnv }
import tasks
import ./fixtures { plan_for }
import ./limits { Heights, sample }
import ./model

with Env = FakeEnv.new(), Fs, Disk, FileInfo, FileControl = FakeDisk.new()

// Opens a dialog, types over its first boxes and accepts it.
fn App.answer(edit self, subject: Subject, texts: [Str]) {
  @open_dialog(subject)
  if edit @mode is :filling(_, answers) {
    for at, text in texts { answers.entries[at].text = text }
  }

  @accept_dialog()
}

// Its fence is exactly as high as the sample limits allow in a front yard.
fn counter_with_a_fence() -> App {
  var counter = App.new(office.starting_limits())
  counter.answer(:lot, ["100", "150", "s", "none"])
  counter.answer(:run(0), ["0", "0", "e", "100", "3'6", "0"])
  counter
}

test "no save that begins after the limits are lowered uses the old ones" {
  office.save_limits(sample, LimitsInUse.samples())
  counters = List.filled_by(3, _ => counter_with_a_fence())
  simulate(only: [], () => {
    _ = tasks.map([0, 1, 2], at => {
      var counter = copy counters[at]
      if at == 0 { counter.answer(:limits, ["50", "6", "6", "25", "3"]) }

      var saves = 0
      for attempt in 0..3 {
        counter.answer(:resident, ["Resident {attempt}"])
        is_after_the_edit = office.load_limits() != sample
        counter.request_save()
        if not counter.questions.is_empty() { counter.save_form(:keep_number) }
        some(:saved(path)) = counter.save_outcome() else continue
        saves += 1
        expect Fs.files[path].utf8() == counter.draft_text()
        if is_after_the_edit { expect Fs.files[path].contains(`6" too high`) }
      }

      // A counter is held up once at most, to look at the new result.
      expect saves >= 2
    })
  })

  expect office.load_limits() == Limits { ..sample, front_yard: Heights { solid: 36, open: 48 } }
}

test "a lot that shrinks away from a run is blamed on a size that's too small" (seed: u64) {
  job = model.any_job(seed)
  proposal = plan_for(job)
  var rng = random.new(seed)
  ends = job.runs.flat_map(run => [run.place_at(0), run.place_at(run.length)])
  (width, depth) = (1 + rng.below(100), 1 + rng.below(100))
  var too_small = List<dialog.Field>()
  if ends.any(((east, _)) => east > width) { too_small.push(:lot_width) }
  if ends.any(((_, north)) => north > depth) { too_small.push(:lot_depth) }

  var counter = App { limits: proposal.limits, proposal }
  counter.answer(:lot, ["{width}in", "{depth}in", "none", "none"]) catch mistake {
    expect too_small.has(mistake.field)
    return
  }

  expect too_small.is_empty()
}

test "a reopened form has what was saved, and is judged by today's limits" (seed: u64) {
  var job = model.any_job(seed), rng = random.new(seed)
  applicant = Applicant { name: `Zoë "Z" O'Neil \ Co.`, address: "{seed} Elm Street" }
  proposal = plan_for(job)
  var first = App { limits: proposal.limits, applicant, proposal }
  first.request_save()

  job.village = model.any_limits(edit rng)
  var second = App.new(LimitsInUse.village(job.village))
  files = copy Fs.files
  second.reopen(1)
  reopened = second.proposal else panic("it has a lot")
  expect second.applicant == applicant and reopened.site == job.site
  expect reopened.runs.map(entry => entry.run) == job.runs
  expect application.summary(reopened) == job.summary()
  expect second.limits.figures == job.village and Fs.files == files
}

test "an application that can't be opened leaves the form as it was" {
  (text_only, damaged, gone) = (1, 2, 3)
  Fs.files["fence-applications/application-{text_only}.txt"] = []
  Fs.files["fence-records/application-{damaged}.record"] = []
  var counter = counter_with_a_fence()
  expect counter.reopen(text_only) fails office.Unopenable.text_only(_)
  expect counter.reopen(damaged) fails office.Unopenable.damaged(_)
  expect counter.reopen(gone) fails office.FilesGone(_)
  expect counter == counter_with_a_fence()
}

test "changes are taken back one at a time, as far as the blank form" {
  var counter = App.new(LimitsInUse.samples()), earlier = List<App>()
  dialogs: List<(Subject, List<Str>)> = [
    (:resident, ["Ann Lee"]),
    (:lot, ["100", "150", "s w", "none"]),
    (:run(0), ["0", "0", "e", "100", "3'6", "0"]),
    (:run(1), ["100", "0", "n", "150"]),
    (:run(0), ["0", "5"]),
    (:lot, ["100", "150", "w s"]),
  ]
  for (subject, texts) in dialogs {
    earlier.push(counter)
    counter.answer(subject, texts)
  }

  earlier.push(counter)
  counter.delete_selected_run()
  for before in reverse earlier {
    counter.undo()
    expect counter == App { ..before, undo_outcome: counter.undo_outcome }
  }

  counter.undo()
  expect counter == App { ..App.new(LimitsInUse.samples()), undo_outcome: :nothing_to_undo }
}

test "an edit of the limits isn't taken back, and what comes back is judged by it" {
  office.save_limits(sample, LimitsInUse.samples())
  var counter = counter_with_a_fence()
  counter.delete_selected_run()
  counter.answer(:limits, ["50", "6", "6", "10", "3"])
  files = copy Fs.files
  counter.undo()
  expect counter.proposal.map(proposal => application.summary(proposal))
    == "A variance is needed for 1 stretch, 100' in all."
  expect counter.proposal?.limits.figures == office.load_limits() and Fs.files == files
}
