// The files that the village office keeps, in the folder that the program is started in.
import codec
import io
import json
import sha256
import system
import time { Date }
import zone
import ./limits { Limits, LimitsInUse }
import ./revision { Form, Id, Ordinal, Revision }

// Returns none only if they've never been saved. A file that can't be read is a failure, so that
// sample limits never stand in for the village's.
pub fn load_limits() -> Limits? {
  claim if succeeds and result is none { io.read failed io.Error { reason: :missing, .. } }

  saved = io.read("fence-limits.json") catch io.Error { reason: :missing, .. } { return none }
  json.decode_saved<Limits>(saved)
}

// What a counter uses when it starts.
pub fn starting_limits() -> LimitsInUse {
  claim if succeeds {
    last load_limits() returned saved
      and result.are_samples == (saved is none)
      and (saved is none or saved == result.figures)
  }

  if load_limits() is some(saved) { LimitsInUse.village(saved) } else { LimitsInUse.samples() }
}

pub data ChangedElsewhere {}

ChangedElsewhere is Shown {
  fn text(self) -> LogLine {
    "another counter has changed them. Press Esc and then v to see them"
  }
}

// This only replaces the limits that the counter is using, since any others are another counter's
// edit. So a counter that's using the samples replaces none.
pub fn save_limits(village: Limits, in_use: LimitsInUse) {
  io.update("fence-limits.json", contents => {
    if contents is some(saved) and LimitsInUse.village(json.decode_saved<Limits>(saved)) != in_use {
      fail ChangedElsewhere {}
    }

    (json.pretty(json.encode(village)) + "\n").into_bytes()
  })
}

// Each revision has a record and a text. It exists from the moment that its record does, which is
// written whole or not at all, and only if no other counter has taken its name. The text is a copy
// for printing, which clerks move away.
table Kind | folder: Path         | suffix: Str {
  text     | "fence-applications" | ".txt"
  record   | "fence-records"      | ".record"
}

fn Kind.path(self, id: Id) -> Path {
  revision = if id.revision == 1 { "" } else { "-rev-{id.revision}" }
  name = "application-{id.number}{revision}{@suffix}"
  "{@folder}/{name}"
}

fn Kind.id_in(self, name: Str) -> Id? {
  stem = try (try name.strip_prefix("application-")).strip_suffix(@suffix)
  (number, revision) = stem.cut_text("-rev-")
  id = Id { number: try ordinal_in(number), revision: try ordinal_in(revision else "1") }

  // A text that someone has renamed, as with a date and time, mustn't set the next number.
  if self is :text and u32.of(id.number) is none { none } else { id }
}

fn ordinal_in(digits: Str) -> Ordinal? { Ordinal.of(try digits.parse_digits(10)) }

// Where the clerk can find a revision's text.
pub fn text_path(id: Id) -> Text { Kind.text.path(id).display() }

// The latest revision of each application, going by the names of its records and its texts. Texts
// are listed first, so that one that's being saved isn't seen without its record.
pub fn latest_revisions() -> Map<Ordinal, Ordinal> {
  var latest = Map<Ordinal, Ordinal>()
  for kind in [Kind.text, Kind.record] {
    names = io.list_names(kind.folder) catch io.Error { reason: :missing, .. } { continue }
    for name in names {
      id = kind.id_in(name) else continue
      latest[id.number] = max(id.revision, latest.get(id.number) else 1)
    }
  }

  latest
}

// Why an application that's in the folder can't be opened.
pub type Unopenable = text_only(Id) | damaged(Id)

pub Unopenable is Shown {
  fn text(self) -> LogLine {
    match self {
      :text_only(id) => "application {id.number} was saved as text only."
      :damaged(id) => "application {id.number} is damaged: revision {id.revision} can't be read."
    }
  }
}

pub data FilesGone { number: Ordinal }

pub FilesGone is Shown {
  fn text(self) -> LogLine { "application {@number}'s files have gone." }
}

// Returns its latest revision. If that can't be read, no earlier one stands in for it.
pub fn load_application(number: Ordinal) -> Revision {
  claim never uses files except [files.read]
  claim if succeeds {
    result.id.number == number
      and last latest_revisions() returned latest
      and latest.get(number) == result.id.revision
  }

  claim if succeeds {
    any io.read(path, _) returned record {
      path == Kind.record.path(result.id) and decode(record) == result
    }
  }

  revision = latest_revisions().get(number) else fail FilesGone { number }
  load_revision(Id { number, revision })
}

pub fn load_revision(id: Id) -> Revision {
  record = io.read(Kind.record.path(id)) catch e {
    // Before there were records, there were no later revisions either.
    fail if e.reason is :missing and id.revision == 1 {
      Unopenable.text_only(id)
    } else {
      Unopenable.damaged(id)
    }
  }

  saved = decode(record) else fail Unopenable.damaged(id)
  if saved.id != id or not saved.contents.is_whole() { fail Unopenable.damaged(id) }
  saved
}

// Why a form can't follow the revision that it came from.
pub type SaveRefusal = superseded(latest: Ordinal) | replaced | back_to_samples

pub SaveRefusal is Shown {
  fn text(self) -> LogLine {
    match self {
      :superseded(latest) =>
        "revision {latest} has been saved since this form's. Press o to open it."
      :replaced => "the record that this form came from has been removed or replaced."
      :back_to_samples => "this was last saved under the village's limits, and this counter is using sample limits. Press v to enter the village's."
    }
  }
}

// Returns the revision that holds the form, which is `base` itself if nothing has changed. `base`
// is the one that the form came from. `write_text` then makes the copy for printing.
pub fn save_application(form: Form, base: Revision?) -> Revision {
  // Nothing that's already there can be replaced or removed.
  claim never uses files except [files.read, io.make_folders, io.save_new, io.sync]

  // A revision follows the one that the form came from, and there's a new one just for a change.
  claim if succeeds {
    result.holds(form) and match base {
      none => result.id.revision == 1
      some(earlier) => if earlier.holds(form) {
        result == earlier and io.save_new never called
      } else {
        result.id.number == earlier.id.number and result.id.revision == earlier.id.revision + 1
      }
    }
  }

  // A new revision is only reported once this very call has made its record.
  claim if succeeds and result != base {
    any io.save_new(path, record, _) returned _ {
      path == Kind.record.path(result.id) and record == encode(result)
    }
  }

  // The village's application never goes back to the samples.
  claim if form.proposal.limits.are_samples
      and base is some(earlier)
      and not earlier.contents.limits().are_samples {
    fails and io.save_new never called
  }

  previous = base else return save_first_revision(form)
  latest = latest_revisions().get(previous.id.number) else fail SaveRefusal.replaced
  if latest > previous.id.revision { fail SaveRefusal.superseded(latest) }

  // If its records were removed, the number may be someone else's by now.
  on_file = load_revision(previous.id) catch Unopenable.text_only(_) { fail SaveRefusal.replaced }
  if on_file != previous { fail SaveRefusal.replaced }
  if form.proposal.limits.are_samples and not previous.contents.limits().are_samples {
    fail SaveRefusal.back_to_samples
  }

  if form.is_unchanged_since(previous) {
    // The counter that wrote its record may have stopped before the name was safe on the disk.
    io.sync(Kind.record.folder)
    return previous
  }

  next = form.revision_after(previous, today())
  if not add_record(next) { fail SaveRefusal.superseded(next.id.revision) }
  next
}

fn save_first_revision(form: Form) -> Revision {
  claim if succeeds { result.id.revision == 1 and result.holds(form) }

  date = today()
  io.make_folders(Kind.record.folder)
  var number = latest_revisions().keys().max() else 0
  loop {
    number += 1
    first = form.first_revision(number, date)
    if add_record(first) { return first }
  }
}

fn today() -> Date { zone.local(system.time_zone()).to_local(Clock.now()).date }

fn add_record(saved: Revision) -> Bool { add_file(Kind.record.path(saved.id), encode(saved)) }

// Returns false if another counter has just taken its name.
fn add_file(path: Path, contents: Str) -> Bool {
  io.save_new(path, contents) catch io.Error { reason: :exists, .. } { return false }
  true
}

pub type TextFile = written | intact | altered

// Writes a revision's text, unless a file already has its name.
pub fn write_text(saved: Revision) -> TextFile {
  claim never uses files except [files.read, io.make_folders, io.save_new]
  claim if succeeds and result is :written {
    any io.save_new(_, contents, _) returned _ { contents == saved.text }
  }

  path = Kind.text.path(saved.id)
  if not io.exists(path) {
    io.make_folders(Kind.text.folder)
    if add_file(path, saved.text) { return :written }
  }

  if io.read(path) == saved.text { :intact } else { :altered }
}

// A record is a line with a checksum, and then JSON. A damaged figure could still be good JSON.
fn encode(saved: Revision) -> Text {
  claim is_record_of(result, saved)

  body = json.encode(saved)
  "{checksum(body)}\n{body}"
}

fn decode(record: [u8]) -> Revision? {
  claim every saved: Revision {
    if is_record_of(record, saved) { result is none or result == saved }
  }

  (sum, some(body)) = record.cut('\n') else return none
  if sum != checksum(body) { return none }
  json.decode_saved<Revision>(body) catch _ { return none }
}

spec fn is_record_of(record: [u8], saved: Revision) -> Bool {
  record.cut('\n').1 is some(body) and json.spells(body, saved)
}

fn checksum(body: [u8]) -> Text {
  claim not result.has('\n')

  codec.hex(sha256.sha256(body))
}
