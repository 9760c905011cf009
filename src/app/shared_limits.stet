// Following the village's limits, which any counter may edit.
part of app

// What this counter found when it read the limits again.
type LimitsNews = changed | unreadable(reason: Text)

// Keeps the screen up to date with the limits in the file.
pub fn App.watch_limits(edit self) {
  claim @has_fence_of(old self) and @questions == old @questions
  claim if old @mode is not :filling(:limits, _) { office.load_limits called }
  claim every office.load_limits() returned saved { agrees_with_file(@limits, saved) }

  // An edit has to be saved against the limits that it began from, or it could undo another's.
  if @mode is :filling(:limits, _) { return }
  _ = @reload_limits()
}

// Takes up any limits that another counter has saved. Returns none if there's nothing new. If the
// file has gone, this counter keeps the limits that it has.
fn App.reload_limits(edit self) -> LimitsNews? {
  saved = office.load_limits() catch e {
    @can_read_limits = false
    return :unreadable("{e}")
  }

  @can_read_limits = true
  village = try saved
  if LimitsInUse.village(village) == @limits { return none }
  @apply_limits(village)
  @has_new_limits = true
  :changed
}

fn App.apply_limits(edit self, village: Limits) {
  @limits = LimitsInUse.village(village)
  if edit @proposal is some(current) { current.set_limits(@limits) }
}

// The form's revision, if that was judged by other limits than today's.
pub fn App.outdated_revision(self) -> Ordinal? {
  saved = try @base
  if saved.contents.limits() == @limits { none } else { saved.id.revision }
}

// Whether the limits file has no news for a counter. `on_file` is none if there's no such file.
spec fn agrees_with_file(in_use: LimitsInUse, on_file: Limits?) -> Bool {
  on_file is none or (on_file == in_use.figures and not in_use.are_samples)
}
