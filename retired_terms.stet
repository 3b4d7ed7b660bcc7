// Nothing in the package uses these terms now. They're public, so they stay as they were for any
// importer whose own claims name them.
part of pacer

// For a call that's refused, this is `refusal_of`, unless it's a seek or a `set_repeating`.
pub spec fn Pacer.reason_to_refuse(self, now: Int) -> Refusal {
  if now < @last_reading { return :clock_ran_backwards }
  if @can_read(now) { :unrepresentable_speed } else { :too_many_steps }
}

// For a seek or a `set_repeating` that's refused, this is `refusal_of`.
pub spec fn Pacer.reason_to_refuse_seek(self, now: Int) -> Refusal {
  if not @can_read(now) { return @reason_to_refuse(now) }
  if @settings.recording is none { :no_recording } else { :outside_recording }
}

// Whether `target` is a position in the recording.
pub spec fn Settings.has_position(self, target: Int) -> Bool {
  @recording is some(recording) and 0 <= target <= recording.length
}
