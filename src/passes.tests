test next_step {
  :unchanged, [], false                             => :report
  :unchanged, [:changed, :changed], true            => :report
  :changed, [:changed], false                       => :start_over
  :changed_unchecked, [], false                     => :start_over
  :changed, [:changed_unchecked], false             => :start_over
  :unchanged, [:changed_unchecked, :changed], false => :give_up(:past_heat_in_doubt)
  :changed, [], true                                => :give_up(:signaled)
  :changed, [:changed, :changed], false             => :give_up(:too_many_passes)
}
