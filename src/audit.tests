import ./samples { sample_audit }

fn state_at(amps: Amps) -> State { sample_audit().state_of(10.0, amps) }

test state_at {
  -10.0                   => :off
  0.0                     => :off
  0.1                     => :off
  0.101                   => :drifting
  8.999                   => :drifting
  9.0                     => :steady
  11.0                    => :steady
  11.001                  => :drifting
  9_000_000_000_000_000.0 => :drifting
}

test "the period covers every month" { expect sample_audit().period().hours() == 744 + 672 }
