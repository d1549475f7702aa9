import ./fixtures { codec, no_requirements, option_with, year_of }

const codec_fix = Event { id: 1, day: 20, what: :fix(codec) }

fn breaches_of(option: Option, wanted: Requirements) -> List<Breach> {
  scenario = year_of([(10, :release), (20, :fix(codec))])
  breaches(wanted, scenario, option, ledger.run_year(scenario, option))
}

fn at_most(most: Bound) -> Limit { Limit { is_on: true, most } }

test "a library has to exist where the option looks for it" {
  expect breaches_of(option_with(:runtime, :system), no_requirements()) == []
  expect breaches_of(option_with(:runtime, :runtime), no_requirements())
    == [:not_supplied("Codec", :runtime)]
}

test "offline installation allows only bundled and preinstalled libraries" {
  offline = Requirements { ..no_requirements(), installs_offline: true }
  expect breaches_of(option_with(:system, :bundled), offline) == []
  expect breaches_of(option_with(:runtime, :system), offline)
    == [:needs_network("Toolkit", :runtime), :needs_network("Codec", :system)]
}

test "a sandbox can be required" {
  wanted = Requirements { ..no_requirements(), is_sandboxed: true }
  option = option_with(:bundled, :bundled)
  expect breaches_of(option, wanted) == [:not_sandboxed]
  expect breaches_of(Option { ..option, is_sandboxed: true }, wanted) == []
}

test "a limit may be reached but not passed" {
  option = option_with(:bundled, :system)
  met = Requirements {
    ..no_requirements(),
    wait_days: at_most(9),
    package_megabytes: at_most(50),
    labor_hours: at_most(5),
  }

  expect breaches_of(option, met) == []

  missed = Requirements {
    ..no_requirements(),
    wait_days: at_most(8),
    package_megabytes: at_most(49),
    labor_hours: at_most(4),
  }

  expect breaches_of(option, missed)
    == [:too_large(50, 49), :too_much_work(49, 4), :too_slow(codec_fix, 90, 8)]
}
