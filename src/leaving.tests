// Leaving tries an unsaved season once more, and says so if that fails.
import server/scenarios
import ./two_sittings { Events, Health, Parting, check_saving }

test "leaving saves what's unsaved, or says so" (events: Events, parting: Parting) with scenarios {
  set_time_limit(120s)
  check_saving(events, parting)
}

test "leaving after a failed save tries once more, whatever the disk does" with scenarios {
  parting = Parting { types_quit: each(true, false), health: each(Health.all) }
  check_saving([:turn(0, each(:full, :fails_late, :unreadable))], parting)
}
