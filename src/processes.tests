// The scripts in test/ try this module on real processes.
fn survey_of(activities: List<Activity>) -> Survey {
  sum_up(List.filled_by(activities.size, at => Thread { process: at, activity: activities[at] }))
}

test "a script that waits for the program that asks is waiting" {
  expect survey_of([:parked, :reading])
    == Survey { attention: :waiting, is_at_rest: true, listeners: [1] }
}

test "a tool that works while one thread watches the keyboard isn't at rest" {
  expect survey_of([:reading, each(Activity.working, Activity.unclear)])
    == Survey { attention: :divided, is_at_rest: false, listeners: [0] }
}

test "if none is seen to read, any that isn't parked may be the listener" {
  expect survey_of([:parked, :unclear, each(Activity.unclear, Activity.working)])
    == Survey { attention: :maybe, is_at_rest: false, listeners: [1, 2] }
}

test "a tool that doesn't read its terminal is busy" {
  expect survey_of([:parked, :parked])
    == Survey { attention: :busy, is_at_rest: false, listeners: [] }
  expect survey_of([:parked, :working])
    == Survey { attention: :busy, is_at_rest: false, listeners: [1] }
}

test "two readers are a crowd, whatever the others do" {
  expect survey_of([:reading, each(Activity.all), :reading]).attention == :crowded
}

test "the pollers are only known if no part of the tool is hidden" {
  asleep = Sleeper { process: 1, thread: "1", sleeps: 5 }
  is_hidden = each(false, true)
  threads = [
    Thread { process: 1, activity: :unclear, poller: asleep },
    Thread { process: 2, activity: :unclear, is_hidden },
  ]
  expect sum_up(threads).pollers == if is_hidden { :hidden } else { :among([asleep]) }
}
