// Prints a tank's timeline, and then follows a ticket's priority by sleeping from change to change.

import crossings { Fields, Quantity, Rule, Rules, constant, field, last_tick }
import tasks

type Status = empty | on_reserve | fine
type Priority = normal | high | urgent

// Here a tick is a minute, and rates are in liters an hour.
fn show_tank() {
  rules = Rules<Status> {
    ordered: [
      Rule { when: [field("level").at_most(constant(0))], outcome: :empty },
      Rule { when: [field("level").below(field("reserve"))], outcome: :on_reserve },
    ],
    otherwise: :fine,
  }

  var level = Quantity(at: 0, value: 1000, rate: -70, per: 60)
  level.set_value(at: 720, value: 500)  // A delivery arrives.
  level.set_rate(at: 900, rate: -25)    // Demand drops.

  var fields = Fields()
  fields["level"] = level
  fields["reserve"] = Quantity(at: 0, value: 200, rate: 2, per: 60)

  for span in rules.timeline(fields, from: 0) {
    end = if span.last == last_tick { "on" } else { "through {span.last}" }
    Console.print("From minute {span.first} {end}, the tank is {span.outcome}.")
  }
}

// Here a tick is a millisecond since the ticket was opened.
fn follow_ticket() {
  rules = Rules<Priority> {
    ordered: [
      Rule { when: [field("age_seconds").at_least(constant(2))], outcome: :urgent },
      Rule { when: [field("age_seconds").at_least(constant(1))], outcome: :high },
    ],
    otherwise: :normal,
  }

  var fields = Fields()
  fields["age_seconds"] = Quantity(at: 0, value: 0, rate: 1, per: 1000)

  opened = Clock.monotonic()
  var now = 0
  Console.print("The ticket opens as {rules.outcome_at(fields, now)}.")
  while rules.next_change(fields, now) is some(change) {
    due = opened + Duration.from_ms(change.at)
    if tasks.sleep(due - Clock.monotonic()) is not :woke { return }
    Console.print("At {change.at} ms it becomes {change.outcome}.")

    // Going on from the change, and not from the clock, means that waking late skips nothing.
    now = change.at
  }
}

fn main() {
  show_tank()
  follow_ticket()
}
