#!/bin/sh
# Adds packages that use only part of this one, with each sort of kind. Each must be ready.
. test/helpers/importers.sh

add_importers() {
  new_library part

  steady="model = Model<Kind>([Source { kind: $request, rate: Rate.constant(10.0) }])"
  retried="delay = Delay.exactly(1s)
    model = Model<Kind>(
      [Source { kind: $request, rate: Rate.constant(10.0) }],
      [Trigger { parent: $request, child: $query, strength: 2.0, delay }],
      [Policy { kind: $request, chance: Chance.constant(0.5), delays: [delay], keep_trying: true }],
    )"
  start="var rng = random.new(7)
    var events = model.events(edit rng)"

  ready Events.until 98 <<END
    $steady
    $start
    "{events.until(10s).size}"
END

  ready "a run with retries" 481 <<END
    $retried
    $start
    "{events.until(10s).size}"
END

  ready Model.expected_spontaneous 100 <<END
    $steady
    "{model.expected_spontaneous(0s, 10s)}"
END

  ready Model.new 1 <<END
    $retried
    "{model.sources.size}"
END

  ready Model.events started <<END
    $steady
    $start
    "started"
END

  ready Events.next_time true <<END
    $steady
    $start
    "{events.next_time() is some(_)}"
END

  ready Events.next_before true <<END
    $steady
    $start
    "{events.next_before(10s)?.id == 0}"
END

  ready Events.next true <<END
    $steady
    $start
    "{events.next()?.id == 0}"
END

  ready "a loop over a run" 98 <<END
    $steady
    $start
    for event in take events {
      if event.time >= 10s { return "{event.id}" }
    }

    "ended"
END

  ready Event.parent 3 <<END
    event = arrivals.Event<Kind> {
      id: 4, time: 1s, kind: $query, cause: :provoked(3, 0), root: 3, generation: 1,
    }

    "{event.parent() else -1}"
END
}

for_each_kind add_importers
