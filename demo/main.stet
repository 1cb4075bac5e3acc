// A day of traffic at a shop. It charts each hour, and then traces the day's worst retry storm back
// to the visit that started it.
import arrivals { Batch, Delay, Event, Model, Rate, Source, Trigger }
import random

type Kind = visit | checkout | retry

const events_per_mark = 250

fn shop() -> Model<Kind> {
  day = Rate.repeating([
    :flat(rate: 0.0, length: 6h),
    :slope(from: 0.0, to: 1.5, length: 3h),
    :slope(from: 1.5, to: 0.5, length: 2h),
    :flat(rate: 0.5, length: 5h),
    :slope(from: 0.5, to: 2.0, length: 3h),
    :slope(from: 2.0, to: 0.0, length: 5h),
  ])

  // One arrival in twenty is a party of six.
  visits = Source { kind: Kind.visit, rate: day, batch: Batch.weighted([(1, 19.0), (6, 1.0)]) }
  Model(
    [visits],
    [
      Trigger { parent: :visit, child: :checkout, strength: 0.3, delay: Delay.between(30s, 5m) },
      Trigger { parent: :checkout, child: :retry, strength: 0.05, delay: Delay.exactly(10s) },
      Trigger { parent: :retry, child: :retry, strength: 0.97, delay: Delay.exponential(2s) },
    ],
  )
}

fn print_hour(hour: Int, expected: F64, window: [Event<Kind>]) {
  spontaneous = window.count(event => event.parent() is none)
  provoked = window.size - spontaneous
  numbers = [expected.to_fixed(0), "{spontaneous}", "{provoked}"].map(text => text.pad_start(13))
  bar = "#".repeat(spontaneous / events_per_mark) + "+".repeat(provoked / events_per_mark)
  Console.print("{hour.zero_pad(2)}:00{numbers.join("")}  {bar}".trim_end())
}

// `day` has every event so far, so an id is an index in it.
fn print_worst_burst(day: [Event<Kind>]) {
  bursts = day.group_by(event => event.root).values()
  worst = bursts.max_by(burst => burst.size) else return
  last = worst[worst.size - 1]
  Console.print(
    "\nThe worst burst had {worst.size} events. The last of them traces back like this:"
  )

  var event = last
  loop {
    if event.id == last.id or event.generation <= 2 {
      Console.print("  generation {event.generation}: {event.kind} {event.id}, at {event.time}")
    } else if event.generation == 3 {
      Console.print("  ...")
    }

    event = day[event.parent() else break]
  }
}

fn main() {
  model = shop()
  var rng = random.new(2027)
  var events = model.events(edit rng), day = List<Event<Kind>>()

  Console.print("hour      expected  spontaneous     provoked")
  for hour in 0..24 {
    (from, to) = (hour * 1h, (hour + 1) * 1h)
    window = events.until(to)
    print_hour(hour, model.expected_spontaneous(from, to), window)
    day.append(window)
  }

  print_worst_burst(day)
}
