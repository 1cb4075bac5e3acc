// The part of a run that gives spontaneous events: the arrivals of its sources, in time order.

import random

import ./draws { draw_exponential }
import ./event { Event }
import ./place { Place }
import ./rate { Position, Rate }
import ./source { Source }
import ./time { end_of_time }

// Each source has its own generator, so that a change to the rest of the model leaves its arrivals
// as they were.
type Cursor {
  rng: random.Rng,
  position: Position,
  left_in_batch: Int = 0,  // It's zero until the batch's first event is taken.
} where left_in_batch >= 0

// The next arrival of a source.
type Due { time: Duration, source: Size }

internal type Arrivals {
  internal readonly sources: List<Source<Int>>,
  cursors: List<Cursor>,
  queue: Heap<Due>,
}
  claim @cursors.size == @sources.size
  claim is_heap(@queue.items(), is_earlier)
  claim every due in @queue.items() { can_arrive(@sources, due.source, due.time) }

internal fn Arrivals.new(take sources: List<Source<Int>>, edit rng: random.Rng) -> Arrivals {
  claim identical(result.sources, old sources)

  var cursors = List<Cursor>(), queue = Heap<Due>()
  for index, source in sources {
    var cursor = Cursor { rng: random.new(rng.next()), position: Position.start() }
    if cursor.draw_time(source.rate) is some(time) {
      queue.push(Due { time, source: index }, is_earlier)
    }

    cursors.push(cursor)
  }

  Arrivals { sources, cursors, queue }
}

// The time of the next event, or the end of time if there are no more.
internal fn Arrivals.next_time(self) -> Duration { @queue.peek()?.time else end_of_time }

// The next event's place in the run's order.
internal fn Arrivals.next_place(self) -> Place {
  Place { time: @next_time(), is_child: false, origin: @queue.peek()?.source else 0 }
}

// Uses up the next event, and returns it with this id.
internal fn Arrivals.pop(edit self, id: Int) -> Event<Int> {
  require @next_time() < end_of_time

  claim result.id == id and result.time == (old self).next_time()
  claim result.cause is :spontaneous(source) and can_arrive(@sources, source, result.time)
  claim result.cause is :spontaneous(source) and identical(result.kind, @sources[source].kind)
  claim result.generation == 0 and result.root == id and result.attempt == 1
  claim @next_time() >= result.time
  claim result.place() == (old self).next_place() and @next_place() >= result.place()
  claim identical(@sources, old @sources)

  Due { time, source } = copy (@queue.peek() else never)
  edit cursor = @cursors[source]
  if cursor.left_in_batch == 0 {
    cursor.left_in_batch = @sources[source].batch.draw(edit cursor.rng)
  }

  cursor.left_in_batch -= 1
  if cursor.left_in_batch == 0 {
    if cursor.draw_time(@sources[source].rate) is some(next) {
      // On a slope, rounding can put two arrivals that are very close in the wrong order.
      @queue.replace_first(Due { time: max(next, time), source }, is_earlier)
    } else {
      @queue.pop(is_earlier)
    }
  }

  kind = @sources[source].kind
  Event { id, time, kind, cause: :spontaneous(source), root: id, generation: 0 }
}

fn Cursor.draw_time(edit self, rate: Rate) -> Duration? {
  rate.advance(edit @position, draw_exponential(edit @rng))
}

fn is_earlier(a: Due, b: Due) -> Bool { (a.time, a.source) < (b.time, b.source) }

internal spec fn Arrivals.is_empty(self) -> Bool { @queue.items().is_empty() }

// Whether there's such a source, and its rate is above zero at this time.
internal spec fn can_arrive(sources: [Source<Int>], source: Int, time: Duration) -> Bool {
  0 <= source < sources.size and 0s <= time < end_of_time and sources[source].rate.at(time) > 0.0
}
