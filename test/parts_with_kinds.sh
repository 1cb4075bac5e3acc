# Importers that make a model. Each script that runs this gives it a type of kind, and two values.
kind=$1 request=$2 query=$3
. test/parts.sh

steady="model = Model<Kind>([Source { kind: $request, rate: Rate.constant(10.0) }])"
retried="delay = Delay.exactly(1s)
  model = Model<Kind>(
    [Source { kind: $request, rate: Rate.constant(10.0) }],
    [Trigger { parent: $request, child: $query, strength: 2.0, delay }],
    [Policy { kind: $request, chance: Chance.constant(0.5), delays: [delay], keep_trying: true }],
  )"
start="var rng = random.new(7)
  var events = model.events(edit rng)"

ready Events.until 98 <<END
  $steady
  $start
  "{events.until(10s).size}"
END

ready "a run with retries" 481 <<END
  $retried
  $start
  "{events.until(10s).size}"
END

ready Model.expected_spontaneous 100 <<END
  $steady
  "{model.expected_spontaneous(0s, 10s)}"
END

ready Model.new 1 <<END
  $retried
  "{model.sources.size}"
END
