#!/bin/sh
# Releases the other sorts of importer, when they use only part of this package.
kind=Text
. test/parts.sh

stet new page web > /dev/null
rm page/site/src/app.tests
printf 'import ./part\n\nview Page() { <p>{part.answer()}</p> }\n' > page/site/src/app.stet
(cd page && stet add "$package" load/arrivals)

cp -R empty_tool tool
printf 'import ./part\n\nfn main() { Console.print(part.answer()) }\n' > tool/src/main.stet
(cd tool && stet add "$package" load/arrivals)

# released < BODY
# A library for Python, a web page and a tool can each be released with that body.
released() {
  module export > part/part.stet
  sed '/^pub module$/d; s/^export/pub/' part/part.stet | tee page/site/src/part.stet > tool/src/part.stet
  (cd part && stet release --lib python part.stet -o ../python)
  (cd page && stet release)
  (cd tool && stet release)
}

released <<'END'
  model = Model<Kind>([Source { kind: "request", rate: Rate.constant(10.0) }])
  var rng = random.new(7)
  var events = model.events(edit rng)
  "{events.until(10s).size}"
END

released <<'END'
  model = Model<Kind>([Source { kind: "request", rate: Rate.constant(10.0) }])
  "{model.expected_spontaneous(0s, 10s)}"
END

released <<'END'
  "{Rate.constant(10.0).expected(0s, 10s)}"
END
