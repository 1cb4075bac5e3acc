#!/bin/sh
# Releases a library for Python, a web page and a tool that use only part of this package.
. test/helpers/importers.sh

kind=Text
new_library part
new_page
new_tool

# released < BODY
released() {
  partial_module export > part/part.stet
  release_library part python

  sed '/^pub module$/d; s/^export/pub/' part/part.stet > part.stet
  release_page part 'part.answer()'
  release_tool part 'part.answer()'
}

released <<'END'
  model = Model<Kind>([Source { kind: "request", rate: Rate.constant(10.0) }])
  var rng = random.new(7)
  var events = model.events(edit rng)
  "{events.until(10s).size}"
END

released <<'END'
  model = Model<Kind>([Source { kind: "request", rate: Rate.constant(10.0) }])
  "{model.expected_spontaneous(0s, 10s)}"
END

released <<'END'
  "{Rate.constant(10.0).expected(0s, 10s)}"
END
