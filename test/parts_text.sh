#!/bin/sh
exec sh test/parts_with_kinds.sh Text '"request"' '"query"'
