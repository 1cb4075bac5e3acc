#!/bin/sh
exec sh test/shipping.sh Text '"request"' '"query"'
