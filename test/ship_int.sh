#!/bin/sh
exec sh test/shipping.sh Int 0 1
