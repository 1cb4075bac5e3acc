#!/bin/sh
exec sh test/parts_with_kinds.sh Int 0 1
