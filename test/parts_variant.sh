#!/bin/sh
exec sh test/parts_with_kinds.sh 'request | query' :request :query
