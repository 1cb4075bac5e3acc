#!/bin/sh
exec sh test/shipping.sh 'request | query' :request :query
