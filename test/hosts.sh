#!/bin/sh
# Builds the library, and runs the Go package's tests and its demo against it.
set -eu

stet build --lib c petition.stet -o hosts/go/lib
cd hosts/go
go vet ./...
go test -count=1 ./...

# The demo finds its two planted clusters, and says the same on one core as on all of them.
shown=$(go run ./demo)
[ "$(echo "$shown" | grep -c '^cluster [0-9]*: 13 districts')" = 2 ]
[ "$shown" = "$(STET_CORES=1 go run ./demo)" ]
