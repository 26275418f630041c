#!/bin/sh
# Builds the library, and runs the Go package's tests against it.
set -e

stet build --lib c turnorder.stet -o hosts/go/lib
cd hosts/go
go vet ./...
go test -race -count=1 ./...
