#!/bin/sh
# Builds the library for Go, and runs the Go caller's tests. It runs in the package's folder.
set -e

stet build --lib go fanout.stet -o dist/go
cd hosts/go
go vet ./...
go test -race -count=1 ./...
