#!/bin/sh
# Builds the library for Go, and runs the Go tests and README.md's example. It starts in the
# project's folder.
set -e

stet build credit.stet --lib c -o go/credit/lib
cd go
go vet ./...
go test -count=1 ./...

# README.md's program has to print the block that follows it.
mkdir -p ../tmp
awk '/^```/ { on = /go$/; next } on' ../README.md > ../tmp/readme_example.go
awk '/^It prints:/ { seen = 1 } seen && /^```/ { if (on) exit; on = 1; next } on' ../README.md \
  > ../tmp/readme_example.out
go run ../tmp/readme_example.go | diff - ../tmp/readme_example.out
