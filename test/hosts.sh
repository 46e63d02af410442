#!/bin/sh
# Builds the library for Go, and runs the Go tests. It starts in the project's folder.
set -e

stet build credit.stet --lib c -o go/credit/lib
cd go
go vet ./...
go test -count=1 ./...
