#!/bin/sh
# Builds the library for Go, and runs the Go tests. It runs in the package's folder.
set -e

stet build --lib c relayout.stet -o go/lib
cd go
go vet ./...
go test -race -count=1 ./...

# The demo applies just the edits that are confirmed.
go build -o ../tmp/confirm ./cmd/confirm
edited=$(printf 'y\nn\ny\n' | ../tmp/confirm cmd/confirm/homework.txt 2>/dev/null | head -2 | cut -d' ' -f1,2)
test "$edited" = "ДОМАШНЯ HJ,JNF
Привіт! Z"
../tmp/confirm -yes cmd/confirm/homework.txt | diff - cmd/confirm/repaired.txt
