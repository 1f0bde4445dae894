#!/bin/sh
# Builds the library for Go, and runs the Go tests. It runs in the package's folder.
set -e

stet build --lib c relayout.stet -o go/lib
cd go
go vet ./...
go test -race -count=1 ./...

# The demo applies just the edits that are confirmed.
go build -o ../tmp/confirm ./cmd/confirm
edited=$(printf 'y\nn\ny\n' | ../tmp/confirm cmd/confirm/homework.txt 2>/dev/null | head -2 | cut -d' ' -f1,2)
test "$edited" = "ДОМАШНЯ HJ,JNF
Привіт! Z"
../tmp/confirm -yes cmd/confirm/homework.txt | diff - cmd/confirm/repaired.txt

# It then asks about each doubt. An empty answer picks none, and so do -yes and running out of answers.
answer() {
  answers=$1
  shift
  printf "$answers" | ../tmp/confirm "$@" cmd/confirm/doubtful.txt 2>../tmp/questions
}
test "$(answer 'y\ny\ny\nn\nn\n1\n\n2\n')" = "Я люблю ніж cdj. her j 8^30 суму."
grep -qxF '  2. суму. [us] (a guess)' ../tmp/questions
test "$(answer 'y\ny\ny\n')" = "Я люблю ні; cdj. her j 8^30 ceve."
test "$(answer '1\n1\n1\n' -yes)" = "Я люблю ні; свою her о 8^30 ceve."
test ! -s ../tmp/questions

# It asks again after an answer that isn't one of the numbers.
test "$(answer '\n\n\n\n\n2\n0\ny\n1\n1\n')" = "Z k.,k. ніж cdj. рук j 8^30 ceve."

# The pupil can point at words, but not at one that isn't there.
test "$(answer 'y\ny\ny\ny\n\n\n\n1\n' -point '8^30' -point Z)" = "Z люблю ні; свою her о 8:30 ceve."
if answer '' -point '8^3'; then exit 1; fi
grep -q 'has no word "8^3"' ../tmp/questions

# The program in README.md prints what its comments say.
cd ..
mkdir -p tmp/example
sed -n '/^```go$/,/^```$/p' README.md | grep -v '^```' >tmp/example/main.go
(cd go && go build -o ../tmp/example/main ../tmp/example/main.go)
sed -n 's|.*fmt\.Println.* // ||p' tmp/example/main.go >tmp/example/expected
tmp/example/main | diff - tmp/example/expected
