#!/bin/sh
# Builds the library for Go, and runs the Go tests. It runs in the package's folder.
set -e

stet build --lib c relayout.stet -o go/lib
cd go
go vet ./...
go test -race -count=1 ./...

# The demo applies just the edits that are confirmed.
go build -o ../tmp/confirm ./cmd/confirm
edited=$(printf 'y\nn\ny\n' | ../tmp/confirm cmd/confirm/homework.txt 2>/dev/null | head -2 | cut -d' ' -f1,2)
test "$edited" = "ДОМАШНЯ HJ,JNF
Привіт! Z"
../tmp/confirm -yes cmd/confirm/homework.txt | diff - cmd/confirm/repaired.txt

# It then asks about each doubt. An empty answer picks none, and so do -yes and running out of answers.
submission=cmd/confirm/doubtful.txt
answer() {
  answers=$1
  shift
  printf "$answers" | ../tmp/confirm "$@" $submission 2>../tmp/questions
}
test "$(answer 'y\ny\ny\nn\nn\n1\n\n2\n')" = "Я люблю ніж cdj. her j 8^30 суму."
grep -qxF '  2. суму. [us] (a guess)' ../tmp/questions
test "$(answer 'y\ny\ny\n')" = "Я люблю ні; cdj. her j 8^30 ceve."
test "$(answer '1\n1\n1\n' -yes)" = "Я люблю ні; свою her о 8^30 ceve."
test ! -s ../tmp/questions

# It asks again after an answer that isn't one of the numbers.
test "$(answer '\n\n\n\n\n2\n0\ny\n1\n1\n')" = "Z k.,k. ніж cdj. рук j 8^30 ceve."

# The pupil can point at words, but not at one that isn't there.
test "$(answer 'y\ny\ny\ny\n\n\n\n1\n' -point '8^30' -point Z)" = "Z люблю ні; свою her о 8:30 ceve."
if answer '' -point '8^3'; then exit 1; fi
grep -q 'has no word "8^3"' ../tmp/questions

# A number with a ! picks for everywhere, and the later doubts about that word aren't asked.
submission=cmd/confirm/repeated.txt
test "$(answer 'y\ny\ny\ny\n1!\n1\n')" = "Я люблю сумую свою сумую 45, бабусю.
сумую"
test "$(grep -o '[^ ]* may be:' ../tmp/questions)" = "ceve. may be:
45? may be:"
grep -qF 'Add ! to pick it everywhere' ../tmp/questions

# It reaches an earlier doubt that got no pick, but not one that got its own.
test "$(answer '\n\n\n\n\n1!\n')" = "Z k.,k. сумую cdj. сумую 45? ,f,ec./
сумую"
test "$(answer '\n\n\n\n2\n1!\n')" = "Z k.,k. суму. cdj. сумую 45? ,f,ec./
сумую"

# It asks again after a ! that doesn't follow one of the numbers.
test "$(answer '\n\n\n\n!\n0!\n3!\n1!!\n2!\n')" = "Z k.,k. суму. cdj. суму. 45? ,f,ec./
суму."

# The program in README.md prints what its comments say, alone and with the later examples added.
check_example() {
  sed -n 's|.*fmt\.Print.* // ||p' "$1" >../tmp/example/expected
  test -s ../tmp/example/expected
  go run "$1" | diff - ../tmp/example/expected
}
mkdir -p ../tmp/example
awk '/^```go$/ { block++; inside = 1; next } /^```$/ { inside = 0 }
  inside { print >(block == 1 ? "../tmp/example/short.go" : "../tmp/example/added") }' ../README.md
check_example ../tmp/example/short.go
awk '/^func main/ { in_main = 1 }
  in_main && /^}$/ { while ((getline line <"../tmp/example/added") > 0) print line; in_main = 0 }
  { print }' ../tmp/example/short.go >../tmp/example/whole.go
grep -q Everywhere ../tmp/example/whole.go
check_example ../tmp/example/whole.go
