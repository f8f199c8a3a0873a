#!/bin/sh
# Builds the library for Go, and runs the Go package's tests. It runs in the package's folder.
set -eu

stet build metrichistory.stet --lib c -o go/lib
cd go
go vet ./...
go test -count=1 ./...
go test -count=1 -race -run Goroutines .
ASAN_OPTIONS=detect_leaks=0 go test -count=1 -asan -skip AYear .  # memory_linux_test.go looks for leaks.

# A daemon may vendor the package, which copies only the files that Go knows it needs.
package=$PWD
caller=$(mktemp -d)
trap 'rm -rf "$caller"' EXIT
cp demo/main.go "$caller"
cd "$caller"
go mod init caller
go mod edit -require metrichistory@v0.0.0 -replace metrichistory="$package"
go mod vendor
go build -mod=vendor .

# README.md's first example has to print just what README.md shows.
first_block() { sed -n "/^\`\`\`$1\$/,\$p" "$package/../README.md" | sed -e 1d -e '/^```$/,$d'; }
first_block go > main.go
first_block text > shown
go run -mod=vendor . > printed
diff shown printed
