#!/bin/sh
# Puts README.md's example in a module of its own, and runs it from a vendored copy alone.
set -e

work=$(mktemp -d)
trap 'rm -rf "$work"' EXIT
mkdir "$work/package" "$work/server"

# This has its own build of the library, since hosts.sh may be writing the project's.
cp hosts/go/*.go hosts/go/*.c hosts/go/go.mod "$work/package"
stet build --lib c turnorder.stet -o "$work/package/lib"

# Prints the README's first block of Go, or with 2, the block after it.
readme_block() {
  awk -v wanted="$1" '/^```go/ { found = 1 } found && /^```/ { fences++; next } fences == 2 * wanted - 1' README.md
}

readme_block 1 > "$work/server/main.go"
readme_block 2 > "$work/expected"

cd "$work/server"
cat > go.mod <<END
module server

go 1.24

require turnorder v0.0.0

replace turnorder => ../package
END

go mod vendor
rm -r ../package
go run -mod=vendor . > ../printed
diff ../expected ../printed
