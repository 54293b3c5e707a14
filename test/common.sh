# Sourced by each script here, and isn't one itself. It moves to a new project that has added the
# package, so that the script uses it as a stranger would.
set -e
package=$PWD
work=$(mktemp -d)
trap 'rm -rf "$work"' EXIT
cd "$work"
mkdir src readme
cp "$package/package.stet" .
stet add "$package" toll/axles >/dev/null

# Each of the README's blocks becomes a file in readme/, named for its line and its language. A text
# block is what the example above it prints, so it takes that example's line.
awk '
  $0 == "```" { file = "" }
  file { print >file }
  /^```./ {
    language = substr($0, 4)
    if (language != "text") line = NR
    file = "readme/" line "." language
  }' "$package/README.md"

# Prints the README's one block that's in the language $1 and contains the words $2.
readme_block() {
  found=$(grep -lF -- "$2" readme/*."$1")
  if [ ! -f "$found" ]; then
    echo "README.md should have just one $1 block with: $2" >&2
    exit 1
  fi
  cat "$found"
}

# Builds the program that's on standard input, as tmp/$1.
build() {
  cat >src/main.stet
  stet build --dev -o "tmp/$1" >/dev/null
}

# Checks that the program that's on standard input doesn't compile, for a reason that matches $1.
is_refused() {
  cat >src/main.stet
  if stet build --dev -o tmp/misuse >refusal 2>&1; then exit 1; fi
  grep -q "$1" refusal
}

# Checks that the command after $1 and $2 prints just $1, and then fails with a message that
# matches $2.
stops_after() {
  output=$1 reason=$2
  shift 2
  if "$@" >printed 2>message; then exit 1; fi
  test "$(cat printed)" = "$output"
  grep -q "$reason" message
}
