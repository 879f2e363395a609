# Read by the scripts in test/. It leaves them in a new project that has added this package as
# README.md says to, so that they see just what a user would.
set -eu

package=$PWD
scratch=$(mktemp -d)
trap 'rm -rf "$scratch"' EXIT

fail() {
  printf '%s\n' "$@" >&2
  exit 1
}

# Prints the lines of the package's page $1 that the sed script $2 picks.
lines_of() {
  sed -n "$2" "$package/$1" | grep . || fail "$1 has nothing for: $2"
}

expect_same() {
  [ "$1" = "$2" ] || fail "expected:" "$2" "found:" "$1"
}

# Runs the program on standard input, which has to print $1.
expect_prints() {
  cat > src/main.stet
  printed=$(stet run)
  expect_same "$printed" "$1"
}

# Runs the command after $2, which has to fail to build with the error $1, about $2.
# The reason is checked so that a slip in the program itself can't pass for a refusal.
expect_error() {
  code=$1 subject=$2
  shift 2
  if errors=$("$@" 2>&1); then fail "this built: $*" "$(cat package.stet)"; fi
  printf '%s\n' "$errors" | grep -F "error: $code: " | grep -qF "$subject" ||
    fail "expected the error $code, about $subject, and found:" "$errors"
}

# Builds the program on standard input, which has to be refused with the error $1, about $2.
expect_refused() {
  cat > src/main.stet
  expect_error "$1" "$2" stet build src/main.stet
}

# Prints the example on the page $1 whose number is $2, counting from 1.
example_on() {
  awk -v wanted="$2" '/^```/ { inside = /^```stet$/ && ++seen == wanted; next } inside' \
    "$package/$1" | grep . || fail "$1 has no example $2"
}

# Moves to a new project that has added the package. It's made from the starter $1, or is empty.
new_project() {
  cd "$scratch"
  rm -rf project
  if [ $# -gt 0 ]; then
    stet new project "$1"
  else
    mkdir -p project/src
    grep '^stet ' "$package/package.stet" > project/package.stet
    echo 'fn main() {}' > project/src/main.stet
  fi

  cd project
  stet add "$package" "$usual_name"
}

usual_name=$(lines_of README.md 's|^    stet add DIR ||p')
readonly package scratch usual_name
new_project
