# Read by the scripts that try a ban, after importer.sh. It has the things that a project can build,
# each of which tallies one inquorate division.

# Prints a module whose function `line` calls the method $1, and is declared as $2.
tallying() {
  cat <<END
import $name { Division, Member, StandingOrders }

$2 line() -> Text {
  orders = StandingOrders { quorum: 4, floor: 2 }
  division = Division { ayes: [Member(2)], noes: [], tellers: [], chair: Member(1) }
  "{division.$1(orders, :status_quo)}" catch e { "{e}" }
}
END
}

# Each of these writes one kind of thing to build, in the folder $1, which calls the method $2.
# It sets `target` to what `stet build` needs for it.
a_command() {
  { tallying "$2" fn; echo 'fn main() { Console.print(line()) }'; } > "$1/main.stet"
  target="$1/main.stet -o tmp/command"
}

a_command_with_a_helper() {
  tallying "$2" 'pub fn' > "$1/helper.stet"
  printf '%s\n' 'import ./helper' 'fn main() { Console.print(helper.line()) }' > "$1/main.stet"
  target="$1/main.stet -o tmp/command"
}

a_library() {
  tallying "$2" 'export fn' > "$1/library.stet"
  target="$1/library.stet --lib c -o tmp/library"
}

a_page() {
  { tallying "$2" fn; echo 'view Page() { <main>{line()}</main> }'; } > "$1/src/app.stet"
  rm -f "$1/src/app.tests"
  target="$1"
}

# These two import the project's own package in records/, which has to have been granted the call.
a_command_with_a_package() {
  write_records "$2"
  printf '%s\n' 'import records' 'fn main() { Console.print(records.line()) }' > "$1/main.stet"
  target="$1/main.stet -o tmp/command"
}

a_library_with_a_package() {
  write_records "$2"
  printf '%s\n' 'import records' 'export fn line() -> Text { records.line() }' > "$1/library.stet"
  target="$1/library.stet --lib c -o tmp/library"
}

write_records() {
  {
    printf '%s\n' 'pub module' "import $name"
    tallying "$1" 'pub fn' | sed 's/-> Text {/-> Text uses quorum.Division.tally_presuming_quorum {/'
  } > records/records.stet
}

# Adds the package in records/, and grants it the call.
add_records() {
  stet new records package empty
  add_under 'folder records restricted' '  may use quorum.Division.tally_presuming_quorum'
}

# The kind of thing $1, in the folder $2, can't presume a quorum, and can count one.
expect_banned() {
  echo "$1 in $2"
  mkdir -p "$2"

  $1 "$2" tally_presuming_quorum
  expect_build_error over-limits Division.tally_presuming_quorum $target

  $1 "$2" tally
  stet build $target
  case $1 in
    a_command*) expect_same "$(tmp/command)" "Ayes 1, noes 0: void, as there is no quorum" ;;
  esac
}

# Moves to a new project, which is made from the starter $1 and has added the package.
start_from() {
  stet new "$scratch/$1" "$1"
  cd "$scratch/$1"
  stet add "$package" "$name"
}

# Adds the lines $2 to package.stet, under its line $1.
add_under() {
  grep -qx "$1" package.stet || fail "package.stet doesn't have: $1" "$(cat package.stet)"
  printf '%s\n' "$2" > "$scratch/lines"
  sed "\\|^$1\$|r $scratch/lines" package.stet > "$scratch/amended"
  mv "$scratch/amended" package.stet
}

# Adds the lines of the ban $2 to the block whose path is $1.
ban_in_block() {
  add_under "limits $1" "$(printf '%s\n' "$2" | sed 1d)"
}

# Adds a block whose path is $1, with the lines of the ban $2.
ban_in_new_block() {
  printf '\nlimits %s\n' "$1" >> package.stet
  ban_in_block "$1" "$2"
}
