# Read by the scripts that try a ban, after importer.sh. It has the things that a project can build,
# each of which tallies one inquorate division, and the ways to ban a presumed quorum in them.

# --- The things that a project can build ---

# Prints a module whose function `line` is declared as $1. It calls the method $2 of the package
# that's named $3, and passes any further arguments in $4.
tallying() {
  cat <<END
import $3 { Division, Member, StandingOrders }

$1 line() -> Text {
  orders = StandingOrders { quorum: 4, floor: 2 }
  division = Division { ayes: [Member(2)], noes: [], tellers: [], chair: Member(1) }
  "{division.$2(orders, :status_quo${4:+, $4})}" catch e { "{e}" }
}
END
}

# Each of these writes one kind of thing in the folder $1. It calls the method $2 of the package
# that's named $3.
a_command() {
  { tallying fn "$2" "$3"; echo 'fn main() { Console.print(line()) }'; } > "$1/main.stet"
}

a_command_with_a_special_majority() {
  {
    tallying fn "$2" "$3" 'quorum.SpecialMajority { share: :at_least(75, 100), base: :voting }'
    echo 'fn main() { Console.print(line()) }'
  } > "$1/main.stet"
}

a_command_with_a_helper() {
  tallying 'pub fn' "$2" "$3" > "$1/helper.stet"
  printf '%s\n' 'import ./helper' 'fn main() { Console.print(helper.line()) }' > "$1/main.stet"
}

a_library() {
  tallying 'export fn' "$2" "$3" > "$1/library.stet"
}

a_page() {
  { tallying fn "$2" "$3"; echo 'view Page() { <main>{line()}</main> }'; } > "$1/src/app.stet"
  rm -f "$1/src/app.tests"
}

# These two import the project's own package in records/, so call `add_records` first.
a_command_with_a_package() {
  write_records "$2" "$3"
  printf '%s\n' 'import records' 'fn main() { Console.print(records.line()) }' > "$1/main.stet"
}

a_library_with_a_package() {
  write_records "$2" "$3"
  printf '%s\n' 'import records' 'export fn line() -> Text { records.line() }' > "$1/library.stet"
}

write_records() {
  {
    echo 'pub module'
    tallying 'pub fn' "$1" "$2" |
      sed 's/-> Text {/-> Text uses quorum.Division.tally_presuming_quorum {/'
  } > records/records.stet
}

# Adds the package in records/, and grants it the call.
add_records() {
  stet new records package empty
  add_under 'folder records restricted' '  may use quorum.Division.tally_presuming_quorum'
}

# Builds the kind of thing $1 that's in the folder $2.
build() {
  case $1 in
    a_command*) stet build "$2/main.stet" -o tmp/command ;;
    a_library*) stet build "$2/library.stet" --lib c -o tmp/library ;;
    a_page) stet build "$2" ;;
    *) fail "there's no such kind of thing: $1" ;;
  esac
}

# --- Putting a ban in package.stet ---

# Prints the limits block on the page $1, under its heading $2.
ban_under() {
  lines_of "$1" "/^$2\$/,/^##/"'{/^    limits/,/^$/s/^    //p;}'
}

readme_ban=$(ban_under README.md '### Banning a presumed quorum')

# The ban that assemblies have already copied. Their copies don't change when README does.
copied_ban='limits
  nobody may use clerks/quorum.Division.tally_presuming_quorum'

# Adds the ban $1 as a block of its own, with the path $2 if there is one.
ban_in_new_block() {
  printf '\n%s\n' "$1" | sed "s|^limits\$|&${2:+ $2}|" >> package.stet
}

# Adds the lines of the ban $1 to the block that has the path $2.
ban_in_block() {
  add_under "limits $2" "$(printf '%s\n' "$1" | sed 1d)"
}

# Adds the lines $2 to package.stet, under its line $1.
add_under() {
  grep -qx "$1" package.stet || fail "package.stet doesn't have: $1" "$(cat package.stet)"
  printf '%s\n' "$2" > "$scratch/lines"
  sed "\\|^$1\$|r $scratch/lines" package.stet > "$scratch/amended"
  mv "$scratch/amended" package.stet
}

# --- Trying it ---

# The kind of thing $1, in the folder $2, can't presume a quorum, and can count one. It imports the
# package by the name $3, if there is one.
expect_banned() {
  echo "$*"
  mkdir -p "$2"

  $1 "$2" tally_presuming_quorum "${3:-$usual_name}"
  expect_error over-limits Division.tally_presuming_quorum build "$1" "$2"

  $1 "$2" tally "${3:-$usual_name}"
  build "$1" "$2"
  case $1 in
    a_command*) expect_same "$(tmp/command)" "Ayes 1, noes 0: void, as there is no quorum" ;;
  esac
}

# The kind of thing $1, in the folder $2, can presume a quorum. A command is left in tmp/command.
expect_allowed() {
  mkdir -p "$2"
  $1 "$2" tally_presuming_quorum "$usual_name"
  build "$1" "$2"
}
