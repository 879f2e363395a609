#!/bin/sh
# Under README's ban, nothing that a project builds can presume a quorum, and all of it can tally.
. test/support/importer.sh

printf '\n%s\n' "$readme_ban" >> package.stet

# Prints a module whose function `line` calls the method $1, and is declared as $2.
tallying() {
  cat <<END
import $name { Division, Member, StandingOrders }

$2 line() -> Text {
  orders = StandingOrders { quorum: 4, floor: 2 }
  division = Division { ayes: [Member(2)], noes: [], tellers: [], chair: Member(1) }
  "{division.$1(orders, :status_quo)}" catch e { "{e}" }
}
END
}

# Each of these writes one kind of thing to build, in the folder $1, which calls the method $2.
# It sets `target` to what `stet build` needs for it.
a_command() {
  { tallying "$2" fn; echo 'fn main() { Console.print(line()) }'; } > "$1/main.stet"
  target="$1/main.stet"
}

a_command_with_a_helper() {
  tallying "$2" 'pub fn' > "$1/helper.stet"
  printf '%s\n' 'import ./helper' 'fn main() { Console.print(helper.line()) }' > "$1/main.stet"
  target="$1/main.stet"
}

a_library() {
  tallying "$2" 'export fn' > "$1/library.stet"
  target="$1/library.stet --lib c -o tmp/library"
}

for folder in src src/minutes reports; do
  for kind in a_command a_command_with_a_helper a_library; do
    echo "$kind in $folder"
    mkdir -p "$folder"

    $kind "$folder" tally
    stet build $target

    $kind "$folder" tally_presuming_quorum
    expect_build_error over-limits Division.tally_presuming_quorum $target

    rm "$folder"/*.stet
    echo 'fn main() {}' > src/main.stet
  done
done
