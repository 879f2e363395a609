# Where a ban reaches
[README.md](../README.md#banning-a-presumed-quorum) bans a presumed quorum with an `only` line, in a `limits` block that has no path. This page is for the projects where that isn't enough.

## If your blocks name paths
A project that's made from the starter for a tool or a page has a block such as `limits src/main.stet`, and can't also have one with no path. Add the `only` line to each block that you have. Follow this section too if you have to give README's block a path, as you do on adding a page.

- **Later commands are reached.** In any one command's block, the line reaches all the project's commands, in src/ or outside it, unless one's own block has another `only` line for this call. In a page's or a library's block it reaches no command. So if you have none yet, write `fn main() {}` in tools/ban/main.stet, and put the line in a block `limits tools/ban`.
- **A later library isn't reached,** and nor is one that has no block now. It can presume a quorum until you cover it. Keep it in a folder that has no command, such as libs/, and put the line in a block `limits libs`.
- **A later web page isn't reached** either. Put the line in the block `limits site`, which `stet new site web` writes.

A package inside your project, such as `stet new records package` makes, isn't built by itself. It comes under the ban of the command or the library that imports it.

## If the package has a second name
The ban goes by the package's name. So it misses a copy that's added under another, as with `stet add DIR other/quorum` to keep an old version. This ban also refuses such a copy, whatever its name:

    limits
      only deps/clerks.quorum may use clerks/quorum.Division.tally_presuming_quorum
      nobody may use other opt-outs

The second line also refuses the other marked opt-outs of every package, and of Stet's own libraries, such as `system.any_path`. Stet excepts a few that ordinary programs need. To allow one that you use, name it on a line of its own, as in `only src/main may use system.any_path`.

That line holds only in its own block. So if your blocks name paths, put both lines in each. A command whose block lacks them, or that has no block, can still presume a quorum through the copy. To reach every command, including later ones, repeat the first line in a command's block with the copy's name:

      only deps/other.quorum may use other/quorum.Division.tally_presuming_quorum
