# Helpers for the scripts that use the package as its users do. The compiler allows less in their
# projects than in this one's subfolders, and they have neither its cache nor its saved proofs.
set -eu

package=$PWD
scratch=$(mktemp -d)
trap 'rm -rf "$scratch"' EXIT

# Moves to a fresh project of this name, with an empty cache, that has added the package as
# acme/levels. The other arguments are for `stet new`.
start_project() {
  echo "$1" >&2
  mkdir "$scratch/$1"
  cd "$scratch/$1"
  export STET_CACHE="$scratch/$1.cache"
  shift
  stet new . "$@" </dev/null >/dev/null 2>&1
  stet add "$package" acme/levels </dev/null >/dev/null 2>&1
}

# Starts a project of this name, whose program is read from standard input.
new_project() {
  start_project "$1" tool empty
  cat >src/main.stet
}

# Starts a project of this name, whose library totals.stet is read from standard input.
new_library() {
  start_project "$1" package empty --name totals
  cat >totals.stet
}

# Releases the library for a language, into dist/ under that language's name.
release_for() {
  stet release totals.stet --lib "$1" -o "dist/$1" >released 2>&1 || { cat released >&2; exit 1; }
}

# Proves and releases the project, and runs the release. It leaves what the prover said in `proved`,
# and the program's output in `printed`.
release_and_run() {
  stet prove -v >proved 2>&1 || { cat proved >&2; exit 1; }
  stet release >released 2>&1 || { cat released >&2; exit 1; }
  out/main >printed
}

# Checks that `printed` has just these lines.
expect_printed() {
  printf '%s\n' "$1" | diff - printed
}

# Proves, releases and runs the program on standard input. It takes a name for the project, and what
# the program should print.
expect_program() {
  new_project "$1"
  release_and_run
  expect_printed "$2"
}

# The same, with the program's claims left out, which have to be one line each. It mustn't then be
# asked to prove any of the package's.
expect_without_claims() {
  expect_program "$1_without_claims" "$2" <<END
$(sed '/^ *claim /d')
END
  if grep "^deps/" proved >&2; then
    echo "the program had to prove those claims of the package's" >&2
    exit 1
  fi
}

expect_with_and_without_claims() {
  program=$(cat)
  printf '%s\n' "$program" | expect_without_claims "$1" "$2"
  printf '%s\n' "$program" | expect_program "$1_with_claims" "$2"
}

# Prints one of the README's code blocks. It takes a language, and which of those, counting from 1.
readme_block() {
  awk -v start="\`\`\`$1" -v wanted="$2" '
    $0 == "```" { inside = 0 }
    inside { print }
    $0 == start && ++seen == wanted { inside = 1 }
  ' "$package/README.md"
}
