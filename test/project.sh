# Helpers for the scripts that use the package as its users do. The compiler allows less in their
# projects than in this one's subfolders, and they have neither its cache nor its saved proofs.
set -eu

package=$PWD
scratch=$(mktemp -d)
trap 'rm -rf "$scratch"' EXIT

# Moves to a fresh project of this name, with an empty cache, that has added the package as
# acme/levels. Its program is read from standard input.
new_project() {
  echo "$1" >&2
  mkdir "$scratch/$1"
  cd "$scratch/$1"
  export STET_CACHE="$scratch/$1.cache"
  stet new . tool empty </dev/null >/dev/null 2>&1
  stet add "$package" acme/levels </dev/null >/dev/null 2>&1
  cat >src/main.stet
}

# Proves and releases the project, and runs the release. It leaves what the prover said in `proved`,
# and the program's output in `printed`.
release_and_run() {
  stet prove -v >proved 2>&1 || { cat proved >&2; exit 1; }
  stet release >released 2>&1 || { cat released >&2; exit 1; }
  out/main >printed
}

# Prints one of the README's code blocks. It takes a language, and which of those, counting from 1.
readme_block() {
  awk -v start="\`\`\`$1" -v wanted="$2" '
    $0 == "```" { inside = 0 }
    inside { print }
    $0 == start && ++seen == wanted { inside = 1 }
  ' "$package/README.md"
}
