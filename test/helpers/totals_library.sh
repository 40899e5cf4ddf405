# A library that takes an axis and passes on a refusal, for the scripts that call it from other
# languages.

# Skips the script if this tool isn't installed.
needs() {
  command -v "$1" >/dev/null || { echo "$1 isn't installed" >"$SKIP_FILE"; exit 0; }
}

# Releases the library for a language, from a fresh project.
release_totals_for() {
  new_library "$1" <<'END'
import acme/levels { Axis, Builder, Problem }

export fn total_of_size(size: Int) -> Int fails Problem { total_on(Axis { name: "day", size }) }

export fn total_on(axis: Axis) -> Int fails Problem { Builder<Int>.new([axis]).build().total() }
END
  release_for "$1"
}

# Each caller tries both calls with a size of 3, and then with -1.
answers="\
0
0
the axis day has a negative size
the axis day has a negative size"
