# Helpers for the scripts that use the package from outside. Read this with `.`, at the project's
# top.

package=$PWD
work=$(mktemp -d)
trap 'rm -rf "$work"' EXIT

# Prints the first example below this heading of README.md.
readme_example() {
  awk -v heading="$1" '
    $0 == heading { is_below = 1 }
    is_inside && /^```/ { exit }
    is_inside { print }
    is_below && /^```stet/ { is_inside = 1 }
  ' "$package/README.md"
}

# Releases the program on standard input, in a new project that adds the package as README.md says.
# Its cache is empty, since a proof that's kept from the package's own run could hide a fault.
release_caller() (
  folder=$(mktemp -d "$work/XXXXXX")
  export STET_CACHE="$folder/cache"
  if {
    stet new "$folder/caller" tool empty && cd "$folder/caller" && cat > src/main.stet &&
      stet add "$package" sync/iblt && stet release
  } > "$folder/report" 2>&1; then
    echo "released: $1"
  else
    echo "NOT released: $1"
    cat "$folder/report"
    exit 1
  fi
)
