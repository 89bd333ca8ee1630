# Source this in the package's folder. It makes a new program that has added the package, and moves
# into it. An importer proves the package's claims again by stricter rules, so nothing that's run in
# the package's own folder shows whether one can be released.

package=$PWD
work=$(mktemp -d)
trap 'rm -rf "$work"' EXIT

# Runs stet, and only shows what it said if it fails.
passes() {
  if ! stet "$@" < /dev/null > "$work/said" 2>&1; then
    cat "$work/said"
    exit 1
  fi
}

passes_without_warning() {
  passes "$@"
  if grep -i warning "$work/said"; then exit 1; fi
}

# Checks, proves and releases the program on standard input, without the proofs that an earlier one
# saved. Any arguments go to `stet prove`.
release() {
  rm -rf proofs out
  cat > src/main.stet
  passes_without_warning check
  passes_without_warning prove "$@"
  passes_without_warning release
}

prints() {
  out/main > "$work/printed"
  printf '%s\n' "$1" | diff - "$work/printed"
}

passes new "$work/app" tool
cd "$work/app"
rm -r test src/*
passes add "$package" local/rhythms
