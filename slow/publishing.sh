#!/bin/sh
# Publishes a copy of the package to a folder that's then thrown away, and checks what that prints.
# It takes about two minutes. Run it from the project's top.
set -eu

work=$(mktemp -d)
trap 'rm -rf "$work"' EXIT
mkdir "$work/frost"
git ls-files | tar -cf - -T - | tar -xf - -C "$work/frost"
cd "$work/frost"

status=0
stet publish "$work/published" frost 1.0.0 > "$work/printed" 2>&1 || status=$?
cat "$work/printed"
[ "$status" = 0 ]

if grep -q -E 'error:|warning:' "$work/printed"; then
  echo "FAILED: publishing printed an error or a warning"
  exit 1
fi

if ! grep -q 'Programs that trust frost will assume its claims' "$work/printed"; then
  echo "FAILED: importers would have to prove the claims again"
  exit 1
fi
