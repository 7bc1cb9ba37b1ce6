#!/bin/sh
# Publishes a copy of the package, and checks that programs that import it can assume all its claims.
# `stet prove` doesn't check that. Run this from the project's top. It takes a few minutes.
set -eu

work=$(mktemp -d)
trap 'rm -rf "$work"' EXIT
mkdir "$work/copy"
cp -R ./*.stet ./*.tests proofs src tests "$work/copy"
cd "$work/copy"

if stet publish "$work/release" ticks 1.0.0 > "$work/report" 2>&1 &&
  grep -q 'will assume its claims' "$work/report" &&
  ! grep -q 'not-assumed' "$work/report"
then
  echo "Importers can assume the package's claims."
else
  cat "$work/report"
  exit 1
fi
