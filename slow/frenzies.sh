#!/bin/sh
# Runs each frenzy test on 200 generated inputs, in a copy where any Int is a seed. Run it from the
# project's top, after a change to the physics.
set -e
copy=$(mktemp -d)
trap 'rm -rf "$copy"' EXIT
git ls-files -z package.stet site | tar --null -T - -cf - | tar -xf - -C "$copy"

tests=site/src/play/tray.tests
sed 's/^type Seed = .*/type Seed = Int/' "$tests" > "$copy/$tests"
grep -qx 'type Seed = Int' "$copy/$tests"
cd "$copy"
stet test "$tests" --optimized --only "any frenzy"
