#!/bin/sh
# Runs all the frenzy tests in a copy where any Int is a seed, so each that takes one gets 200
# generated inputs. Run it from the project's top, after a change to the physics.
set -e
copy=$(mktemp -d)
trap 'rm -rf "$copy"' EXIT
git ls-files -z package.stet site | tar --null -T - -cf - | tar -xf - -C "$copy"

tests=site/src/play/frenzies.tests
sed 's/^type Seed = .*/type Seed = Int/' "$tests" > "$copy/$tests"
grep -qx 'type Seed = Int' "$copy/$tests"
cd "$copy"
stet test "$tests" --optimized
