#!/bin/sh
# A guard in generic code that only a claim rules out passes `stet prove`, but stops the release of
# any program that adds the package. This is the quick check for one, and slow/importer.sh is the
# full one.
set -eu

report=$(stet check -v leiden.stet 2>&1)
deferred=$(echo "$report" | grep 'left to the prover of claims' || true)

# core/ has many such guards, so finding none means that the report's wording has changed.
echo "$deferred" | grep -q '^core/'
if echo "$deferred" | grep -E '^(leiden|tiers)\.stet'; then exit 1; fi
