#!/bin/sh
# Checks every ledger's digest in the JavaScript that the page runs. It takes over a minute.
set -e
cd "$(dirname "$0")/.."
stet test --js site/src/rules/setter.tests --only published
