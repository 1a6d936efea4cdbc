#!/bin/sh
# Runs support/stack.stet on a small stack. A Stet program has 64 MB, but a library that's
# called from another language only gives its parallel work 1 MB. This has half of that.
set -e
mkdir -p tmp
stet build support/stack.stet --stack $((512 << 10)) -o tmp/stack
tmp/stack
