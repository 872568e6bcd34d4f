#!/bin/sh
# In a native library that's built for release, the nesting limit fits on a thread's small stack.
set -eu
built=$(mktemp -d)
trap 'rm -rf "$built"' EXIT

stet release test/stack/chains.stet --lib python --no-tests -o "$built/wheel"
python3 -m zipfile -e "$built"/wheel/*.whl "$built/site"
PYTHONPATH="$built/site" python3 -B test/stack/host.py
