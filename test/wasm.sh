#!/bin/sh
# Wasm has far less stack than native tests get, so there they show that the nesting limit fits.
exec stet test --wasm
