#!/bin/sh
# Wasm has the smallest stack, so only there do the tests show that the nesting limit fits.
exec stet test --wasm
