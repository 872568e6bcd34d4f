"""Calls the library that chains.stet makes, on a thread with a small stack."""

import sys
import threading
from concurrent.futures import ThreadPoolExecutor
from itertools import product

import stet_chains as chains

STACK_KIB = 512 - 64  # A real caller has used some of its thread's stack already.
TOO_DEEP = "records are nested more than 256 deep"


def mistakes():
    for case in product(chains.links(), [256, 257, 1000], [False, True], [None, 2]):
        try:
            answer = chains.outcomes(*case)
        except Exception as panic:
            answer = [repr(panic)]
        if set(answer) != {"ok" if case[1] <= 256 else TOO_DEEP}:
            yield f"{case}: {answer}"


threading.stack_size(STACK_KIB * 1024)
with ThreadPoolExecutor(1) as thread:
    sys.exit(thread.submit(lambda: "\n".join(mistakes())).result() or 0)
