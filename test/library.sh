#!/bin/sh
# Builds a Python library that folds into large arrays, and calls it with the usual 8 MiB of stack.
set -e
folder=$(mktemp -d)
trap 'rm -rf "$folder"' EXIT

stet build test/library/bins.stet --lib python -o "$folder/wheel"
cd "$folder"
python3 -m zipfile --extract wheel/*.whl .
python3 - <<'END'
import threading
from concurrent.futures import ThreadPoolExecutor

import stet_bins

threading.stack_size(8 << 20)
numbers = list(range(1_000_000))
with ThreadPoolExecutor(1) as thread:
    for bin, count in [(7, 16), (65_535, 15)]:
        assert thread.submit(stet_bins.in_array, numbers, bin).result() == count
END
