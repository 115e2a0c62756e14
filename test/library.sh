#!/bin/sh
# Builds a Python library that folds into large arrays, and calls it with the usual 8 MiB of stack.
set -e
folder=$(mktemp -d)
trap 'rm -rf "$folder"' EXIT

stet build test/library/bins.stet --lib python -o "$folder/wheel"
cd "$folder"
python3 -m zipfile --extract wheel/*.whl .
python3 - <<'END'
import threading
from concurrent.futures import ThreadPoolExecutor

import stet_bins

threading.stack_size(8 << 20)
numbers = list(range(1_000_000))
with ThreadPoolExecutor(1) as thread:
    for count in [stet_bins.in_array, stet_bins.in_longer_array, stet_bins.in_record]:
        assert thread.submit(count, numbers, 7, 250_000).result() == 16
        assert thread.submit(count, numbers, 65_535, 250_000).result() == 15

        # With no block size, these lengths take each of the ways to fold a subtree.
        for size in [0, 1, 100, 1000, 1021]:
            assert thread.submit(count, [7] * size, 7, None).result() == size
END
