#!/bin/sh
# Adds the package to a program of its own, as README.md says, and proves that program. A claim that
# has to be proved again for a caller's closures would stop the caller's release.
set -e
. helpers/new_project.sh
new_project tool empty

# The README's examples, and a claim so that the program has a proof of its own.
sed -n '/^```stet$/,/^```$/p' "$package/README.md" | grep -v '^```' > src/main.stet
cat >> src/main.stet <<'END'

pub fn twice(n: Size) -> Int {
  claim result >= n

  2 * n
}

expect first_cube_ending_in(888_888) == 76_942
expect first_difference("parallel", "parakeet") == 4
expect first_warnings("fine\nwarning\n".repeat(30).lines()) == "warning\n".repeat(20).lines()
END

stet prove
stet test
test "$(stet run)" = "[3, 1, 1, 5, 9] 31 4"
