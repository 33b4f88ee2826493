#!/bin/sh
# Adds the package to a new library, which passes its errors on to Python.
set -eu

package=$PWD
library=$(mktemp -d)
trap 'rm -rf "$library"' EXIT
cd "$library"

stet new . package empty --name sites
stet add "$package" local/overlaps
cat > sites.stet <<'END'
import local/overlaps { InputError }

export fn fits(count: Int, pairs: [(Int, Int)]) -> Bool fails InputError {
  overlaps.arrange(count, pairs) is :intervals(_)
}
END

stet build sites.stet --lib python -o dist
python3 -m zipfile --extract dist/*.whl .
python3 - <<'END'
import stet_sites as sites

def expect_error(kind, words, call, *arguments):
    try:
        call(*arguments)
    except kind as error:
        assert str(error) == words, str(error)
    else:
        raise AssertionError(f"no error, but expected: {words}")

assert sites.fits(2, [(0, 1)])
expect_error(sites.InputError, "the pair at index 0 names a node that doesn't exist",
             sites.fits, 2, [(0, 5)])
END
