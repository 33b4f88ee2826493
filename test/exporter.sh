#!/bin/sh
# Adds the package to a new library, which passes every error of every call on to another language.
# An export has to list its failures, so a new type of error stops this until it's added here.
set -eu

package=$PWD
library=$(mktemp -d)
trap 'rm -rf "$library"' EXIT
cd "$library"

stet new . package empty --name sites
stet add "$package" local/overlaps
cat > sites.stet <<'END'
import local/overlaps { ChartError, InputError, Interval, OrderError, UnknownNode, Verdict }

export fn fits(count: Int, pairs: [(Int, Int)]) -> Bool fails InputError {
  overlaps.arrange(count, pairs) is :intervals(_)
}

export fn fits_by_name(nodes: [Text], pairs: [(Text, Text)]) -> Bool fails InputError {
  overlaps.arrange_named(nodes, pairs) is :intervals(_)
}

export fn compare(count: Int, orders: [(Int, Int)], a: Int) -> List<Verdict>
    fails InputError | OrderError | UnknownNode {
  :timeline(timeline) = overlaps.arrange_with_orders(count, [], orders) else return []
  timeline.verdicts(a) + [timeline.verdict(a, a)]
}

export fn compare_by_name(nodes: [Text], orders: [(Text, Text)], a: Text) -> List<Verdict>
    fails InputError | OrderError | UnknownNode {
  :timeline(timeline) = overlaps.arrange_named_with_orders(nodes, [], orders) else return []
  timeline.verdicts(a) + [timeline.verdict(a, a)]
}

export fn fit(ends: [(Int, Int)], width: Int) -> List<Interval> fails ChartError {
  overlaps.fit_to_width(ends.map(((first, last)) => Interval { first, last }), width)
}
END

stet check sites.stet --lib python,rust,go,c,js,swift,kotlin
stet build sites.stet --lib python -o dist
python3 -m zipfile --extract dist/*.whl .
python3 - <<'END'
import stet_sites as sites

def expect_error(kind, words, call, *arguments):
    try:
        call(*arguments)
    except kind as error:
        assert str(error) == words, str(error)
    else:
        raise AssertionError(f"no error, but expected: {words}")

assert sites.fits(2, [(0, 1)])
expect_error(sites.InputError, "the pair at index 0 names a node that doesn't exist",
             sites.fits, 2, [(0, 5)])
expect_error(sites.InputError, "the node at index 1 has the same name as an earlier one",
             sites.fits_by_name, ["ash", "ash"], [])
expect_error(sites.InputError, "the number of nodes or pairs isn't from 0 to 1073741824",
             sites.compare, -1, [], 0)
expect_error(sites.OrderError, "the order at index 0 names a node that doesn't exist",
             sites.compare, 2, [(0, 5)], 0)
expect_error(sites.UnknownNode, "the question names a node that doesn't exist",
             sites.compare_by_name, ["ash"], [], "elm")
expect_error(sites.ChartError, "that width would lose a bar or an overlap, but 2 would work",
             sites.fit, [(0, 0), (1, 1)], 1)
END
