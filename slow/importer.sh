#!/bin/sh
# Adds the package to a new project, and runs and proves the README's example there. An importer
# doesn't get proofs/found, so a proof that needs the longer search can fail only for them.
# It takes about a minute. Run it from the project's top: slow/importer.sh
set -e
package=$PWD
work=$(mktemp -d)
trap 'rm -rf "$work"' EXIT

stet new "$work/user" tool empty
cd "$work/user"
stet add "$package" geometry/pointmatch
rm -f src/main.tests
sed -n '/^```stet/,/^```$/p' "$package/README.md" | grep -v '```' > src/main.stet
sed -n '/^```text/,/^```$/p' "$package/README.md" | grep -v '```' > "$work/expected"
stet run src/main.stet > "$work/printed"
diff "$work/expected" "$work/printed"
stet prove
