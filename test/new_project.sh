# The other scripts source this. It moves into a temporary project that has added the package.
set -eu

package=$PWD
project=$(mktemp -d)
trap 'rm -rf "$project"' EXIT
cd "$project"
cp "$package/package.stet" .
stet add "$package" local/keyframes > add_report 2>&1 || { cat add_report; exit 1; }
