#!/bin/sh
# Runs README.md's first example in a new project, as README.md says to, and checks what it prints.
set -e
package=$(pwd)
project=$(mktemp -d)
trap 'rm -rf "$project"' EXIT

# Prints README.md's first block in this language.
first_block() {
  awk -v fence='```'"$1" 'inside && /^```/ { exit } inside { print } $0 == fence { inside = 1 }' \
    "$package/README.md"
}

cd "$project"
stet new . tool empty
stet add "$package" data/rebalance
first_block stet > src/main.stet
stet run src/main.stet > printed.txt
first_block text | diff - printed.txt
