#!/bin/sh
# Follows README.md as a newcomer would, and checks that its examples print what it shows.
set -eu

package=$PWD
folder=$(mktemp -d)
trap 'rm -rf "$folder"' EXIT
cd "$folder"

# Prints the README's code block of this language and number, counting from 1.
block() {
  awk -v fence="\`\`\`$1" -v wanted="$2" '
    $0 == "```" { is_inside = 0 }
    is_inside { print }
    $0 == fence && ++count == wanted { is_inside = 1 }
  ' "$package/README.md"
}

# Prints the first example, with the lines from one pattern to another replaced by this block.
example_with() {
  block stet 1 | sed "/$2/,\$d"
  block stet "$1" | sed 's/^/  /'
  block stet 1 | sed "1,/$3/d"
}

eval "$(block sh 1 | sed 's/DIR/"$package"/')"

block stet 1 > src/main.stet
test "$(stet run)" = "$(block text 1)"

example_with 2 '^  instructions:' '^  ]' > src/main.stet
test "$(stet run)" = "$(block text 2)"

{ echo 'import tasks'; example_with 3 '^  result =' '^  result ='; } > src/main.stet
test "$(stet run)" = "$(block text 1)"
