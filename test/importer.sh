#!/bin/sh
# Adds the package to a new project, and arranges items of that project's own type. Some mistakes,
# such as an import that starts at the root, only show there.
set -eu

package=$PWD
folder=$(mktemp -d)
trap 'rm -rf "$folder"' EXIT

stet new "$folder/shop" tool empty
cd "$folder/shop"
stet add "$package" editorial/pins

cat > src/main.stet <<'END'
import editorial/pins { Instruction }

data Product { brand: Text, number: Int }

fn main() {
  ranked: List<Product> = [Product { brand: "a", number: 7 }, Product { brand: "b", number: 9 }]
  result = pins.arrange(ranked, [Instruction { item: ranked[1], action: :pin(1) }])
  Console.print(result.items.map(product => "{product.number}").join(", "))
}
END

test "$(stet run src/main.stet)" = "9, 7"
