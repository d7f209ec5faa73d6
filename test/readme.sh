#!/bin/sh
# Runs README.md's examples in a program that imports the package.
set -eu
package=$PWD
folder=$(mktemp -d)
trap 'rm -rf "$folder"' EXIT
cd "$folder"
stet new app tool empty
cd app

# Prints the nth block of code in the given language.
block() {
  awk -v fence="\`\`\`$1" -v n="$2" '
    $0 == "```" { inside = 0 }
    inside { print }
    $0 == fence && ++seen == n { inside = 1 }
  ' "$package/README.md"
}

block stet 1 > src/main.stet
stet add "$package" fonts/glyphpack
stet run src/main.stet > printed
block text 1 | diff - printed

{
  printf 'import fonts/glyphpack\n\n'
  block stet 2
  echo 'fn main() { Console.print("{glyphpack.fields<Letter>().map(field => field.width())}") }'
} > src/main.stet
stet run src/main.stet > printed
echo '[11, 8, 1, 11, 11]' | diff - printed
