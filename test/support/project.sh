# Source this to move into a scratch project that has added the package, as a warehouse's would.
# It's removed when the script ends.

package=$PWD
work=$(mktemp -d)
trap 'rm -rf "$work"' EXIT
cd "$work"
mkdir src
head -n 1 "$package/package.stet" > package.stet
echo 'fn main() {}' > src/main.stet
stet add "$package" warehouse/splitter

# Prints the first block in README.md that's marked as language $2, after the heading $1.
readme_block() {
  sed -n "/^## $1\$/,\$p" "$package/README.md" | sed "1,/^\`\`\`$2\$/d" | sed '/^```$/,$d'
}
