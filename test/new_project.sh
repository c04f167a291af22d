#!/bin/sh
# Uses the package from a new project, as README.md says to. Code that compiles and is proved here
# in the package's own folder can still be refused there.
set -eu

package=$PWD
work=$(mktemp -d)
trap 'rm -rf "$work"' EXIT

# Prints README.md's Nth block of code in this language.
readme_block() {
  awk -v opener="\`\`\`$1" -v wanted="$2" '
    is_inside && $0 == "```" { exit }
    is_inside { print }
    $0 == opener && ++seen == wanted { is_inside = 1 }
  ' "$package/README.md"
}

# Makes one of the package's own programs into a command of the new project.
copy_program() {
  mkdir "src/$2"
  sed 's|^import uncomment|import me/uncomment|' "$package/$1" > "src/$2/main.stet"
}

stet new "$work/app" tool empty
cd "$work/app"
stet add "$package" me/uncomment

readme_block stet 1 > src/main.stet
mkdir src/own_table
readme_block stet 2 > src/own_table/main.stet
copy_program tests/user.stet user
copy_program demo/main.stet demo

# Unlike a build, a release proves the claims that these programs depend on.
stet release

out/main > "$work/printed"
readme_block text 1 | diff - "$work/printed"

out/own_table > "$work/printed"
readme_block text 2 | diff - "$work/printed"

out/user

echo 'int/* a */x; // Copyright' | out/demo delete c --keep Copyright > "$work/printed"
echo 'int x; // Copyright' | diff - "$work/printed"

printf '// a\nint x; // b\n' | out/demo delete c --trim > "$work/printed"
echo 'int x;' | diff - "$work/printed"
