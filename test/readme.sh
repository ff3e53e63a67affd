#!/bin/sh
# Checks that README.md shows the sample village as it is, and that its commands run as shown.
set -eu
top=$(dirname "$0")/..
cp -R "$top/samples" .

# Prints what's inside README.md's blocks of this kind.
blocks() {
  awk -v opening="\`\`\`$1" '/^```/ { is_inside = $0 == opening; next } is_inside' "$top/README.md"
}

blocks village | diff - samples/school.txt

blocks console > shown
test -s shown
sed -n 's|^\$ tmp/main ||p' shown | while read -r arguments; do
  echo "\$ tmp/main $arguments"
  "$PROGRAM" $arguments
done > printed
diff shown printed
