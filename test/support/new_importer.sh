# A script includes this to get a program that has added the package, in a temporary folder. It's
# left in that folder, and writes the program's src/main.stet.

package=$PWD
folder=$(mktemp -d)
trap 'rm -rf "$folder"' EXIT
cd "$folder"

stet new . tool empty
stet add "$package" feeds/spread
rm -rf src/* test
