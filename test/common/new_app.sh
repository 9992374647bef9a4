# Each script in test/ begins by reading this in. It leaves the script in the folder of a new, empty
# program that has added the package. The folder above that one is for scratch files, and both are
# removed on exit.

package=$PWD
folder=$(mktemp -d)
trap 'rm -rf "$folder"' EXIT

stet new "$folder/app" tool empty
cd "$folder/app"
rm -f src/main.tests
stet add "$package" local/blocksort
