# Scripts source this from the package's top. It makes a new program that imports the package as
# README.md says, and goes into its folder, which is removed when the script ends.

package=$PWD
host=$(mktemp -d)
trap 'rm -rf "$host"' EXIT
cd "$host"

stet new . tool empty >/dev/null
stet add "$package" shows/timecue >/dev/null
echo "  may use Clock, tasks" >>package.stet

# Copies a file from the package to the program, where the package has another name.
copy_in() {
  sed 's|^import timecue|import shows/timecue|' "$package/$1" >"$2"
}
