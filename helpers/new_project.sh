# The scripts in test/ read this with `.`, from the package's folder.

package=$PWD
folder=$(mktemp -d)
trap 'rm -rf "$folder"' EXIT

# Moves to a new project of the given kind, and adds the package to it as README.md says.
new_project() {
  cd "$folder"
  stet new . "$@" > /dev/null
  stet add "$package" team/loops > add.log 2>&1 || grep -q trusted add.log
  sed '/^package team\/loops /s/$/ trusted/' package.stet > trusted.txt
  mv trusted.txt package.stet
}
